{
  "tax_rates": {"standard": 20, "reduced": 5, "zero": 0},
  "methods": [
    {"name": "tax on each line", "prices": "exclusive", "round_tax": "each_line"},
    {"name": "tax on the total", "prices": "exclusive", "round_tax": "total"},
    {"name": "tax included, each line", "prices": "inclusive", "round_tax": "each_line"},
    {"name": "tax included, on the total", "prices": "inclusive", "round_tax": "total"}
  ]
}
