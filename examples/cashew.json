{
  "add_on": "Cashew Books",
  "documents": [
    {
      "id": "INV-1",
      "lines": [
        {"description": "Pens", "quantity": 1, "unit_price": 1.03, "tax_code": "standard", "amount": 1.03},
        {"description": "Tape", "quantity": 1, "unit_price": 2.03, "tax_code": "standard", "amount": 2.03}
      ],
      "net": 3.06, "tax": 0.62, "total": 3.68
    },
    {
      "id": "INV-2",
      "lines": [
        {"description": "Chairs", "quantity": 4, "unit_price": 25.00, "discount_percent": 10, "tax_code": "standard", "amount": 81.00},
        {"description": "Clips", "quantity": 3, "unit_price": 0.34, "tax_code": "standard", "amount": 1.02},
        {"description": "Glue", "quantity": 2, "unit_price": 1.50, "tax_code": "standard", "amount": 3.01}
      ],
      "net": 85.03, "tax": 17.00, "total": 102.03
    },
    {
      "id": "INV-3",
      "lines": [
        {"description": "Ink", "quantity": 1, "unit_price": 7.02, "tax_code": "standard", "amount": 7.02},
        {"description": "Card", "quantity": 1, "unit_price": 5.02, "tax_code": "standard", "amount": 5.02}
      ],
      "net": 12.04, "tax": 2.40, "total": 14.44
    },
    {
      "id": "CN-1",
      "credits": "INV-1",
      "lines": [
        {"description": "Pens", "quantity": -1, "unit_price": 1.03, "tax_code": "standard", "amount": -1.03},
        {"description": "Tape", "quantity": -1, "unit_price": 2.03, "tax_code": "standard", "amount": -2.03}
      ],
      "net": -3.06, "tax": -0.61, "total": -3.67
    }
  ]
}
