{
  "add_on": "Acme Billing",
  "documents": [
    {
      "id": "INV-1",
      "lines": [
        {"description": "Pens", "quantity": 3, "unit_price": 1.01, "tax_code": "standard", "amount": 3.03, "tax": 0.61},
        {"description": "Paper", "quantity": 2, "unit_price": 4.46, "discount_percent": 10, "tax_code": "standard", "amount": 8.03, "tax": 1.61}
      ],
      "net": 11.06, "tax": 2.22, "total": 13.28
    }
  ]
}
