{
  "add_on": "Bright Till",
  "documents": [
    {
      "id": "0001",
      "lines": [
        {"description": "Lamp", "quantity": "1", "unit_price": "29.00", "discount_amount": "5.00", "tax_code": "standard", "amount": "24.00"}
      ],
      "tax": "4.00", "total": "24.00"
    }
  ]
}
