{"next": null, "items": [
  {"id": "1", "contact_id": "di", "date": "2026-01-02", "amount": 3000, "installment": 1000}
]}
