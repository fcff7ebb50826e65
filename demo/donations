{"next": null, "items": [
  {"id": "1", "date": "2026-10-01", "amount": 120, "status": "settled", "payer_id": "ann", "page_id": "run"},
  {"id": "2", "date": "2026-11-01", "amount": 20, "status": "settled", "payer_id": "cy", "plan_id": "1"}
]}
