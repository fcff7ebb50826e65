{"next": null, "items": [
  {"id": "1", "date": "2023-12-01", "amount": 100, "payer_id": "ann"},
  {"id": "2", "date": "2022-12-01", "amount": 200, "payer_id": "ed"},
  {"id": "3", "date": "2026-06-01", "amount": 1000, "via": "family_fund", "payer_id": "fund", "credited_ids": ["di"], "pledge_id": "1"},
  {"id": "4", "date": "2026-07-01", "amount": 40, "payer_id": "flo"}
]}
