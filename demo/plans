{"next": null, "items": [
  {"id": "1", "supporter_id": "cy", "amount": 20, "status": "active"}
]}
