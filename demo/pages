{"next": null, "items": [
  {"id": "run", "owner_id": "bo"}
]}
