{"next": null, "items": [
  {"id": "ann", "name": "Ann Lee", "emails": ["ann@example.org"], "household_id": "2", "declined_appeals": false},
  {"id": "di", "name": "Di", "address": "4 Oak St", "declined_appeals": false},
  {"id": "ed", "name": "Ed", "address": "5 Ash St", "declined_appeals": false},
  {"id": "flo", "name": "Flo", "declined_appeals": false},
  {"id": "fund", "name": "Trust", "organization": true, "declined_appeals": false},
  {"id": "gus", "name": "Gus", "deceased": true, "declined_appeals": false}
]}
