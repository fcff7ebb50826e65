{"next": null, "items": [
  {"id": "1", "name": "The Lees", "address": "1 Elm St, Dover", "declined_appeals": false},
  {"id": "2", "name": "Lee (old)", "merged_into": "1", "declined_appeals": false}
]}
