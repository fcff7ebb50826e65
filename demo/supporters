{"next": null, "items": [
  {"id": "ann", "name": "Annie", "email": "ANN@example.org", "declined_appeals": false},
  {"id": "bo", "name": "Bo", "email": "bo@example.org", "declined_appeals": false},
  {"id": "cy", "name": "Cy", "email": "cy@example.org", "declined_appeals": false},
  {"id": "flo", "name": "Flo", "contact_id": "flo", "declined_appeals": false},
  {"id": "old", "name": "Florence", "merged_into": "flo", "declined_appeals": true}
]}
