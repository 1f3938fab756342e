{"open":{"number":1,"started":"2027-03-01T09:00:00.000252Z","journal":{"plan":{"outgoing":"A","incoming":"B","stations":[{"name":"Drum","changes":[{"kind":"setting","name":"Torque","from":"1","to":"2","seconds":5}]},{"name":"Door","changes":[{"kind":"setting","name":"Force","from":"1","to":"2","seconds":5}]}]},"pacing":{"gap":2,"beat_seconds":60},"entries":["beat","beat"]},"incoming_id":38,"outgoing_id":37},"closed":[]}
