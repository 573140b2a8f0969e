{
  "requests": [
    {
      "id": "cameras",
      "title": "Traffic cameras",
      "agency": "Alder Police",
      "sent": "2026-03-02",
      "items": [
        {"id": "1", "description": "Vendor contract"},
        {"id": "2", "description": "Emails with the vendor"},
        {"id": "3", "description": "Audit logs"},
        {"id": "4", "description": "Highway camera sites"},
        {"id": "5", "description": "Training manuals"}
      ],
      "events": [
        {"date": "2026-03-06", "items": ["4"], "event": "transferred", "to": "State Roads"},
        {"date": "2026-03-10", "items": ["1"], "event": "decided", "outcome": "partly_released",
         "records": "12 pages, with the prices blacked out"},
        {"date": "2026-03-12", "items": ["2"], "event": "delivered", "records": "40 emails"},
        {"date": "2026-03-13", "items": ["3"], "event": "decided", "outcome": "released"},
        {"date": "2026-03-13", "items": ["5"], "event": "granted", "until": "2026-03-20"},
        {"date": "2026-03-16", "items": ["1"], "event": "appealed", "body": "City Clerk"},
        {"date": "2026-03-18", "items": ["2"], "event": "extended", "until": "2026-03-23"},
        {"date": "2026-03-24", "items": ["5"], "event": "extended"},
        {"date": "2026-03-24", "items": ["5"], "event": "promised", "until": "2026-04-06"},
        {"date": "2026-03-25", "items": ["4"], "event": "fee_demanded", "amount": "$45.00"}
      ]
    }
  ]
}
