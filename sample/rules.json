{
  "jurisdictions": [
    {
      "name": "City of Alder",
      "agencies": ["Alder Police", "Alder Parks"],
      "calendar": {"holidays": ["2026-04-03", "2026-05-25"], "rolls_forward": true},
      "answer": {"within": "10 working days", "extend_by": "5 working days"},
      "produce": {"within": "20 days", "extend_by": "10 days"},
      "clarification": {"clock": "restarts"},
      "fee": {"clock": "pauses", "reply_within": "30 days"},
      "appeals": [
        {"body": "City Clerk", "file_within": "30 days", "answer": {"within": "10 working days"}},
        {"body": "Ombudsman", "file_within": "2 months", "file_after_silence": "no limit"}
      ]
    },
    {
      "name": "State",
      "agencies": ["State Roads"],
      "answer": {"within": "30 days", "silence_is_refusal": false},
      "fee": {"clock": "pauses", "reply_within": "60 days"},
      "appeals": [{"body": "Records Board", "file_within": "90 days"}]
    }
  ]
}
