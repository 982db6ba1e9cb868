{
  "title": "Elm Court spring vote",
  "from": "vote@example.com",
  "closes": "2040-03-01T17:00:00-05:00",
  "motions": [
    {"id": "budget", "text": "Adopt the budget.", "quorum": "25%"},
    {"id": "roof", "text": "Replace the clubhouse roof.", "quorum": "3/5", "approval": "2/3"}
  ],
  "reminders": {
    "total": 4,
    "per_owner": 2,
    "rounds": ["2040-02-15T09:00:00-05:00", "2040-02-26T09:00:00-05:00"]
  }
}
