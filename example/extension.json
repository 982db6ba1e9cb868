{
  "closes": "2040-03-15T17:00:00-04:00",
  "reminders": {"total": 2, "per_owner": 1, "rounds": ["2040-03-10T09:00:00-05:00"]}
}
