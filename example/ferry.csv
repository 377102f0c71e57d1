from,to
2024-02-28T04:30+01:00,2024-02-28T10:00+01:00
2024-03-02T07:00+01:00,2024-03-02T08:30+01:00
