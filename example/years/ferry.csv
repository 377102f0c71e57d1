from,to
2023-01-11T06:00+01:00,2023-01-11T12:00+01:00
2023-10-14T23:00+02:00,2023-10-15T01:00+02:00
