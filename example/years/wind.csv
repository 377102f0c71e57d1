time,speed,direction
2020-12-31T00:00+01:00,5,270
2021-02-10T06:00+01:00,25,270
2021-02-10T16:00+01:00,5,270
2021-12-31T22:00+01:00,25,270
2022-01-01T03:00+01:00,5,270
2022-11-09T20:00+01:00,21,270
2022-11-10T00:00+01:00,5,270
2023-01-11T07:00+01:00,25,270
2023-01-11T09:00+01:00,5,270
