time,speed,direction
2024-02-25T21:00Z,8.0,255
2024-02-25T22:00Z,8.7,257
2024-02-25T23:00Z,9.2,259
2024-02-26T00:00Z,9.7,261
2024-02-26T01:00Z,9.9,263
2024-02-26T02:00Z,10.0,265
2024-02-26T03:00Z,9.8,267
2024-02-26T04:00Z,9.4,269
2024-02-26T05:00Z,8.9,271
2024-02-26T06:00Z,8.3,273
2024-02-26T07:00Z,7.6,274
2024-02-26T08:00Z,7.0,276
2024-02-26T09:00Z,6.5,277
2024-02-26T10:00Z,6.1,278
2024-02-26T11:00Z,6.0,278
2024-02-26T12:00Z,6.1,279
2024-02-26T13:00Z,6.4,279
2024-02-26T14:00Z,6.8,279
2024-02-26T15:00Z,7.4,279
2024-02-26T16:00Z,8.1,279
2024-02-26T17:00Z,8.7,279
2024-02-26T18:00Z,9.3,278
2024-02-26T19:00Z,9.7,277
2024-02-26T20:00Z,10.0,276
2024-02-26T21:00Z,10.0,275
2024-02-26T22:00Z,9.8,274
2024-02-26T23:00Z,9.4,272
2024-02-27T00:00Z,8.8,270
2024-02-27T01:00Z,8.2,269
2024-02-27T02:00Z,7.5,267
2024-02-27T03:00Z,6.9,265
2024-02-27T04:00Z,6.4,262
2024-02-27T05:00Z,6.1,260
2024-02-27T06:00Z,6.0,258
2024-02-27T07:00Z,6.1,256
2024-02-27T08:00Z,6.4,253
2024-02-27T09:00Z,6.9,251
2024-02-27T10:00Z,7.5,249
2024-02-27T11:00Z,8.2,247
2024-02-27T12:00Z,8.9,245
2024-02-27T13:00Z,9.4,243
2024-02-27T14:00Z,9.9,241
2024-02-27T15:00Z,10.2,239
2024-02-27T16:00Z,10.4,237
2024-02-27T17:00Z,10.4,236
2024-02-27T18:00Z,10.5,234
2024-02-27T19:00Z,10.6,233
2024-02-27T20:00Z,10.9,232
2024-02-27T21:00Z,11.6,231
2024-02-27T22:00Z,12.8,230
2024-02-27T23:00Z,14.5,230
2024-02-28T00:00Z,16.6,230
2024-02-28T01:00Z,19.2,230
2024-02-28T02:00Z,22.0,230
2024-02-28T03:00Z,24.8,230
2024-02-28T04:00Z,27.3,231
2024-02-28T05:00Z,29.2,231
2024-02-28T06:00Z,30.3,232
2024-02-28T07:00Z,30.5,233
2024-02-28T08:00Z,29.7,235
2024-02-28T09:00Z,28.1,236
2024-02-28T10:00Z,25.9,238
2024-02-28T11:00Z,23.1,239
2024-02-28T12:00Z,20.2,241
2024-02-28T13:00Z,17.3,243
2024-02-28T14:00Z,14.6,245
2024-02-28T15:00Z,12.2,248
2024-02-28T16:00Z,10.2,250
2024-02-28T17:00Z,8.6,252
2024-02-28T18:00Z,7.5,254
2024-02-28T19:00Z,6.8,257
2024-02-28T20:00Z,6.4,259
2024-02-28T21:00Z,6.4,261
2024-02-28T22:00Z,6.7,263
2024-02-28T23:00Z,7.2,265
2024-02-29T00:00Z,7.8,267
2024-02-29T01:00Z,8.4,269
2024-02-29T02:00Z,9.0,271
2024-02-29T03:00Z,9.5,273
2024-02-29T04:00Z,9.9,274
2024-02-29T05:00Z,10.0,275
2024-02-29T06:00Z,9.9,277
2024-02-29T07:00Z,9.6,278
2024-02-29T08:00Z,9.1,278
2024-02-29T09:00Z,8.5,279
2024-02-29T10:00Z,7.9,279
2024-02-29T11:00Z,7.2,279
2024-02-29T12:00Z,6.7,279
2024-02-29T13:00Z,6.3,279
2024-02-29T14:00Z,6.0,279
2024-02-29T15:00Z,6.0,278
2024-02-29T16:00Z,6.2,277
2024-02-29T17:00Z,6.6,276
2024-02-29T18:00Z,7.2,275
2024-02-29T19:00Z,7.8,274
2024-02-29T20:00Z,8.5,272
2024-02-29T21:00Z,9.1,271
2024-02-29T22:00Z,9.6,269
2024-02-29T23:00Z,10.0,267
2024-03-01T00:00Z,10.1,265
2024-03-01T01:00Z,10.1,263
2024-03-01T02:00Z,10.0,261
2024-03-01T03:00Z,9.9,258
2024-03-01T04:00Z,9.9,256
2024-03-01T05:00Z,10.1,254
2024-03-01T06:00Z,10.7,251
2024-03-01T07:00Z,11.7,249
2024-03-01T08:00Z,13.2,247
2024-03-01T09:00Z,15.0,245
2024-03-01T10:00Z,16.9,243
2024-03-01T11:00Z,18.8,241
2024-03-01T12:00Z,20.3,239
2024-03-01T13:00Z,21.3,237
2024-03-01T14:00Z,21.6,236
2024-03-01T15:00Z,21.1,234
2024-03-01T16:00Z,,
2024-03-01T17:00Z,,
2024-03-01T18:00Z,,
2024-03-01T19:00Z,15.1,230
2024-03-01T20:00Z,13.4,230
2024-03-01T21:00Z,11.9,230
2024-03-01T22:00Z,10.4,230
2024-03-01T23:00Z,9.2,230
2024-03-02T00:00Z,8.2,230
2024-03-02T01:00Z,7.3,230
2024-03-02T02:00Z,6.7,133
2024-03-02T03:00Z,6.2,134
2024-03-02T04:00Z,6.0,137
2024-03-02T05:00Z,6.1,139
2024-03-02T06:00Z,6.4,141
2024-03-02T07:00Z,7.0,144
2024-03-02T08:00Z,7.9,147
2024-03-02T09:00Z,9.0,150
2024-03-02T10:00Z,10.5,152
2024-03-02T11:00Z,12.3,155
2024-03-02T12:00Z,14.5,158
2024-03-02T13:00Z,16.8,160
2024-03-02T14:00Z,19.1,163
2024-03-02T15:00Z,20.9,165
2024-03-02T16:00Z,21.9,166
2024-03-02T17:00Z,21.9,168
2024-03-02T18:00Z,20.7,169
2024-03-02T19:00Z,18.7,169
2024-03-02T20:00Z,16.0,169
2024-03-02T21:00Z,13.3,169
2024-03-02T22:00Z,10.9,169
2024-03-02T23:00Z,9.1,168
2024-03-03T00:00Z,7.9,166
2024-03-03T01:00Z,7.4,165
2024-03-03T02:00Z,7.4,162
2024-03-03T03:00Z,7.7,160
2024-03-03T04:00Z,8.2,158
2024-03-03T05:00Z,8.8,155
2024-03-03T06:00Z,9.4,152
2024-03-03T07:00Z,9.8,149
2024-03-03T08:00Z,10.0,146
2024-03-03T09:00Z,10.0,144
2024-03-03T10:00Z,9.8,141
2024-03-03T11:00Z,9.3,139
2024-03-03T12:00Z,8.8,136
2024-03-03T13:00Z,8.1,134
2024-03-03T14:00Z,7.5,133
2024-03-03T15:00Z,6.9,131
2024-03-03T16:00Z,6.4,130
2024-03-03T17:00Z,6.1,130
2024-03-03T18:00Z,6.0,130
2024-03-03T19:00Z,6.1,130
2024-03-03T20:00Z,6.5,130
2024-03-03T21:00Z,7.0,131
2024-03-03T22:00Z,7.6,133
2024-03-03T23:00Z,8.2,135
