did-they-take-it journal 1
4bd31d43 {"at":"2027-01-09T11:55:12.880182Z","position":27,"events":[{"batch_unreadable":["mon","it ends with END 2, but has 1 applications"]}]}
30dbc5c5 {"at":"2027-01-09T11:55:12.887548Z","position":172,"events":[{"delay_set":0}]}
a100f189 {"at":"2027-01-09T11:55:12.905820Z","position":260,"events":[{"batch_read":{"batch":"tue","source":"waiting_file","stamp":"9978149@1799495712894684801","contents":{"digest":"4a4e1f01ea3e9be56b658579d2b09eca21fd8903cbe49dc81cbb8c26e5fe1f8b","records":[{"id":"A","line":"QSxjb3JyZWN0ZWQ="}]}}}]}
27ae9791 {"at":"2027-01-09T11:55:12.937750Z","position":563,"events":[{"batch_read":{"batch":"mon","source":"waiting_file","stamp":"9978147@1799495712930684800","contents":{"digest":"a7762e55e1c8d41c6f8e43ec23c2b3efd0e978d46249cddd06faf43dba6aa0ad","records":[{"id":"A","line":"QSxvbGQ="}]}}}]}
7d6299c2 {"at":"2027-01-09T11:55:12.961554Z","position":858,"events":[{"batch_moved":["mon","gone"]},{"batch_moved":["tue","gone"]}]}
c1c4bcf7 {"at":"2027-01-09T11:55:12.965523Z","position":992,"events":[{"delay_set":3600}]}
51452405 {"at":"2027-01-09T11:55:12.966407Z","position":1083,"events":[{"answered":{"batch":"mon","id":"A","verdict":"deferred","reason":""}},{"answered":{"batch":"tue","id":"A","verdict":"deferred","reason":""}}]}
