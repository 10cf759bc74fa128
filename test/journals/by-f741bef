did-they-take-it journal 1
a5a779c4 {"at":"2027-01-09T11:55:12.716387Z","position":27,"events":[{"batch_unreadable":["mon","it ends with END 2, but has 1 applications"]}]}
66909dab {"at":"2027-01-09T11:55:12.721432Z","position":172,"events":[{"delay_set":0}]}
42580818 {"at":"2027-01-09T11:55:12.757870Z","position":260,"events":[{"batch_read":{"batch":"tue","source":"waiting_file","stamp":"9978138@1799495712750684808","contents":{"digest":"4a4e1f01ea3e9be56b658579d2b09eca21fd8903cbe49dc81cbb8c26e5fe1f8b","records":[{"id":"A","line":"QSxjb3JyZWN0ZWQ="}]},"heeds_turns":true}}]}
ce9212e1 {"at":"2027-01-09T11:55:12.794222Z","position":582,"events":[{"batch_read":{"batch":"mon","source":"waiting_file","stamp":"9978136@1799495712786684806","contents":{"digest":"a7762e55e1c8d41c6f8e43ec23c2b3efd0e978d46249cddd06faf43dba6aa0ad","records":[{"id":"A","line":"QSxvbGQ="}]},"heeds_turns":true}}]}
bf4d391c {"at":"2027-01-09T11:55:12.825763Z","position":896,"events":[{"batch_moved":["mon","gone"]},{"batch_moved":["tue","gone"]}]}
4bc10e0d {"at":"2027-01-09T11:55:12.828899Z","position":1030,"events":[{"delay_set":3600}]}
cada27b9 {"at":"2027-01-09T11:55:12.832684Z","position":1122,"events":[{"answered":{"batch":"mon","id":"A","verdict":"deferred","reason":""}},{"answered":{"batch":"tue","id":"A","verdict":"deferred","reason":""}}]}
