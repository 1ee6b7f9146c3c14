{"fingerprint":"1f4a15f87d8494a350e6d2f7a4f3ecdeb06212a2d84ffa6818904e0456e13e5b",
"approvals":[],
"id":"30000000-0000-4000-8000-000000000000",
"studio_name":"Studio",
"owner":"10000000-0000-4000-8000-000000000000",
"lead":"20000000-0000-4000-8000-000000000000",
"members":[
{"id":"10000000-0000-4000-8000-000000000000","name":"ann","role":"admin","goes_to":"collective"},
{"id":"20000000-0000-4000-8000-000000000000","name":"bo","role":"admin","goes_to":"studio"}],
"records":[
{"id":1,"kind":"client","name":"Acme","version":1,"goes_to":"studio","is_affected":true},
{"id":2,"kind":"client","name":"Zenith","version":1,"goes_to":"collective","is_affected":false},
{"id":3,"kind":"template","name":"Deck","version":1,"goes_to":"both","is_affected":true},
{"id":4,"kind":"license","name":"Font","version":1,"goes_to":"studio","is_affected":true},
{"id":5,"kind":"comment","excerpt":"Check the margins","version":1,"goes_to":"collective","placed":"collective","is_affected":true}],
"contested":[{"id":4,"name":"Font","used_by":[3],"assigned_to":"studio"}],
"cuts":[{"side":"collective","record":3,"relation":"asset","target":4}],
"blockers":[]}
