// Journals of extended votes, from before `results` gave the results so far.

// The budget has closed, and Di's paper came too late for it.
pub const one_closed: List<Text> = [
  `fe44847b 0 {"plan":{"title":"Elm vote","sender":"vote@example.com","opened":"2027-01-09T12:38:54.257476Z","closes":"2027-01-09T12:38:57.000Z","utc_offset":0,"motions":[{"id":"budget","text":"Adopt the budget.","quorum":{"at_least":{"numerator":250000,"denominator":1000000}},"approval":{"more_than":{"numerator":1,"denominator":2}}},{"id":"roof","text":"Replace the roof.","quorum":{"at_least":{"numerator":2,"denominator":3}},"approval":{"more_than":{"numerator":1,"denominator":2}}}],"reminders":{"total":0,"per_owner":0,"rounds":[]},"roll":{"homes":[{"name":"1 Elm","weight":2,"owners":[0,1]},{"name":"2 Elm","weight":3,"owners":[2]},{"name":"3 Elm","weight":4,"owners":[3]}],"owners":[{"id":"ann","name":"Ann Lee","addresses":["ann@example.com"]},{"id":"bo","name":"Bo Lee","addresses":["bo@example.com"]},{"id":"cy","name":"Cy Park","addresses":["cy@example.com"]},{"id":"di","name":"Di Ross","addresses":["di@example.com"]}]}},"codes":["2e5faad76765c6b2602a","82bc13d86606e578d1af","5e9728118de2a4b2312a","e24bf1ecf617cb0332dd"]}`,
  `44e95b95 1036 [{"answered":{"owner":2,"source":"paper","arrived":"2027-01-09T12:38:54.261922Z","dated":"2027-01-09T12:38:54.261922Z","content":{"accepted":[{"ballot":[0,"yes"]}]}}}]`,
  `87d44d32 1218 [{"answered":{"owner":0,"source":"paper","arrived":"2027-01-09T12:38:54.265206Z","dated":"2027-01-09T12:38:54.265206Z","content":{"accepted":[{"proxy":2}]}}}]`,
  `44ddd362 1391 [{"extension_asked":{"closing":{"at":"2040-03-15T21:00:00.000Z","utc_offset":-240},"reminders":{"total":0,"per_owner":0,"rounds":[]}}}]`,
  `fa8a8f77 1541 ["extension_decided",{"answered":{"owner":3,"source":"paper","arrived":"2027-01-09T12:38:57.106521Z","dated":"2027-01-09T12:38:57.106521Z","content":{"accepted":[{"ballot":[0,"no"]},{"proxy":2}]}}}]`,
]

// The budget and the pool closed at different times, and a third extension has been asked for.
pub const extended_twice: List<Text> = [
  `067d238e 0 {"plan":{"title":"Elm vote","sender":"vote@example.com","opened":"2027-01-09T12:38:54.260308Z","closes":"2027-01-09T12:38:57.000Z","utc_offset":0,"motions":[{"id":"budget","text":"Adopt the budget.","quorum":{"at_least":{"numerator":250000,"denominator":1000000}},"approval":{"more_than":{"numerator":1,"denominator":2}}},{"id":"roof","text":"Replace the roof.","quorum":{"at_least":{"numerator":2,"denominator":3}},"approval":{"more_than":{"numerator":1,"denominator":2}}},{"id":"pool","text":"Close the pool.","quorum":{"at_least":{"numerator":500000,"denominator":1000000}},"approval":{"more_than":{"numerator":1,"denominator":2}}}],"reminders":{"total":0,"per_owner":0,"rounds":[]},"roll":{"homes":[{"name":"1 Elm","weight":2,"owners":[0,1]},{"name":"2 Elm","weight":3,"owners":[2]},{"name":"3 Elm","weight":4,"owners":[3]}],"owners":[{"id":"ann","name":"Ann Lee","addresses":["ann@example.com"]},{"id":"bo","name":"Bo Lee","addresses":["bo@example.com"]},{"id":"cy","name":"Cy Park","addresses":["cy@example.com"]},{"id":"di","name":"Di Ross","addresses":["di@example.com"]}]}},"codes":["8db96a421c9556f25eef","a77971837f92e7b158d9","596a2cdae70fe354141d","a586da79f97566e3da9a"]}`,
  `951314fd 1197 [{"answered":{"owner":0,"source":"paper","arrived":"2027-01-09T12:38:54.267431Z","dated":"2027-01-09T12:38:54.267431Z","content":{"accepted":[{"ballot":[0,"yes"]}]}}}]`,
  `e08dff89 1379 [{"answered":{"owner":1,"source":"paper","arrived":"2027-01-09T12:38:54.269652Z","dated":"2027-01-09T12:38:54.269652Z","content":{"accepted":[{"ballot":[0,"no"]}]}}}]`,
  `040ca606 1560 [{"answered":{"owner":2,"source":"paper","arrived":"2027-01-09T12:38:54.272353Z","dated":"2027-01-09T12:38:54.272353Z","content":{"accepted":[{"ballot":[0,"abstain"]}]}}}]`,
  `844e78cc 1746 [{"answered":{"owner":3,"source":"paper","arrived":"2027-01-09T12:38:54.273817Z","dated":"2027-01-09T12:38:54.273817Z","content":{"accepted":[{"ballot":[2,"no"]}]}}}]`,
  `fe1f9766 1927 [{"extension_asked":{"closing":{"at":"2027-01-09T12:39:04.000Z","utc_offset":0},"reminders":{"total":0,"per_owner":0,"rounds":[]}}}]`,
  `9f24b3d3 2074 ["extension_decided",{"answered":{"owner":2,"source":"paper","arrived":"2027-01-09T12:38:57.106338Z","dated":"2027-01-09T12:38:57.106338Z","content":{"accepted":[{"ballot":[2,"yes"]}]}}}]`,
  `1119dcc5 2276 [{"extension_asked":{"closing":{"at":"2040-03-15T21:00:00.000Z","utc_offset":-240},"reminders":{"total":0,"per_owner":0,"rounds":[]}}}]`,
  `b8644bb4 2426 ["extension_decided",{"extension_asked":{"closing":{"at":"2040-03-22T21:00:00.000Z","utc_offset":-240},"reminders":{"total":0,"per_owner":0,"rounds":[]}}}]`,
]

// The closing time has passed, and no command has decided the extension.
pub const undecided: List<Text> = [
  `bd9c9b9b 0 {"plan":{"title":"Elm vote","sender":"vote@example.com","opened":"2027-01-09T12:38:54.259619Z","closes":"2027-01-09T12:38:57.000Z","utc_offset":0,"motions":[{"id":"roof","text":"Replace the roof.","quorum":{"at_least":{"numerator":2,"denominator":3}},"approval":{"more_than":{"numerator":1,"denominator":2}}},{"id":"budget","text":"Adopt the budget.","quorum":{"at_least":{"numerator":250000,"denominator":1000000}},"approval":{"more_than":{"numerator":1,"denominator":2}}},{"id":"pool","text":"Close the pool.","quorum":{"at_least":{"numerator":500000,"denominator":1000000}},"approval":{"more_than":{"numerator":1,"denominator":2}}}],"reminders":{"total":0,"per_owner":0,"rounds":[]},"roll":{"homes":[{"name":"1 Elm","weight":2,"owners":[0,1]},{"name":"2 Elm","weight":3,"owners":[2]},{"name":"3 Elm","weight":4,"owners":[3]}],"owners":[{"id":"ann","name":"Ann Lee","addresses":["ann@example.com"]},{"id":"bo","name":"Bo Lee","addresses":["bo@example.com"]},{"id":"cy","name":"Cy Park","addresses":["cy@example.com"]},{"id":"di","name":"Di Ross","addresses":["di@example.com"]}]}},"codes":["3faf005203853adec5b2","a7001d33d906eca8f30a","70ec991db469b98fd13b","c94816e347e061d1f75d"]}`,
  `278b751b 1197 [{"answered":{"owner":3,"source":"paper","arrived":"2027-01-09T12:38:54.264789Z","dated":"2027-01-09T12:38:54.264789Z","content":{"accepted":[{"ballot":[1,"yes"]}]}}}]`,
  `62a4d550 1379 [{"answered":{"owner":3,"source":"paper","arrived":"2027-01-09T12:38:54.267762Z","dated":"2027-01-09T12:38:54.267762Z","content":{"accepted":[{"ballot":[1,"no"]}]}}}]`,
  `4a3693bc 1560 [{"extension_asked":{"closing":{"at":"2040-03-15T21:00:00.000Z","utc_offset":-240},"reminders":{"total":0,"per_owner":0,"rounds":[]}}}]`,
]

// The extension left both motions open.
pub const none_closed: List<Text> = [
  `dd65b70b 0 {"plan":{"title":"Elm vote","sender":"vote@example.com","opened":"2027-01-09T12:38:54.259558Z","closes":"2027-01-09T12:38:57.000Z","utc_offset":0,"motions":[{"id":"budget","text":"Adopt the budget.","quorum":{"at_least":{"numerator":250000,"denominator":1000000}},"approval":{"more_than":{"numerator":1,"denominator":2}}},{"id":"roof","text":"Replace the roof.","quorum":{"at_least":{"numerator":2,"denominator":3}},"approval":{"more_than":{"numerator":1,"denominator":2}}}],"reminders":{"total":0,"per_owner":0,"rounds":[]},"roll":{"homes":[{"name":"1 Elm","weight":2,"owners":[0,1]},{"name":"2 Elm","weight":3,"owners":[2]},{"name":"3 Elm","weight":4,"owners":[3]}],"owners":[{"id":"ann","name":"Ann Lee","addresses":["ann@example.com"]},{"id":"bo","name":"Bo Lee","addresses":["bo@example.com"]},{"id":"cy","name":"Cy Park","addresses":["cy@example.com"]},{"id":"di","name":"Di Ross","addresses":["di@example.com"]}]}},"codes":["cf81275a006fe74e11f9","fe99f0a746091d62c182","6846007ea0e56273ccc6","0fcce331d32510bdd5ff"]}`,
  `b51c7cec 1036 [{"answered":{"owner":0,"source":"paper","arrived":"2027-01-09T12:38:54.268566Z","dated":"2027-01-09T12:38:54.268566Z","content":{"accepted":[{"ballot":[0,"yes"]}]}}}]`,
  `1817ccd6 1218 [{"extension_asked":{"closing":{"at":"2040-03-15T21:00:00.000Z","utc_offset":-240},"reminders":{"total":0,"per_owner":0,"rounds":[]}}}]`,
  `b00dd857 1368 ["extension_decided",{"answered":{"owner":2,"source":"paper","arrived":"2027-01-09T12:38:57.105449Z","dated":"2027-01-09T12:38:57.105449Z","content":{"accepted":[{"ballot":[0,"yes"]}]}}}]`,
]

// An extension has been asked for, and the closing time is in 2040.
pub const not_yet_extended: List<Text> = [
  `246f670a 0 {"plan":{"title":"Elm vote","sender":"vote@example.com","opened":"2027-01-09T12:38:54.257658Z","closes":"2040-03-01T22:00:00.000Z","utc_offset":0,"motions":[{"id":"budget","text":"Adopt the budget.","quorum":{"at_least":{"numerator":250000,"denominator":1000000}},"approval":{"more_than":{"numerator":1,"denominator":2}}},{"id":"roof","text":"Replace the roof.","quorum":{"at_least":{"numerator":2,"denominator":3}},"approval":{"more_than":{"numerator":1,"denominator":2}}}],"reminders":{"total":0,"per_owner":0,"rounds":[]},"roll":{"homes":[{"name":"1 Elm","weight":2,"owners":[0,1]},{"name":"2 Elm","weight":3,"owners":[2]},{"name":"3 Elm","weight":4,"owners":[3]}],"owners":[{"id":"ann","name":"Ann Lee","addresses":["ann@example.com"]},{"id":"bo","name":"Bo Lee","addresses":["bo@example.com"]},{"id":"cy","name":"Cy Park","addresses":["cy@example.com"]},{"id":"di","name":"Di Ross","addresses":["di@example.com"]}]}},"codes":["43725ef6d35a0770e4c4","8dab89cbb85c30ce90af","012374da8486e4bff44f","524fd2860fdb1c2a67a5"]}`,
  `ac9430bf 1036 [{"answered":{"owner":2,"source":"paper","arrived":"2027-01-09T12:38:54.261722Z","dated":"2027-01-09T12:38:54.261722Z","content":{"accepted":[{"ballot":[0,"yes"]}]}}}]`,
  `1817ccd6 1218 [{"extension_asked":{"closing":{"at":"2040-03-15T21:00:00.000Z","utc_offset":-240},"reminders":{"total":0,"per_owner":0,"rounds":[]}}}]`,
]

// The extension's time has passed too, but no run has closed the vote.
pub const past_last_closing: List<Text> = [
  `eaed4106 0 {"plan":{"title":"Elm vote","sender":"vote@example.com","opened":"2027-01-09T12:38:54.258880Z","closes":"2027-01-09T12:38:57.000Z","utc_offset":0,"motions":[{"id":"budget","text":"Adopt the budget.","quorum":{"at_least":{"numerator":250000,"denominator":1000000}},"approval":{"more_than":{"numerator":1,"denominator":2}}},{"id":"roof","text":"Replace the roof.","quorum":{"at_least":{"numerator":2,"denominator":3}},"approval":{"more_than":{"numerator":1,"denominator":2}}}],"reminders":{"total":0,"per_owner":0,"rounds":[]},"roll":{"homes":[{"name":"1 Elm","weight":2,"owners":[0,1]},{"name":"2 Elm","weight":3,"owners":[2]},{"name":"3 Elm","weight":4,"owners":[3]}],"owners":[{"id":"ann","name":"Ann Lee","addresses":["ann@example.com"]},{"id":"bo","name":"Bo Lee","addresses":["bo@example.com"]},{"id":"cy","name":"Cy Park","addresses":["cy@example.com"]},{"id":"di","name":"Di Ross","addresses":["di@example.com"]}]}},"codes":["af581bd0a85e17dff40b","088b0b3f96fa72b97aa7","11f5f5cdcc5c7e16151b","3c3ace2e21dc36d59431"]}`,
  `ae113633 1036 [{"answered":{"owner":2,"source":"paper","arrived":"2027-01-09T12:38:54.264880Z","dated":"2027-01-09T12:38:54.264880Z","content":{"accepted":[{"ballot":[0,"yes"]}]}}}]`,
  `6f1a2ac7 1218 [{"extension_asked":{"closing":{"at":"2027-01-09T12:39:04.000Z","utc_offset":0},"reminders":{"total":0,"per_owner":0,"rounds":[]}}}]`,
  `8962226b 1365 ["extension_decided",{"answered":{"owner":0,"source":"paper","arrived":"2027-01-09T12:38:57.106250Z","dated":"2027-01-09T12:38:57.106250Z","content":{"accepted":[{"proxy":3}]}}}]`,
]

// A run has closed the extended vote.
pub const closed_by_run: List<Text> = [
  `da3a3a6c 0 {"plan":{"title":"Elm vote","sender":"vote@example.com","opened":"2027-01-09T12:38:54.259689Z","closes":"2027-01-09T12:38:57.000Z","utc_offset":0,"motions":[{"id":"budget","text":"Adopt the budget.","quorum":{"at_least":{"numerator":250000,"denominator":1000000}},"approval":{"more_than":{"numerator":1,"denominator":2}}},{"id":"roof","text":"Replace the roof.","quorum":{"at_least":{"numerator":2,"denominator":3}},"approval":{"more_than":{"numerator":1,"denominator":2}}}],"reminders":{"total":0,"per_owner":0,"rounds":[]},"roll":{"homes":[{"name":"1 Elm","weight":2,"owners":[0,1]},{"name":"2 Elm","weight":3,"owners":[2]},{"name":"3 Elm","weight":4,"owners":[3]}],"owners":[{"id":"ann","name":"Ann Lee","addresses":["ann@example.com"]},{"id":"bo","name":"Bo Lee","addresses":["bo@example.com"]},{"id":"cy","name":"Cy Park","addresses":["cy@example.com"]},{"id":"di","name":"Di Ross","addresses":["di@example.com"]}]}},"codes":["d72b7d9e8622e02f34b0","2d8612d2b0b05f649c63","7a1b888937f573f8621d","4ad1e5d473c1a250703a"]}`,
  `74cc0260 1036 [{"answered":{"owner":2,"source":"paper","arrived":"2027-01-09T12:38:54.267775Z","dated":"2027-01-09T12:38:54.267775Z","content":{"accepted":[{"ballot":[0,"yes"]}]}}}]`,
  `6f1a2ac7 1218 [{"extension_asked":{"closing":{"at":"2027-01-09T12:39:04.000Z","utc_offset":0},"reminders":{"total":0,"per_owner":0,"rounds":[]}}}]`,
  `6949b354 1365 ["extension_decided",{"answered":{"owner":3,"source":"paper","arrived":"2027-01-09T12:38:57.105378Z","dated":"2027-01-09T12:38:57.105378Z","content":{"accepted":[{"ballot":[0,"no"]},{"ballot":[1,"yes"]}]}}}]`,
  `a0d0bb27 1587 [{"answered":{"owner":2,"source":"paper","arrived":"2027-01-09T12:39:00.008016Z","dated":"2027-01-09T12:39:00.008016Z","content":{"accepted":[{"ballot":[1,"no"]}]}}}]`,
  `16ae1412 1768 ["closed"]`,
  `bebde5e5 1793 [{"attempted":{"id":"064ec3bd708142073d25","letter":{"owner":2,"topic":{"receipt":2}},"address":"cy@example.com","at":"2027-01-09T12:39:07.104834Z"}},{"attempted":{"id":"357ea68213bd687808a2","letter":{"owner":3,"topic":{"receipt":1}},"address":"di@example.com","at":"2027-01-09T12:39:07.104834Z"}}]`,
  `ec13e288 2107 [{"delivery":["064ec3bd708142073d25","accepted","2027-01-09T12:39:07.112337Z"]},{"delivery":["357ea68213bd687808a2","accepted","2027-01-09T12:39:07.112337Z"]}]`,
]
