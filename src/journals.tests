// Saved journals of various votes called "Elm vote", oldest first. They show that older votes still
// open, so keep their bytes as they are.

// From before replies could be cancelled.

// Cy voted no on the roof on paper, and then cy@typo.example.com voted yes on both motions.
pub const mistyped_address: List<Text> = [
  `5d6b5b37 0 {"plan":{"title":"Elm vote","sender":"vote@example.com","opened":"2027-01-09T10:50:39.719451Z","closes":"2040-03-01T22:00:00.000Z","utc_offset":-300,"motions":[{"id":"budget","text":"Adopt the budget.","quorum":{"at_least":{"numerator":500000,"denominator":1000000}},"approval":{"more_than":{"numerator":1,"denominator":2}}},{"id":"roof","text":"Replace the roof.","quorum":{"at_least":{"numerator":500000,"denominator":1000000}},"approval":{"more_than":{"numerator":1,"denominator":2}}}],"reminders":{"total":0,"per_owner":0,"rounds":[]},"roll":{"homes":[{"name":"1 Elm","weight":2,"owners":[0]},{"name":"2 Elm","weight":3,"owners":[1]}],"owners":[{"id":"ann","name":"Ann Lee","addresses":["ann@example.com"]},{"id":"cy","name":"Cy Park","addresses":["cy@typo.example.com"]}]}},"codes":["d02066154e5f40ed05d0","8b7a9c1ec1e24bdd9e02"]}`,
  `fe8bffdd 847 [{"answered":{"owner":1,"source":"paper","arrived":"2027-01-09T10:50:39.721933Z","dated":"2027-01-09T10:50:39.721933Z","content":{"accepted":[{"ballot":[1,"no"]}]}}}]`,
  `ffc6bfbf 1027 [{"answered":{"owner":1,"source":{"email":["a95462fde0d8f6f617ef.eml","cy@typo.example.com"]},"arrived":"2027-01-09T10:50:40.822794Z","dated":"2027-01-09T10:50:40.822794Z","content":{"accepted":[{"ballot":[0,"yes"]},{"ballot":[1,"yes"]}]}}}]`,
  `1241d77f 1283 [{"attempted":{"id":"a07c161e4a663d44bbc7","letter":{"owner":1,"topic":{"receipt":1}},"address":"cy@typo.example.com","at":"2027-01-09T10:50:40.825498Z"}},{"attempted":{"id":"192ba4be664987cfc901","letter":{"owner":0,"topic":{"ballot":0}},"address":"ann@example.com","at":"2027-01-09T10:50:40.825498Z"}},{"attempted":{"id":"02d51476669687f04bb0","letter":{"owner":1,"topic":{"ballot":0}},"address":"cy@typo.example.com","at":"2027-01-09T10:50:40.825498Z"}}]`,
  `b726196d 1755 [{"delivery":["a07c161e4a663d44bbc7","accepted","2027-01-09T10:50:40.825709Z"]},{"delivery":["192ba4be664987cfc901","accepted","2027-01-09T10:50:40.825709Z"]},{"delivery":["02d51476669687f04bb0","accepted","2027-01-09T10:50:40.825709Z"]}]`,
]

// From before votes could be extended.

// Cy voted yes on both motions, on paper, and the vote closes in 2040.
pub const under_way: List<Text> = [
  `411713cf 0 {"plan":{"title":"Elm vote","sender":"vote@example.com","opened":"2027-01-09T12:01:54.978430Z","closes":"2040-03-01T22:00:00.000Z","utc_offset":-300,"motions":[{"id":"budget","text":"Adopt the budget.","quorum":{"at_least":{"numerator":250000,"denominator":1000000}},"approval":{"more_than":{"numerator":1,"denominator":2}}},{"id":"roof","text":"Replace the roof.","quorum":{"at_least":{"numerator":2,"denominator":3}},"approval":{"more_than":{"numerator":1,"denominator":2}}}],"reminders":{"total":3,"per_owner":1,"rounds":["2040-02-20T14:00:00.000Z"]},"roll":{"homes":[{"name":"1 Elm","weight":2,"owners":[0,1]},{"name":"2 Elm","weight":3,"owners":[2]},{"name":"3 Elm","weight":4,"owners":[3]}],"owners":[{"id":"ann","name":"Ann Lee","addresses":["ann@example.com"]},{"id":"bo","name":"Bo Lee","addresses":["bo@example.com"]},{"id":"cy","name":"Cy Park","addresses":["cy@example.com"]},{"id":"di","name":"Di Ross","addresses":["di@example.com"]}]}},"codes":["96e548f5ee83f2ba4556","253ab0e0f1c86a483830","0e1b75165a05febc3ccf","35529bba9d208edee89f"]}`,
  `bb1cd556 1065 [{"answered":{"owner":2,"source":"paper","arrived":"2027-01-09T12:01:54.981462Z","dated":"2027-01-09T12:01:54.981462Z","content":{"accepted":[{"ballot":[0,"yes"]},{"ballot":[1,"yes"]}]}}}]`,
]

// The same, but the vote closed three seconds after it opened.
pub const past_closing: List<Text> = [
  `991059cc 0 {"plan":{"title":"Elm vote","sender":"vote@example.com","opened":"2027-01-09T12:01:54.984075Z","closes":"2027-01-09T12:01:57.000Z","utc_offset":0,"motions":[{"id":"budget","text":"Adopt the budget.","quorum":{"at_least":{"numerator":250000,"denominator":1000000}},"approval":{"more_than":{"numerator":1,"denominator":2}}},{"id":"roof","text":"Replace the roof.","quorum":{"at_least":{"numerator":2,"denominator":3}},"approval":{"more_than":{"numerator":1,"denominator":2}}}],"reminders":{"total":0,"per_owner":0,"rounds":[]},"roll":{"homes":[{"name":"1 Elm","weight":2,"owners":[0,1]},{"name":"2 Elm","weight":3,"owners":[2]},{"name":"3 Elm","weight":4,"owners":[3]}],"owners":[{"id":"ann","name":"Ann Lee","addresses":["ann@example.com"]},{"id":"bo","name":"Bo Lee","addresses":["bo@example.com"]},{"id":"cy","name":"Cy Park","addresses":["cy@example.com"]},{"id":"di","name":"Di Ross","addresses":["di@example.com"]}]}},"codes":["12540da28891b77ecfe7","090713e050130762d940","616042de03188933704f","85603d88654baa378d05"]}`,
  `23e2335d 1036 [{"answered":{"owner":2,"source":"paper","arrived":"2027-01-09T12:01:54.985790Z","dated":"2027-01-09T12:01:54.985790Z","content":{"accepted":[{"ballot":[0,"yes"]},{"ballot":[1,"yes"]}]}}}]`,
]

// Extended votes, from before `results` gave the results so far.

// The budget has closed, and Di's paper came too late for it.
pub const one_closed: List<Text> = [
  `fe44847b 0 {"plan":{"title":"Elm vote","sender":"vote@example.com","opened":"2027-01-09T12:38:54.257476Z","closes":"2027-01-09T12:38:57.000Z","utc_offset":0,"motions":[{"id":"budget","text":"Adopt the budget.","quorum":{"at_least":{"numerator":250000,"denominator":1000000}},"approval":{"more_than":{"numerator":1,"denominator":2}}},{"id":"roof","text":"Replace the roof.","quorum":{"at_least":{"numerator":2,"denominator":3}},"approval":{"more_than":{"numerator":1,"denominator":2}}}],"reminders":{"total":0,"per_owner":0,"rounds":[]},"roll":{"homes":[{"name":"1 Elm","weight":2,"owners":[0,1]},{"name":"2 Elm","weight":3,"owners":[2]},{"name":"3 Elm","weight":4,"owners":[3]}],"owners":[{"id":"ann","name":"Ann Lee","addresses":["ann@example.com"]},{"id":"bo","name":"Bo Lee","addresses":["bo@example.com"]},{"id":"cy","name":"Cy Park","addresses":["cy@example.com"]},{"id":"di","name":"Di Ross","addresses":["di@example.com"]}]}},"codes":["2e5faad76765c6b2602a","82bc13d86606e578d1af","5e9728118de2a4b2312a","e24bf1ecf617cb0332dd"]}`,
  `44e95b95 1036 [{"answered":{"owner":2,"source":"paper","arrived":"2027-01-09T12:38:54.261922Z","dated":"2027-01-09T12:38:54.261922Z","content":{"accepted":[{"ballot":[0,"yes"]}]}}}]`,
  `87d44d32 1218 [{"answered":{"owner":0,"source":"paper","arrived":"2027-01-09T12:38:54.265206Z","dated":"2027-01-09T12:38:54.265206Z","content":{"accepted":[{"proxy":2}]}}}]`,
  `44ddd362 1391 [{"extension_asked":{"closing":{"at":"2040-03-15T21:00:00.000Z","utc_offset":-240},"reminders":{"total":0,"per_owner":0,"rounds":[]}}}]`,
  `fa8a8f77 1541 ["extension_decided",{"answered":{"owner":3,"source":"paper","arrived":"2027-01-09T12:38:57.106521Z","dated":"2027-01-09T12:38:57.106521Z","content":{"accepted":[{"ballot":[0,"no"]},{"proxy":2}]}}}]`,
]

// The budget and the pool closed at different times, and a third extension has been asked for.
pub const extended_twice: List<Text> = [
  `067d238e 0 {"plan":{"title":"Elm vote","sender":"vote@example.com","opened":"2027-01-09T12:38:54.260308Z","closes":"2027-01-09T12:38:57.000Z","utc_offset":0,"motions":[{"id":"budget","text":"Adopt the budget.","quorum":{"at_least":{"numerator":250000,"denominator":1000000}},"approval":{"more_than":{"numerator":1,"denominator":2}}},{"id":"roof","text":"Replace the roof.","quorum":{"at_least":{"numerator":2,"denominator":3}},"approval":{"more_than":{"numerator":1,"denominator":2}}},{"id":"pool","text":"Close the pool.","quorum":{"at_least":{"numerator":500000,"denominator":1000000}},"approval":{"more_than":{"numerator":1,"denominator":2}}}],"reminders":{"total":0,"per_owner":0,"rounds":[]},"roll":{"homes":[{"name":"1 Elm","weight":2,"owners":[0,1]},{"name":"2 Elm","weight":3,"owners":[2]},{"name":"3 Elm","weight":4,"owners":[3]}],"owners":[{"id":"ann","name":"Ann Lee","addresses":["ann@example.com"]},{"id":"bo","name":"Bo Lee","addresses":["bo@example.com"]},{"id":"cy","name":"Cy Park","addresses":["cy@example.com"]},{"id":"di","name":"Di Ross","addresses":["di@example.com"]}]}},"codes":["8db96a421c9556f25eef","a77971837f92e7b158d9","596a2cdae70fe354141d","a586da79f97566e3da9a"]}`,
  `951314fd 1197 [{"answered":{"owner":0,"source":"paper","arrived":"2027-01-09T12:38:54.267431Z","dated":"2027-01-09T12:38:54.267431Z","content":{"accepted":[{"ballot":[0,"yes"]}]}}}]`,
  `e08dff89 1379 [{"answered":{"owner":1,"source":"paper","arrived":"2027-01-09T12:38:54.269652Z","dated":"2027-01-09T12:38:54.269652Z","content":{"accepted":[{"ballot":[0,"no"]}]}}}]`,
  `040ca606 1560 [{"answered":{"owner":2,"source":"paper","arrived":"2027-01-09T12:38:54.272353Z","dated":"2027-01-09T12:38:54.272353Z","content":{"accepted":[{"ballot":[0,"abstain"]}]}}}]`,
  `844e78cc 1746 [{"answered":{"owner":3,"source":"paper","arrived":"2027-01-09T12:38:54.273817Z","dated":"2027-01-09T12:38:54.273817Z","content":{"accepted":[{"ballot":[2,"no"]}]}}}]`,
  `fe1f9766 1927 [{"extension_asked":{"closing":{"at":"2027-01-09T12:39:04.000Z","utc_offset":0},"reminders":{"total":0,"per_owner":0,"rounds":[]}}}]`,
  `9f24b3d3 2074 ["extension_decided",{"answered":{"owner":2,"source":"paper","arrived":"2027-01-09T12:38:57.106338Z","dated":"2027-01-09T12:38:57.106338Z","content":{"accepted":[{"ballot":[2,"yes"]}]}}}]`,
  `1119dcc5 2276 [{"extension_asked":{"closing":{"at":"2040-03-15T21:00:00.000Z","utc_offset":-240},"reminders":{"total":0,"per_owner":0,"rounds":[]}}}]`,
  `b8644bb4 2426 ["extension_decided",{"extension_asked":{"closing":{"at":"2040-03-22T21:00:00.000Z","utc_offset":-240},"reminders":{"total":0,"per_owner":0,"rounds":[]}}}]`,
]

// The closing time has passed, and no command has decided the extension.
pub const undecided: List<Text> = [
  `bd9c9b9b 0 {"plan":{"title":"Elm vote","sender":"vote@example.com","opened":"2027-01-09T12:38:54.259619Z","closes":"2027-01-09T12:38:57.000Z","utc_offset":0,"motions":[{"id":"roof","text":"Replace the roof.","quorum":{"at_least":{"numerator":2,"denominator":3}},"approval":{"more_than":{"numerator":1,"denominator":2}}},{"id":"budget","text":"Adopt the budget.","quorum":{"at_least":{"numerator":250000,"denominator":1000000}},"approval":{"more_than":{"numerator":1,"denominator":2}}},{"id":"pool","text":"Close the pool.","quorum":{"at_least":{"numerator":500000,"denominator":1000000}},"approval":{"more_than":{"numerator":1,"denominator":2}}}],"reminders":{"total":0,"per_owner":0,"rounds":[]},"roll":{"homes":[{"name":"1 Elm","weight":2,"owners":[0,1]},{"name":"2 Elm","weight":3,"owners":[2]},{"name":"3 Elm","weight":4,"owners":[3]}],"owners":[{"id":"ann","name":"Ann Lee","addresses":["ann@example.com"]},{"id":"bo","name":"Bo Lee","addresses":["bo@example.com"]},{"id":"cy","name":"Cy Park","addresses":["cy@example.com"]},{"id":"di","name":"Di Ross","addresses":["di@example.com"]}]}},"codes":["3faf005203853adec5b2","a7001d33d906eca8f30a","70ec991db469b98fd13b","c94816e347e061d1f75d"]}`,
  `278b751b 1197 [{"answered":{"owner":3,"source":"paper","arrived":"2027-01-09T12:38:54.264789Z","dated":"2027-01-09T12:38:54.264789Z","content":{"accepted":[{"ballot":[1,"yes"]}]}}}]`,
  `62a4d550 1379 [{"answered":{"owner":3,"source":"paper","arrived":"2027-01-09T12:38:54.267762Z","dated":"2027-01-09T12:38:54.267762Z","content":{"accepted":[{"ballot":[1,"no"]}]}}}]`,
  `4a3693bc 1560 [{"extension_asked":{"closing":{"at":"2040-03-15T21:00:00.000Z","utc_offset":-240},"reminders":{"total":0,"per_owner":0,"rounds":[]}}}]`,
]

// The extension left both motions open.
pub const none_closed: List<Text> = [
  `dd65b70b 0 {"plan":{"title":"Elm vote","sender":"vote@example.com","opened":"2027-01-09T12:38:54.259558Z","closes":"2027-01-09T12:38:57.000Z","utc_offset":0,"motions":[{"id":"budget","text":"Adopt the budget.","quorum":{"at_least":{"numerator":250000,"denominator":1000000}},"approval":{"more_than":{"numerator":1,"denominator":2}}},{"id":"roof","text":"Replace the roof.","quorum":{"at_least":{"numerator":2,"denominator":3}},"approval":{"more_than":{"numerator":1,"denominator":2}}}],"reminders":{"total":0,"per_owner":0,"rounds":[]},"roll":{"homes":[{"name":"1 Elm","weight":2,"owners":[0,1]},{"name":"2 Elm","weight":3,"owners":[2]},{"name":"3 Elm","weight":4,"owners":[3]}],"owners":[{"id":"ann","name":"Ann Lee","addresses":["ann@example.com"]},{"id":"bo","name":"Bo Lee","addresses":["bo@example.com"]},{"id":"cy","name":"Cy Park","addresses":["cy@example.com"]},{"id":"di","name":"Di Ross","addresses":["di@example.com"]}]}},"codes":["cf81275a006fe74e11f9","fe99f0a746091d62c182","6846007ea0e56273ccc6","0fcce331d32510bdd5ff"]}`,
  `b51c7cec 1036 [{"answered":{"owner":0,"source":"paper","arrived":"2027-01-09T12:38:54.268566Z","dated":"2027-01-09T12:38:54.268566Z","content":{"accepted":[{"ballot":[0,"yes"]}]}}}]`,
  `1817ccd6 1218 [{"extension_asked":{"closing":{"at":"2040-03-15T21:00:00.000Z","utc_offset":-240},"reminders":{"total":0,"per_owner":0,"rounds":[]}}}]`,
  `b00dd857 1368 ["extension_decided",{"answered":{"owner":2,"source":"paper","arrived":"2027-01-09T12:38:57.105449Z","dated":"2027-01-09T12:38:57.105449Z","content":{"accepted":[{"ballot":[0,"yes"]}]}}}]`,
]

// An extension has been asked for, and the closing time is in 2040.
pub const not_yet_extended: List<Text> = [
  `246f670a 0 {"plan":{"title":"Elm vote","sender":"vote@example.com","opened":"2027-01-09T12:38:54.257658Z","closes":"2040-03-01T22:00:00.000Z","utc_offset":0,"motions":[{"id":"budget","text":"Adopt the budget.","quorum":{"at_least":{"numerator":250000,"denominator":1000000}},"approval":{"more_than":{"numerator":1,"denominator":2}}},{"id":"roof","text":"Replace the roof.","quorum":{"at_least":{"numerator":2,"denominator":3}},"approval":{"more_than":{"numerator":1,"denominator":2}}}],"reminders":{"total":0,"per_owner":0,"rounds":[]},"roll":{"homes":[{"name":"1 Elm","weight":2,"owners":[0,1]},{"name":"2 Elm","weight":3,"owners":[2]},{"name":"3 Elm","weight":4,"owners":[3]}],"owners":[{"id":"ann","name":"Ann Lee","addresses":["ann@example.com"]},{"id":"bo","name":"Bo Lee","addresses":["bo@example.com"]},{"id":"cy","name":"Cy Park","addresses":["cy@example.com"]},{"id":"di","name":"Di Ross","addresses":["di@example.com"]}]}},"codes":["43725ef6d35a0770e4c4","8dab89cbb85c30ce90af","012374da8486e4bff44f","524fd2860fdb1c2a67a5"]}`,
  `ac9430bf 1036 [{"answered":{"owner":2,"source":"paper","arrived":"2027-01-09T12:38:54.261722Z","dated":"2027-01-09T12:38:54.261722Z","content":{"accepted":[{"ballot":[0,"yes"]}]}}}]`,
  `1817ccd6 1218 [{"extension_asked":{"closing":{"at":"2040-03-15T21:00:00.000Z","utc_offset":-240},"reminders":{"total":0,"per_owner":0,"rounds":[]}}}]`,
]

// The extension's time has passed too, but no run has closed the vote.
pub const past_last_closing: List<Text> = [
  `eaed4106 0 {"plan":{"title":"Elm vote","sender":"vote@example.com","opened":"2027-01-09T12:38:54.258880Z","closes":"2027-01-09T12:38:57.000Z","utc_offset":0,"motions":[{"id":"budget","text":"Adopt the budget.","quorum":{"at_least":{"numerator":250000,"denominator":1000000}},"approval":{"more_than":{"numerator":1,"denominator":2}}},{"id":"roof","text":"Replace the roof.","quorum":{"at_least":{"numerator":2,"denominator":3}},"approval":{"more_than":{"numerator":1,"denominator":2}}}],"reminders":{"total":0,"per_owner":0,"rounds":[]},"roll":{"homes":[{"name":"1 Elm","weight":2,"owners":[0,1]},{"name":"2 Elm","weight":3,"owners":[2]},{"name":"3 Elm","weight":4,"owners":[3]}],"owners":[{"id":"ann","name":"Ann Lee","addresses":["ann@example.com"]},{"id":"bo","name":"Bo Lee","addresses":["bo@example.com"]},{"id":"cy","name":"Cy Park","addresses":["cy@example.com"]},{"id":"di","name":"Di Ross","addresses":["di@example.com"]}]}},"codes":["af581bd0a85e17dff40b","088b0b3f96fa72b97aa7","11f5f5cdcc5c7e16151b","3c3ace2e21dc36d59431"]}`,
  `ae113633 1036 [{"answered":{"owner":2,"source":"paper","arrived":"2027-01-09T12:38:54.264880Z","dated":"2027-01-09T12:38:54.264880Z","content":{"accepted":[{"ballot":[0,"yes"]}]}}}]`,
  `6f1a2ac7 1218 [{"extension_asked":{"closing":{"at":"2027-01-09T12:39:04.000Z","utc_offset":0},"reminders":{"total":0,"per_owner":0,"rounds":[]}}}]`,
  `8962226b 1365 ["extension_decided",{"answered":{"owner":0,"source":"paper","arrived":"2027-01-09T12:38:57.106250Z","dated":"2027-01-09T12:38:57.106250Z","content":{"accepted":[{"proxy":3}]}}}]`,
]

// A run has closed the extended vote.
pub const closed_by_run: List<Text> = [
  `da3a3a6c 0 {"plan":{"title":"Elm vote","sender":"vote@example.com","opened":"2027-01-09T12:38:54.259689Z","closes":"2027-01-09T12:38:57.000Z","utc_offset":0,"motions":[{"id":"budget","text":"Adopt the budget.","quorum":{"at_least":{"numerator":250000,"denominator":1000000}},"approval":{"more_than":{"numerator":1,"denominator":2}}},{"id":"roof","text":"Replace the roof.","quorum":{"at_least":{"numerator":2,"denominator":3}},"approval":{"more_than":{"numerator":1,"denominator":2}}}],"reminders":{"total":0,"per_owner":0,"rounds":[]},"roll":{"homes":[{"name":"1 Elm","weight":2,"owners":[0,1]},{"name":"2 Elm","weight":3,"owners":[2]},{"name":"3 Elm","weight":4,"owners":[3]}],"owners":[{"id":"ann","name":"Ann Lee","addresses":["ann@example.com"]},{"id":"bo","name":"Bo Lee","addresses":["bo@example.com"]},{"id":"cy","name":"Cy Park","addresses":["cy@example.com"]},{"id":"di","name":"Di Ross","addresses":["di@example.com"]}]}},"codes":["d72b7d9e8622e02f34b0","2d8612d2b0b05f649c63","7a1b888937f573f8621d","4ad1e5d473c1a250703a"]}`,
  `74cc0260 1036 [{"answered":{"owner":2,"source":"paper","arrived":"2027-01-09T12:38:54.267775Z","dated":"2027-01-09T12:38:54.267775Z","content":{"accepted":[{"ballot":[0,"yes"]}]}}}]`,
  `6f1a2ac7 1218 [{"extension_asked":{"closing":{"at":"2027-01-09T12:39:04.000Z","utc_offset":0},"reminders":{"total":0,"per_owner":0,"rounds":[]}}}]`,
  `6949b354 1365 ["extension_decided",{"answered":{"owner":3,"source":"paper","arrived":"2027-01-09T12:38:57.105378Z","dated":"2027-01-09T12:38:57.105378Z","content":{"accepted":[{"ballot":[0,"no"]},{"ballot":[1,"yes"]}]}}}]`,
  `a0d0bb27 1587 [{"answered":{"owner":2,"source":"paper","arrived":"2027-01-09T12:39:00.008016Z","dated":"2027-01-09T12:39:00.008016Z","content":{"accepted":[{"ballot":[1,"no"]}]}}}]`,
  `16ae1412 1768 ["closed"]`,
  `bebde5e5 1793 [{"attempted":{"id":"064ec3bd708142073d25","letter":{"owner":2,"topic":{"receipt":2}},"address":"cy@example.com","at":"2027-01-09T12:39:07.104834Z"}},{"attempted":{"id":"357ea68213bd687808a2","letter":{"owner":3,"topic":{"receipt":1}},"address":"di@example.com","at":"2027-01-09T12:39:07.104834Z"}}]`,
  `ec13e288 2107 [{"delivery":["064ec3bd708142073d25","accepted","2027-01-09T12:39:07.112337Z"]},{"delivery":["357ea68213bd687808a2","accepted","2027-01-09T12:39:07.112337Z"]}]`,
]

// From before a trace listed every ballot. These opened half a second after
// 2027-01-04T09:00:00-05:00.

// Ann changed her vote on the roof from yes to no, as Bo has it. Cy and Di withdrew theirs. The
// homes' weights are powers of two, so the status shows which of them are taking part.
pub const changed_votes: List<Text> = [
  `c331415e 0 {"plan":{"title":"Elm vote","sender":"vote@example.com","opened":"2027-01-04T14:00:00.500Z","closes":"2040-03-01T22:00:00.000Z","utc_offset":-300,"motions":[{"id":"budget","text":"Adopt the budget.","quorum":{"at_least":{"numerator":1,"denominator":2}},"approval":{"more_than":{"numerator":1,"denominator":2}}},{"id":"roof","text":"Replace the roof.","quorum":{"at_least":{"numerator":1,"denominator":2}},"approval":{"more_than":{"numerator":1,"denominator":2}}}],"reminders":{"total":0,"per_owner":0,"rounds":[]},"roll":{"homes":[{"name":"1 Elm","weight":1,"owners":[0,1]},{"name":"2 Elm","weight":2,"owners":[2]},{"name":"3 Elm","weight":4,"owners":[3]},{"name":"4 Elm","weight":8,"owners":[4]},{"name":"5 Elm","weight":16,"owners":[5]},{"name":"6 Elm","weight":32,"owners":[6]}],"owners":[{"id":"ann","name":"Ann Lee","addresses":["ann@example.com"]},{"id":"bo","name":"Bo Lee","addresses":["bo@example.com"]},{"id":"cy","name":"Cy Park","addresses":["cy@example.com"]},{"id":"di","name":"Di Ross","addresses":["di@example.com"]},{"id":"ed","name":"Ed Wu","addresses":["ed@example.com"]},{"id":"flo","name":"Flo Day","addresses":["flo@example.com"]},{"id":"gus","name":"Gus Hart","addresses":["gus@example.com"]}]}},"codes":["744cb9a9fb3d5583744e","dc45fe023482b3b890b5","31ace4ad1831aae866cd","f502e82c25bba5a06cf6","a162caffcb6897220f4d","bc2a4d3db12d4be19a33","22b4468ae6dcf46c36c9"]}`,
  `69a809ef 1402 [{"answered":{"owner":0,"source":{"email":["c1bd27840767c1fe69c9.eml","ann@example.com"]},"arrived":"2027-01-05T15:00:00.000Z","dated":"2027-01-05T15:00:00.000Z","content":{"accepted":[{"ballot":[1,"yes"]}]}}}]`,
  `2298b795 1627 [{"answered":{"owner":2,"source":{"email":["0bc6acbf0cfa013d873a.eml","cy@example.com"]},"arrived":"2027-01-05T15:00:00.000Z","dated":"2027-01-05T15:00:00.000Z","content":{"accepted":[{"ballot":[1,"yes"]}]}}}]`,
  `667c244e 1851 [{"answered":{"owner":3,"source":{"email":["d298bb7431064bd8d837.eml","di@example.com"]},"arrived":"2027-01-05T15:00:00.000Z","dated":"2027-01-05T15:00:00.000Z","content":{"accepted":[{"ballot":[1,"yes"]}]}}}]`,
  `b8bd5f66 2075 [{"answered":{"owner":0,"source":{"email":["6512e1bdfcb477bd6b0f.eml","ann@example.com"]},"arrived":"2027-01-06T15:00:00.000Z","dated":"2027-01-06T15:00:00.000Z","content":{"accepted":[{"ballot":[1,"no"]}]}}}]`,
  `2aa24cf1 2299 [{"answered":{"owner":1,"source":"paper","arrived":"2027-01-06T15:00:00.000Z","dated":"2027-01-06T15:00:00.000Z","content":{"accepted":[{"ballot":[1,"no"]}]}}}]`,
  `c7e5d315 2474 [{"answered":{"owner":2,"source":{"email":["d677fdcd560c79ad93f5.eml","cy@example.com"]},"arrived":"2027-01-06T15:00:00.000Z","dated":"2027-01-06T15:00:00.000Z","content":{"accepted":[{"ballot":[1,null]}]}}}]`,
  `d155fb02 2697 [{"answered":{"owner":3,"source":{"email":["c4081309a5f560825030.eml","di@example.com"]},"arrived":"2027-01-06T15:00:00.000Z","dated":"2027-01-06T15:00:00.000Z","content":{"accepted":[{"ballot":[1,null]}]}}}]`,
]

// Ann emailed a yes on the budget, and a proxy to Cy, on 6 January at 10:00.
pub const one_email: List<Text> = [
  `d5dc850e 0 {"plan":{"title":"Elm vote","sender":"vote@example.com","opened":"2027-01-04T14:00:00.500Z","closes":"2040-03-01T22:00:00.000Z","utc_offset":-300,"motions":[{"id":"budget","text":"Adopt the budget.","quorum":{"at_least":{"numerator":1,"denominator":2}},"approval":{"more_than":{"numerator":1,"denominator":2}}},{"id":"roof","text":"Replace the roof.","quorum":{"at_least":{"numerator":1,"denominator":2}},"approval":{"more_than":{"numerator":1,"denominator":2}}}],"reminders":{"total":0,"per_owner":0,"rounds":[]},"roll":{"homes":[{"name":"1 Elm","weight":2,"owners":[0]},{"name":"2 Elm","weight":3,"owners":[1]}],"owners":[{"id":"ann","name":"Ann Lee","addresses":["ann@example.com"]},{"id":"cy","name":"Cy Park","addresses":["cy@example.com"]}]}},"codes":["744cb9a9fb3d5583744e","31ace4ad1831aae866cd"]}`,
  `41d76aeb 817 [{"answered":{"owner":0,"source":{"email":["6512e1bdfcb477bd6b0f.eml","ann@example.com"]},"arrived":"2027-01-06T15:00:00.000Z","dated":"2027-01-06T15:00:00.000Z","content":{"accepted":[{"ballot":[0,"yes"]},{"proxy":1}]}}}]`,
]

// Ann's address was corrected after a bounce. Once the budget had closed, so was Di's, and Cy moved
// to paper.
pub const readdressed: List<Text> = [
  `cd9210b9 0 {"plan":{"title":"Elm vote","sender":"vote@example.com","opened":"2027-01-04T14:00:00.500Z","closes":"2027-01-06T22:00:00.000Z","utc_offset":-300,"motions":[{"id":"budget","text":"Adopt the budget.","quorum":{"at_least":{"numerator":1,"denominator":4}},"approval":{"more_than":{"numerator":1,"denominator":2}}},{"id":"roof","text":"Replace the roof.","quorum":{"at_least":{"numerator":2,"denominator":3}},"approval":{"more_than":{"numerator":1,"denominator":2}}}],"reminders":{"total":0,"per_owner":0,"rounds":[]},"roll":{"homes":[{"name":"1 Elm","weight":2,"owners":[0]},{"name":"2 Elm","weight":3,"owners":[1]},{"name":"3 Elm","weight":4,"owners":[2]},{"name":"4 Elm","weight":1,"owners":[3]}],"owners":[{"id":"ann","name":"Ann Lee","addresses":["ann@typo.example.com"]},{"id":"cy","name":"Cy Park","addresses":["cy@example.com"]},{"id":"di","name":"Di Ross","addresses":["di@gone.example.com"]},{"id":"ed","name":"Ed Wu","addresses":[]}]}},"codes":["744cb9a9fb3d5583744e","31ace4ad1831aae866cd","f502e82c25bba5a06cf6","a162caffcb6897220f4d"]}`,
  `f2bec17a 1057 [{"attempted":{"id":"ca8df596f707245c854f","letter":{"owner":0,"topic":{"ballot":0}},"address":"ann@typo.example.com","at":"2027-01-04T15:00:00.000Z"}}]`,
  `8411911a 1224 [{"delivery":["ca8df596f707245c854f",{"bounced":"the mail was refused (550 5.1.1 at recipients)"},"2027-01-04T15:00:00.000Z"]}]`,
  `4b5c0b95 1366 [{"attempted":{"id":"de5ce7534b4d1b9201ec","letter":{"owner":1,"topic":{"ballot":0}},"address":"cy@example.com","at":"2027-01-04T15:00:00.000Z"}}]`,
  `cbea406d 1527 [{"delivery":["de5ce7534b4d1b9201ec","accepted","2027-01-04T15:00:00.000Z"]}]`,
  `d46a5e7b 1619 [{"attempted":{"id":"7fd991594487fce5ae70","letter":{"owner":2,"topic":{"ballot":0}},"address":"di@gone.example.com","at":"2027-01-04T15:00:00.000Z"}}]`,
  `4c1b2c28 1785 [{"delivery":["7fd991594487fce5ae70",{"bounced":"the mail was refused (550 5.1.1 at recipients)"},"2027-01-04T15:00:00.000Z"]}]`,
  `5204a184 1927 [{"readdressed":[0,["ann@example.com"],"b96d23daaa53f6b62816"]}]`,
  `f038cc50 2006 [{"attempted":{"id":"bb2b9f78cc50cd6ec22c","letter":{"owner":0,"topic":{"ballot":1}},"address":"ann@example.com","at":"2027-01-05T15:00:00.000Z"}}]`,
  `a4eec147 2168 [{"delivery":["bb2b9f78cc50cd6ec22c","accepted","2027-01-05T15:00:00.000Z"]}]`,
  `10a48b09 2260 [{"answered":{"owner":1,"source":{"email":["fcd7eedd44017324be4e.eml","cy@example.com"]},"arrived":"2027-01-05T16:00:00.000Z","dated":"2027-01-05T16:00:00.000Z","content":{"accepted":[{"ballot":[0,"yes"]}]}}}]`,
  `15b3f144 2484 [{"extension_asked":{"closing":{"at":"2040-03-15T21:00:00.000Z","utc_offset":-240},"reminders":{"total":0,"per_owner":0,"rounds":[]}}}]`,
  `91f7cc03 2634 ["extension_decided"]`,
  `99c4f22b 2670 [{"readdressed":[2,["di@example.com"],"86010fa20d57c4335932"]}]`,
  `729ff6a0 2748 [{"readdressed":[1,[],"e67a40509ebbff2dda3a"]}]`,
  `fdc969f0 2810 [{"attempted":{"id":"ceb4d5b95631e7be8541","letter":{"owner":2,"topic":{"ballot":1}},"address":"di@example.com","at":"2027-01-07T15:00:00.000Z"}}]`,
  `c330c441 2971 [{"delivery":["ceb4d5b95631e7be8541","accepted","2027-01-07T15:00:00.000Z"]}]`,
]

// From before the wording of refusals had a module of its own.

// Only Hal's ballot has gone out, and nobody has answered. The homes' weights are powers of two.
pub const one_ballot_out: List<Text> = [
  `2cf51131 0 {"plan":{"title":"Elm vote","sender":"vote@example.com","opened":"2027-01-04T14:00:00.000Z","closes":"2040-03-01T22:00:00.000Z","utc_offset":0,"motions":[{"id":"budget","text":"Adopt the budget.","quorum":{"at_least":{"numerator":1,"denominator":2}},"approval":{"more_than":{"numerator":1,"denominator":2}}},{"id":"roof","text":"Replace the roof.","quorum":{"at_least":{"numerator":1,"denominator":2}},"approval":{"more_than":{"numerator":1,"denominator":2}}}],"reminders":{"total":0,"per_owner":0,"rounds":[]},"roll":{"homes":[{"name":"1 Elm","weight":1,"owners":[0,1]},{"name":"2 Elm","weight":2,"owners":[2]},{"name":"3 Elm","weight":4,"owners":[3]},{"name":"4 Elm","weight":8,"owners":[4]},{"name":"5 Elm","weight":16,"owners":[5]},{"name":"6 Elm","weight":32,"owners":[6]},{"name":"7 Elm","weight":64,"owners":[7]}],"owners":[{"id":"ann","name":"Ann Lee","addresses":["ann@example.com"]},{"id":"bo","name":"Bo Lee","addresses":["bo@example.com"]},{"id":"cy","name":"Cy Park","addresses":["cy@example.com"]},{"id":"di","name":"Di Ross","addresses":["di@example.com"]},{"id":"ed","name":"Ed Wu","addresses":["ed@example.com"]},{"id":"flo","name":"Flo Day","addresses":["flo@example.com"]},{"id":"gus","name":"Gus Hart","addresses":["gus@example.com"]},{"id":"hal","name":"Hal Moss","addresses":["hal@example.com"]}]}},"codes":["49915e0d7d4b402e3017","3d099d0f13df9d0bb442","3d30f595070e858a9573","225ed6562f6887b1074b","9c1623f0d38e28e9594f","31a036196f9075d6a59f","70f368c31301d0dd0dc1","232554cace01d13701a8"]}`,
  `a3b9de13 1527 [{"attempted":{"id":"c7ce66d0fb14e3c2d4d9","letter":{"owner":7,"topic":{"ballot":0}},"address":"hal@example.com","at":"2027-01-04T15:00:00.000Z"}}]`,
  `b691fdd1 1689 [{"delivery":["c7ce66d0fb14e3c2d4d9","accepted","2027-01-04T15:00:00.000Z"]}]`,
]

// Replies of Ann's and Di's were refused in various ways. Cy's was cancelled once the budget had
// closed, and the roof is still open.
pub const refusals_so_far: List<Text> = [
  `0625f274 0 {"plan":{"title":"Elm vote","sender":"vote@example.com","opened":"2027-01-04T14:00:00.000Z","closes":"2027-01-06T22:00:00.000Z","utc_offset":0,"motions":[{"id":"budget","text":"Adopt the budget.","quorum":{"at_least":{"numerator":1,"denominator":4}},"approval":{"more_than":{"numerator":1,"denominator":2}}},{"id":"roof","text":"Replace the roof.","quorum":{"at_least":{"numerator":2,"denominator":3}},"approval":{"more_than":{"numerator":1,"denominator":2}}}],"reminders":{"total":0,"per_owner":0,"rounds":[]},"roll":{"homes":[{"name":"1 Elm","weight":2,"owners":[0]},{"name":"2 Elm","weight":3,"owners":[1]},{"name":"3 Elm","weight":4,"owners":[2]}],"owners":[{"id":"ann","name":"Ann Lee","addresses":["ann@example.com"]},{"id":"cy","name":"Cy Park","addresses":["cy@example.com"]},{"id":"di","name":"Di Ross","addresses":["di@example.com"]}]}},"codes":["49915e0d7d4b402e3017","3d30f595070e858a9573","225ed6562f6887b1074b"]}`,
  `faf1f38f 938 [{"answered":{"owner":0,"source":{"email":["4a44dc15364204a80fe8.eml","ann@example.com"]},"arrived":"2027-01-05T10:00:00.000Z","dated":"2027-01-05T10:00:00.000Z","content":{"refused":"\"budget: maybe\" isn't just yes, no, abstain or withdraw"}}}]`,
  `7304973b 1198 [{"answered":{"owner":0,"source":{"email":["4fc82b26aecb47d2868c.eml","ann@example.com"]},"arrived":"2027-01-05T11:00:00.000Z","dated":"2027-01-05T11:00:00.000Z","content":{"refused":"it says both \"roof: no\" and \"roof: yes\""}}}]`,
  `59aac9cb 1445 [{"answered":{"owner":0,"source":{"email":["6b51d431df5d7f141cbe.eml","ann@example.com"]},"arrived":"2027-01-05T12:00:00.000Z","dated":"2027-01-05T12:00:00.000Z","content":{"refused":"it says both \"budget: no\" and \"budget: yes\""}}}]`,
  `ed521504 1696 [{"answered":{"owner":1,"source":{"email":["3fdba35f04dc8c462986.eml","cy@example.com"]},"arrived":"2027-01-05T13:00:00.000Z","dated":"2027-01-05T13:00:00.000Z","content":{"accepted":[{"ballot":[0,"yes"]},{"ballot":[1,"yes"]}]}}}]`,
  `95f36830 1941 [{"answered":{"owner":2,"source":{"email":["8527a891e224136950ff.eml","eve@example.com"]},"arrived":"2027-01-05T14:00:00.000Z","dated":"2027-01-05T14:00:00.000Z","content":{"refused":"it came from \"eve@example.com\", which isn't on the roll for this owner"}}}]`,
  `69cd201e 2217 [{"answered":{"owner":2,"source":{"email":["e629fa6598d732768f7c.eml","di@example.com"]},"arrived":"2027-01-05T15:00:00.000Z","dated":"2027-01-05T15:00:00.000Z","content":{"refused":"it has no line such as \"budget: abstain\""}}}]`,
  `c0b3ffe1 2462 [{"answered":{"owner":2,"source":{"email":["b17ef6d19c7a5b1ee83b.eml","di@example.com"]},"arrived":"2027-01-05T16:00:00.000Z","dated":"2027-01-05T16:00:00.000Z","content":{"refused":"\"roof - no\" looks like an answer, but isn't written as one"}}}]`,
  `c5e1dc5c 2725 [{"extension_asked":{"closing":{"at":"2040-03-01T22:00:00.000Z","utc_offset":0},"reminders":{"total":0,"per_owner":0,"rounds":[]}}}]`,
  `52ebdf37 2872 ["extension_decided"]`,
  `e7f2df2d 2908 [{"readdressed":[1,["cy@new.example.com"],"11507a0e2f5e69d5dfa4"]},{"cancelled":[1,"2027-01-07T10:00:00.000Z"]}]`,
]

// The same, but the extension was shorter, and a run has closed the vote.
pub const refusals_at_close: List<Text> = [
  `0625f274 0 {"plan":{"title":"Elm vote","sender":"vote@example.com","opened":"2027-01-04T14:00:00.000Z","closes":"2027-01-06T22:00:00.000Z","utc_offset":0,"motions":[{"id":"budget","text":"Adopt the budget.","quorum":{"at_least":{"numerator":1,"denominator":4}},"approval":{"more_than":{"numerator":1,"denominator":2}}},{"id":"roof","text":"Replace the roof.","quorum":{"at_least":{"numerator":2,"denominator":3}},"approval":{"more_than":{"numerator":1,"denominator":2}}}],"reminders":{"total":0,"per_owner":0,"rounds":[]},"roll":{"homes":[{"name":"1 Elm","weight":2,"owners":[0]},{"name":"2 Elm","weight":3,"owners":[1]},{"name":"3 Elm","weight":4,"owners":[2]}],"owners":[{"id":"ann","name":"Ann Lee","addresses":["ann@example.com"]},{"id":"cy","name":"Cy Park","addresses":["cy@example.com"]},{"id":"di","name":"Di Ross","addresses":["di@example.com"]}]}},"codes":["49915e0d7d4b402e3017","3d30f595070e858a9573","225ed6562f6887b1074b"]}`,
  `faf1f38f 938 [{"answered":{"owner":0,"source":{"email":["4a44dc15364204a80fe8.eml","ann@example.com"]},"arrived":"2027-01-05T10:00:00.000Z","dated":"2027-01-05T10:00:00.000Z","content":{"refused":"\"budget: maybe\" isn't just yes, no, abstain or withdraw"}}}]`,
  `7304973b 1198 [{"answered":{"owner":0,"source":{"email":["4fc82b26aecb47d2868c.eml","ann@example.com"]},"arrived":"2027-01-05T11:00:00.000Z","dated":"2027-01-05T11:00:00.000Z","content":{"refused":"it says both \"roof: no\" and \"roof: yes\""}}}]`,
  `59aac9cb 1445 [{"answered":{"owner":0,"source":{"email":["6b51d431df5d7f141cbe.eml","ann@example.com"]},"arrived":"2027-01-05T12:00:00.000Z","dated":"2027-01-05T12:00:00.000Z","content":{"refused":"it says both \"budget: no\" and \"budget: yes\""}}}]`,
  `ed521504 1696 [{"answered":{"owner":1,"source":{"email":["3fdba35f04dc8c462986.eml","cy@example.com"]},"arrived":"2027-01-05T13:00:00.000Z","dated":"2027-01-05T13:00:00.000Z","content":{"accepted":[{"ballot":[0,"yes"]},{"ballot":[1,"yes"]}]}}}]`,
  `95f36830 1941 [{"answered":{"owner":2,"source":{"email":["8527a891e224136950ff.eml","eve@example.com"]},"arrived":"2027-01-05T14:00:00.000Z","dated":"2027-01-05T14:00:00.000Z","content":{"refused":"it came from \"eve@example.com\", which isn't on the roll for this owner"}}}]`,
  `69cd201e 2217 [{"answered":{"owner":2,"source":{"email":["e629fa6598d732768f7c.eml","di@example.com"]},"arrived":"2027-01-05T15:00:00.000Z","dated":"2027-01-05T15:00:00.000Z","content":{"refused":"it has no line such as \"budget: abstain\""}}}]`,
  `c0b3ffe1 2462 [{"answered":{"owner":2,"source":{"email":["b17ef6d19c7a5b1ee83b.eml","di@example.com"]},"arrived":"2027-01-05T16:00:00.000Z","dated":"2027-01-05T16:00:00.000Z","content":{"refused":"\"roof - no\" looks like an answer, but isn't written as one"}}}]`,
  `71a5a644 2725 [{"extension_asked":{"closing":{"at":"2027-01-08T22:00:00.000Z","utc_offset":0},"reminders":{"total":0,"per_owner":0,"rounds":[]}}}]`,
  `52ebdf37 2872 ["extension_decided"]`,
  `e7f2df2d 2908 [{"readdressed":[1,["cy@new.example.com"],"11507a0e2f5e69d5dfa4"]},{"cancelled":[1,"2027-01-07T10:00:00.000Z"]}]`,
  `5865bdbe 3035 ["closed"]`,
]

// A closed vote on paper, with a dispute, a chain of proxies, an overridden one and a circle.
pub const proxies_and_dispute: List<Text> = [
  `33bcf8d5 0 {"plan":{"title":"Elm vote","sender":"vote@example.com","opened":"2027-01-04T14:00:00.000Z","closes":"2027-01-06T22:00:00.000Z","utc_offset":0,"motions":[{"id":"roof","text":"Replace the roof.","quorum":{"more_than":{"numerator":3,"denominator":4}},"approval":{"at_least":{"numerator":2,"denominator":3}}}],"reminders":{"total":0,"per_owner":0,"rounds":[]},"roll":{"homes":[{"name":"1 Elm","weight":2,"owners":[0,1]},{"name":"2 Elm","weight":3,"owners":[2]},{"name":"3 Elm","weight":4,"owners":[3]},{"name":"4 Elm","weight":1,"owners":[4]},{"name":"5 Elm","weight":4,"owners":[5]},{"name":"6 Elm","weight":1,"owners":[6]},{"name":"7 Elm","weight":1,"owners":[7]}],"owners":[{"id":"ann","name":"Ann Lee","addresses":["ann@example.com"]},{"id":"bo","name":"Bo Lee","addresses":["bo@example.com"]},{"id":"cy","name":"Cy Park","addresses":["cy@example.com"]},{"id":"di","name":"Di Ross","addresses":["di@example.com"]},{"id":"ed","name":"Ed Wu","addresses":["ed@example.com"]},{"id":"flo","name":"Flo Day","addresses":["flo@example.com"]},{"id":"gus","name":"Gus Hart","addresses":["gus@example.com"]},{"id":"hal","name":"Hal Moss","addresses":["hal@example.com"]}]}},"codes":["49915e0d7d4b402e3017","3d099d0f13df9d0bb442","3d30f595070e858a9573","225ed6562f6887b1074b","9c1623f0d38e28e9594f","31a036196f9075d6a59f","70f368c31301d0dd0dc1","232554cace01d13701a8"]}`,
  `9136a679 1370 [{"answered":{"owner":0,"source":"paper","arrived":"2027-01-05T10:00:00.000Z","dated":"2027-01-05T10:00:00.000Z","content":{"accepted":[{"ballot":[0,"yes"]}]}}}]`,
  `1a951af4 1546 [{"answered":{"owner":1,"source":"paper","arrived":"2027-01-05T11:00:00.000Z","dated":"2027-01-05T11:00:00.000Z","content":{"accepted":[{"ballot":[0,"no"]}]}}}]`,
  `9b3b459e 1721 [{"answered":{"owner":2,"source":"paper","arrived":"2027-01-05T12:00:00.000Z","dated":"2027-01-05T12:00:00.000Z","content":{"accepted":[{"proxy":3}]}}}]`,
  `93e4f0a9 1888 [{"answered":{"owner":3,"source":"paper","arrived":"2027-01-05T13:00:00.000Z","dated":"2027-01-05T13:00:00.000Z","content":{"accepted":[{"proxy":4}]}}}]`,
  `e582b4be 2055 [{"answered":{"owner":4,"source":"paper","arrived":"2027-01-05T14:00:00.000Z","dated":"2027-01-05T14:00:00.000Z","content":{"accepted":[{"ballot":[0,"yes"]}]}}}]`,
  `a232c769 2231 [{"answered":{"owner":4,"source":"paper","arrived":"2027-01-05T15:00:00.000Z","dated":"2027-01-05T15:00:00.000Z","content":{"accepted":[{"proxy":5}]}}}]`,
  `847f2812 2398 [{"answered":{"owner":5,"source":"paper","arrived":"2027-01-05T16:00:00.000Z","dated":"2027-01-05T16:00:00.000Z","content":{"accepted":[{"ballot":[0,"no"]}]}}}]`,
  `4d2b325e 2573 [{"answered":{"owner":6,"source":"paper","arrived":"2027-01-05T17:00:00.000Z","dated":"2027-01-05T17:00:00.000Z","content":{"accepted":[{"proxy":7}]}}}]`,
  `5d2ec4ca 2740 [{"answered":{"owner":7,"source":"paper","arrived":"2027-01-05T18:00:00.000Z","dated":"2027-01-05T18:00:00.000Z","content":{"accepted":[{"proxy":6}]}}}]`,
  `1e396b47 2907 ["closed"]`,
]

// Two owners are called Pat Day.
pub const shared_name: List<Text> = [
  `db83f04d 0 {"plan":{"title":"Elm vote","sender":"vote@example.com","opened":"2027-01-04T14:00:00.000Z","closes":"2040-03-01T22:00:00.000Z","utc_offset":0,"motions":[{"id":"roof","text":"Replace the roof.","quorum":{"at_least":{"numerator":1,"denominator":2}},"approval":{"more_than":{"numerator":1,"denominator":2}}}],"reminders":{"total":0,"per_owner":0,"rounds":[]},"roll":{"homes":[{"name":"1 Elm","weight":1,"owners":[0]},{"name":"2 Elm","weight":1,"owners":[1]},{"name":"3 Elm","weight":1,"owners":[2]}],"owners":[{"id":"ann","name":"Ann Lee","addresses":["ann@example.com"]},{"id":"pat","name":"Pat Day","addresses":["pat@example.com"]},{"id":"pat2","name":"Pat Day","addresses":["pat2@example.com"]}]}},"codes":["49915e0d7d4b402e3017","68d753f055b1a15b3949","36b4e33ce2cfc6cf366a"]}`,
]
