// Journals of votes that opened half a second after 2027-01-04T09:00:00-05:00.

// Ann changed her vote on the roof from yes to no, as Bo has it. Cy and Di withdrew theirs. The
// homes' weights are powers of two, so the status shows which of them are taking part.
pub const changed_votes: List<Text> = [
  `c331415e 0 {"plan":{"title":"Elm vote","sender":"vote@example.com","opened":"2027-01-04T14:00:00.500Z","closes":"2040-03-01T22:00:00.000Z","utc_offset":-300,"motions":[{"id":"budget","text":"Adopt the budget.","quorum":{"at_least":{"numerator":1,"denominator":2}},"approval":{"more_than":{"numerator":1,"denominator":2}}},{"id":"roof","text":"Replace the roof.","quorum":{"at_least":{"numerator":1,"denominator":2}},"approval":{"more_than":{"numerator":1,"denominator":2}}}],"reminders":{"total":0,"per_owner":0,"rounds":[]},"roll":{"homes":[{"name":"1 Elm","weight":1,"owners":[0,1]},{"name":"2 Elm","weight":2,"owners":[2]},{"name":"3 Elm","weight":4,"owners":[3]},{"name":"4 Elm","weight":8,"owners":[4]},{"name":"5 Elm","weight":16,"owners":[5]},{"name":"6 Elm","weight":32,"owners":[6]}],"owners":[{"id":"ann","name":"Ann Lee","addresses":["ann@example.com"]},{"id":"bo","name":"Bo Lee","addresses":["bo@example.com"]},{"id":"cy","name":"Cy Park","addresses":["cy@example.com"]},{"id":"di","name":"Di Ross","addresses":["di@example.com"]},{"id":"ed","name":"Ed Wu","addresses":["ed@example.com"]},{"id":"flo","name":"Flo Day","addresses":["flo@example.com"]},{"id":"gus","name":"Gus Hart","addresses":["gus@example.com"]}]}},"codes":["744cb9a9fb3d5583744e","dc45fe023482b3b890b5","31ace4ad1831aae866cd","f502e82c25bba5a06cf6","a162caffcb6897220f4d","bc2a4d3db12d4be19a33","22b4468ae6dcf46c36c9"]}`,
  `69a809ef 1402 [{"answered":{"owner":0,"source":{"email":["c1bd27840767c1fe69c9.eml","ann@example.com"]},"arrived":"2027-01-05T15:00:00.000Z","dated":"2027-01-05T15:00:00.000Z","content":{"accepted":[{"ballot":[1,"yes"]}]}}}]`,
  `2298b795 1627 [{"answered":{"owner":2,"source":{"email":["0bc6acbf0cfa013d873a.eml","cy@example.com"]},"arrived":"2027-01-05T15:00:00.000Z","dated":"2027-01-05T15:00:00.000Z","content":{"accepted":[{"ballot":[1,"yes"]}]}}}]`,
  `667c244e 1851 [{"answered":{"owner":3,"source":{"email":["d298bb7431064bd8d837.eml","di@example.com"]},"arrived":"2027-01-05T15:00:00.000Z","dated":"2027-01-05T15:00:00.000Z","content":{"accepted":[{"ballot":[1,"yes"]}]}}}]`,
  `b8bd5f66 2075 [{"answered":{"owner":0,"source":{"email":["6512e1bdfcb477bd6b0f.eml","ann@example.com"]},"arrived":"2027-01-06T15:00:00.000Z","dated":"2027-01-06T15:00:00.000Z","content":{"accepted":[{"ballot":[1,"no"]}]}}}]`,
  `2aa24cf1 2299 [{"answered":{"owner":1,"source":"paper","arrived":"2027-01-06T15:00:00.000Z","dated":"2027-01-06T15:00:00.000Z","content":{"accepted":[{"ballot":[1,"no"]}]}}}]`,
  `c7e5d315 2474 [{"answered":{"owner":2,"source":{"email":["d677fdcd560c79ad93f5.eml","cy@example.com"]},"arrived":"2027-01-06T15:00:00.000Z","dated":"2027-01-06T15:00:00.000Z","content":{"accepted":[{"ballot":[1,null]}]}}}]`,
  `d155fb02 2697 [{"answered":{"owner":3,"source":{"email":["c4081309a5f560825030.eml","di@example.com"]},"arrived":"2027-01-06T15:00:00.000Z","dated":"2027-01-06T15:00:00.000Z","content":{"accepted":[{"ballot":[1,null]}]}}}]`,
]

// Ann emailed a yes on the budget, and a proxy to Cy, on 6 January at 10:00.
pub const one_email: List<Text> = [
  `d5dc850e 0 {"plan":{"title":"Elm vote","sender":"vote@example.com","opened":"2027-01-04T14:00:00.500Z","closes":"2040-03-01T22:00:00.000Z","utc_offset":-300,"motions":[{"id":"budget","text":"Adopt the budget.","quorum":{"at_least":{"numerator":1,"denominator":2}},"approval":{"more_than":{"numerator":1,"denominator":2}}},{"id":"roof","text":"Replace the roof.","quorum":{"at_least":{"numerator":1,"denominator":2}},"approval":{"more_than":{"numerator":1,"denominator":2}}}],"reminders":{"total":0,"per_owner":0,"rounds":[]},"roll":{"homes":[{"name":"1 Elm","weight":2,"owners":[0]},{"name":"2 Elm","weight":3,"owners":[1]}],"owners":[{"id":"ann","name":"Ann Lee","addresses":["ann@example.com"]},{"id":"cy","name":"Cy Park","addresses":["cy@example.com"]}]}},"codes":["744cb9a9fb3d5583744e","31ace4ad1831aae866cd"]}`,
  `41d76aeb 817 [{"answered":{"owner":0,"source":{"email":["6512e1bdfcb477bd6b0f.eml","ann@example.com"]},"arrived":"2027-01-06T15:00:00.000Z","dated":"2027-01-06T15:00:00.000Z","content":{"accepted":[{"ballot":[0,"yes"]},{"proxy":1}]}}}]`,
]

// Ann's address was corrected after a bounce. Once the budget had closed, so was Di's, and Cy moved
// to paper.
pub const readdressed: List<Text> = [
  `cd9210b9 0 {"plan":{"title":"Elm vote","sender":"vote@example.com","opened":"2027-01-04T14:00:00.500Z","closes":"2027-01-06T22:00:00.000Z","utc_offset":-300,"motions":[{"id":"budget","text":"Adopt the budget.","quorum":{"at_least":{"numerator":1,"denominator":4}},"approval":{"more_than":{"numerator":1,"denominator":2}}},{"id":"roof","text":"Replace the roof.","quorum":{"at_least":{"numerator":2,"denominator":3}},"approval":{"more_than":{"numerator":1,"denominator":2}}}],"reminders":{"total":0,"per_owner":0,"rounds":[]},"roll":{"homes":[{"name":"1 Elm","weight":2,"owners":[0]},{"name":"2 Elm","weight":3,"owners":[1]},{"name":"3 Elm","weight":4,"owners":[2]},{"name":"4 Elm","weight":1,"owners":[3]}],"owners":[{"id":"ann","name":"Ann Lee","addresses":["ann@typo.example.com"]},{"id":"cy","name":"Cy Park","addresses":["cy@example.com"]},{"id":"di","name":"Di Ross","addresses":["di@gone.example.com"]},{"id":"ed","name":"Ed Wu","addresses":[]}]}},"codes":["744cb9a9fb3d5583744e","31ace4ad1831aae866cd","f502e82c25bba5a06cf6","a162caffcb6897220f4d"]}`,
  `f2bec17a 1057 [{"attempted":{"id":"ca8df596f707245c854f","letter":{"owner":0,"topic":{"ballot":0}},"address":"ann@typo.example.com","at":"2027-01-04T15:00:00.000Z"}}]`,
  `8411911a 1224 [{"delivery":["ca8df596f707245c854f",{"bounced":"the mail was refused (550 5.1.1 at recipients)"},"2027-01-04T15:00:00.000Z"]}]`,
  `4b5c0b95 1366 [{"attempted":{"id":"de5ce7534b4d1b9201ec","letter":{"owner":1,"topic":{"ballot":0}},"address":"cy@example.com","at":"2027-01-04T15:00:00.000Z"}}]`,
  `cbea406d 1527 [{"delivery":["de5ce7534b4d1b9201ec","accepted","2027-01-04T15:00:00.000Z"]}]`,
  `d46a5e7b 1619 [{"attempted":{"id":"7fd991594487fce5ae70","letter":{"owner":2,"topic":{"ballot":0}},"address":"di@gone.example.com","at":"2027-01-04T15:00:00.000Z"}}]`,
  `4c1b2c28 1785 [{"delivery":["7fd991594487fce5ae70",{"bounced":"the mail was refused (550 5.1.1 at recipients)"},"2027-01-04T15:00:00.000Z"]}]`,
  `5204a184 1927 [{"readdressed":[0,["ann@example.com"],"b96d23daaa53f6b62816"]}]`,
  `f038cc50 2006 [{"attempted":{"id":"bb2b9f78cc50cd6ec22c","letter":{"owner":0,"topic":{"ballot":1}},"address":"ann@example.com","at":"2027-01-05T15:00:00.000Z"}}]`,
  `a4eec147 2168 [{"delivery":["bb2b9f78cc50cd6ec22c","accepted","2027-01-05T15:00:00.000Z"]}]`,
  `10a48b09 2260 [{"answered":{"owner":1,"source":{"email":["fcd7eedd44017324be4e.eml","cy@example.com"]},"arrived":"2027-01-05T16:00:00.000Z","dated":"2027-01-05T16:00:00.000Z","content":{"accepted":[{"ballot":[0,"yes"]}]}}}]`,
  `15b3f144 2484 [{"extension_asked":{"closing":{"at":"2040-03-15T21:00:00.000Z","utc_offset":-240},"reminders":{"total":0,"per_owner":0,"rounds":[]}}}]`,
  `91f7cc03 2634 ["extension_decided"]`,
  `99c4f22b 2670 [{"readdressed":[2,["di@example.com"],"86010fa20d57c4335932"]}]`,
  `729ff6a0 2748 [{"readdressed":[1,[],"e67a40509ebbff2dda3a"]}]`,
  `fdc969f0 2810 [{"attempted":{"id":"ceb4d5b95631e7be8541","letter":{"owner":2,"topic":{"ballot":1}},"address":"di@example.com","at":"2027-01-07T15:00:00.000Z"}}]`,
  `c330c441 2971 [{"delivery":["ceb4d5b95631e7be8541","accepted","2027-01-07T15:00:00.000Z"]}]`,
]
