// Journals of votes that opened half a second after 2027-01-04T09:00:00-05:00.

// Ann changed her vote on the roof from yes to no, as Bo has it. Cy and Di withdrew theirs. The
// homes' weights are powers of two, so the status shows which of them are taking part.
pub const changed_votes: List<Text> = [
  `c331415e 0 {"plan":{"title":"Elm vote","sender":"vote@example.com","opened":"2027-01-04T14:00:00.500Z","closes":"2040-03-01T22:00:00.000Z","utc_offset":-300,"motions":[{"id":"budget","text":"Adopt the budget.","quorum":{"at_least":{"numerator":1,"denominator":2}},"approval":{"more_than":{"numerator":1,"denominator":2}}},{"id":"roof","text":"Replace the roof.","quorum":{"at_least":{"numerator":1,"denominator":2}},"approval":{"more_than":{"numerator":1,"denominator":2}}}],"reminders":{"total":0,"per_owner":0,"rounds":[]},"roll":{"homes":[{"name":"1 Elm","weight":1,"owners":[0,1]},{"name":"2 Elm","weight":2,"owners":[2]},{"name":"3 Elm","weight":4,"owners":[3]},{"name":"4 Elm","weight":8,"owners":[4]},{"name":"5 Elm","weight":16,"owners":[5]},{"name":"6 Elm","weight":32,"owners":[6]}],"owners":[{"id":"ann","name":"Ann Lee","addresses":["ann@example.com"]},{"id":"bo","name":"Bo Lee","addresses":["bo@example.com"]},{"id":"cy","name":"Cy Park","addresses":["cy@example.com"]},{"id":"di","name":"Di Ross","addresses":["di@example.com"]},{"id":"ed","name":"Ed Wu","addresses":["ed@example.com"]},{"id":"flo","name":"Flo Day","addresses":["flo@example.com"]},{"id":"gus","name":"Gus Hart","addresses":["gus@example.com"]}]}},"codes":["744cb9a9fb3d5583744e","dc45fe023482b3b890b5","31ace4ad1831aae866cd","f502e82c25bba5a06cf6","a162caffcb6897220f4d","bc2a4d3db12d4be19a33","22b4468ae6dcf46c36c9"]}`,
  `69a809ef 1402 [{"answered":{"owner":0,"source":{"email":["c1bd27840767c1fe69c9.eml","ann@example.com"]},"arrived":"2027-01-05T15:00:00.000Z","dated":"2027-01-05T15:00:00.000Z","content":{"accepted":[{"ballot":[1,"yes"]}]}}}]`,
  `2298b795 1627 [{"answered":{"owner":2,"source":{"email":["0bc6acbf0cfa013d873a.eml","cy@example.com"]},"arrived":"2027-01-05T15:00:00.000Z","dated":"2027-01-05T15:00:00.000Z","content":{"accepted":[{"ballot":[1,"yes"]}]}}}]`,
  `667c244e 1851 [{"answered":{"owner":3,"source":{"email":["d298bb7431064bd8d837.eml","di@example.com"]},"arrived":"2027-01-05T15:00:00.000Z","dated":"2027-01-05T15:00:00.000Z","content":{"accepted":[{"ballot":[1,"yes"]}]}}}]`,
  `b8bd5f66 2075 [{"answered":{"owner":0,"source":{"email":["6512e1bdfcb477bd6b0f.eml","ann@example.com"]},"arrived":"2027-01-06T15:00:00.000Z","dated":"2027-01-06T15:00:00.000Z","content":{"accepted":[{"ballot":[1,"no"]}]}}}]`,
  `2aa24cf1 2299 [{"answered":{"owner":1,"source":"paper","arrived":"2027-01-06T15:00:00.000Z","dated":"2027-01-06T15:00:00.000Z","content":{"accepted":[{"ballot":[1,"no"]}]}}}]`,
  `c7e5d315 2474 [{"answered":{"owner":2,"source":{"email":["d677fdcd560c79ad93f5.eml","cy@example.com"]},"arrived":"2027-01-06T15:00:00.000Z","dated":"2027-01-06T15:00:00.000Z","content":{"accepted":[{"ballot":[1,null]}]}}}]`,
  `d155fb02 2697 [{"answered":{"owner":3,"source":{"email":["c4081309a5f560825030.eml","di@example.com"]},"arrived":"2027-01-06T15:00:00.000Z","dated":"2027-01-06T15:00:00.000Z","content":{"accepted":[{"ballot":[1,null]}]}}}]`,
]

// Ann emailed a yes on the budget, and a proxy to Cy, on 6 January at 10:00.
pub const one_email: List<Text> = [
  `d5dc850e 0 {"plan":{"title":"Elm vote","sender":"vote@example.com","opened":"2027-01-04T14:00:00.500Z","closes":"2040-03-01T22:00:00.000Z","utc_offset":-300,"motions":[{"id":"budget","text":"Adopt the budget.","quorum":{"at_least":{"numerator":1,"denominator":2}},"approval":{"more_than":{"numerator":1,"denominator":2}}},{"id":"roof","text":"Replace the roof.","quorum":{"at_least":{"numerator":1,"denominator":2}},"approval":{"more_than":{"numerator":1,"denominator":2}}}],"reminders":{"total":0,"per_owner":0,"rounds":[]},"roll":{"homes":[{"name":"1 Elm","weight":2,"owners":[0]},{"name":"2 Elm","weight":3,"owners":[1]}],"owners":[{"id":"ann","name":"Ann Lee","addresses":["ann@example.com"]},{"id":"cy","name":"Cy Park","addresses":["cy@example.com"]}]}},"codes":["744cb9a9fb3d5583744e","31ace4ad1831aae866cd"]}`,
  `41d76aeb 817 [{"answered":{"owner":0,"source":{"email":["6512e1bdfcb477bd6b0f.eml","ann@example.com"]},"arrived":"2027-01-06T15:00:00.000Z","dated":"2027-01-06T15:00:00.000Z","content":{"accepted":[{"ballot":[0,"yes"]},{"proxy":1}]}}}]`,
]
