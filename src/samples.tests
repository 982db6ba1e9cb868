// A small association that the other tests share. Its total weight is 20.
import time
import ./instructions
import ./plan { Closing, Extension, Plan, Reminders }
import ./roll { Roll }
import ./vote { Answer, Opening, Vote }

pub const roll_file = """
  home,weight,owner,name,email
  1 Elm,2,ann,Ann Lee,ann@x.test
  1 Elm,2,bo,Bo Lee,bo@x.test
  2 Elm,3,cy,Cy Park,cy@old.test cy@x.test
  3 Elm,4,di,Di Ross,di@x.test
  4 Elm,5,ed,Ed Wu,ed@x.test
  5 Elm,6,flo,Flo Gray,
  """

pub const ann: Size = 0
pub const bo: Size = 1
pub const cy: Size = 2
pub const di: Size = 3
pub const ed: Size = 4
pub const flo: Size = 5

pub const budget: Size = 0
pub const roof: Size = 1

pub fn plan_file(opened: Moment, length: Duration) -> Text {
  """
    \{
      "title": "Spring vote",
      "from": "vote@elm.test",
      "closes": "{opened + length}",
      "motions": [
        \{"id": "budget", "text": "Adopt the budget.", "quorum": "25%"},
        \{"id": "roof", "text": "Replace the roof.", "quorum": "3/5", "approval": "2/3"}
      ],
      "reminders": \{
        "total": 4,
        "per_owner": 2,
        "rounds": ["{opened + length / 3}", "{opened + length * 2 / 3}"]
      }
    }
    """
}

pub fn hour(count: Int) -> Moment {
  (time.parse("2027-03-01T00:00:00Z") else panic("that's a time")) + 1h * count
}

// Opens at hour 0, reminds at hours 100 and 200, and closes at hour 300.
pub fn sample_plan() -> Plan {
  Plan.parse(plan_file(hour(0), 300h), Roll.parse(roll_file), hour(0))
}

// The owners' codes are c0 to c5.
pub fn sample_vote() -> Vote {
  Vote.new(Opening { plan: sample_plan(), codes: List.filled_by(6, owner => "c{owner}") })
}

pub fn extension_to(hours: Int) -> Extension {
  Extension {
    closing: Closing { at: hour(hours), utc_offset: 60 },
    reminders: Reminders { total: 0, per_owner: 0, rounds: [] },
  }
}

// Asks for the extension, and passes the closing time.
pub fn extend(edit state: Vote, extension: Extension) {
  state.apply(:extension_asked(extension))
  state.apply(:extension_decided)
}

// Enters a paper, whose lines have "; " between them.
pub fn enter(edit state: Vote, owner: Size, lines: Str, at: Moment) {
  said = instructions.parse(state, owner, lines.split_text("; ").map(line => copy line))
  answer = Answer { owner, source: :paper, arrived: at, dated: at, content: :accepted(said) }
  state.apply(:answered(answer))
}

pub fn bounce_of(message_id: Str) -> Text {
  """
    From: postmaster@x.test
    Subject: Undeliverable
    Content-Type: multipart/report; report-type=delivery-status; boundary=b

    --b
    Content-Type: message/delivery-status

    Reporting-MTA: dns; x.test

    Action: failed
    Diagnostic-Code: smtp; 550 no such user
    --b
    Content-Type: text/rfc822-headers

    Message-ID: {message_id}
    --b--
    """
}

// A journal from before replies could be cancelled. Cy voted no on the roof on paper, and then
// cy@typo.example.com voted yes on both motions.
pub const old_journal: List<Text> = [
  `5d6b5b37 0 {"plan":{"title":"Elm vote","sender":"vote@example.com","opened":"2027-01-09T10:50:39.719451Z","closes":"2040-03-01T22:00:00.000Z","utc_offset":-300,"motions":[{"id":"budget","text":"Adopt the budget.","quorum":{"at_least":{"numerator":500000,"denominator":1000000}},"approval":{"more_than":{"numerator":1,"denominator":2}}},{"id":"roof","text":"Replace the roof.","quorum":{"at_least":{"numerator":500000,"denominator":1000000}},"approval":{"more_than":{"numerator":1,"denominator":2}}}],"reminders":{"total":0,"per_owner":0,"rounds":[]},"roll":{"homes":[{"name":"1 Elm","weight":2,"owners":[0]},{"name":"2 Elm","weight":3,"owners":[1]}],"owners":[{"id":"ann","name":"Ann Lee","addresses":["ann@example.com"]},{"id":"cy","name":"Cy Park","addresses":["cy@typo.example.com"]}]}},"codes":["d02066154e5f40ed05d0","8b7a9c1ec1e24bdd9e02"]}`,
  `fe8bffdd 847 [{"answered":{"owner":1,"source":"paper","arrived":"2027-01-09T10:50:39.721933Z","dated":"2027-01-09T10:50:39.721933Z","content":{"accepted":[{"ballot":[1,"no"]}]}}}]`,
  `ffc6bfbf 1027 [{"answered":{"owner":1,"source":{"email":["a95462fde0d8f6f617ef.eml","cy@typo.example.com"]},"arrived":"2027-01-09T10:50:40.822794Z","dated":"2027-01-09T10:50:40.822794Z","content":{"accepted":[{"ballot":[0,"yes"]},{"ballot":[1,"yes"]}]}}}]`,
  `1241d77f 1283 [{"attempted":{"id":"a07c161e4a663d44bbc7","letter":{"owner":1,"topic":{"receipt":1}},"address":"cy@typo.example.com","at":"2027-01-09T10:50:40.825498Z"}},{"attempted":{"id":"192ba4be664987cfc901","letter":{"owner":0,"topic":{"ballot":0}},"address":"ann@example.com","at":"2027-01-09T10:50:40.825498Z"}},{"attempted":{"id":"02d51476669687f04bb0","letter":{"owner":1,"topic":{"ballot":0}},"address":"cy@typo.example.com","at":"2027-01-09T10:50:40.825498Z"}}]`,
  `b726196d 1755 [{"delivery":["a07c161e4a663d44bbc7","accepted","2027-01-09T10:50:40.825709Z"]},{"delivery":["192ba4be664987cfc901","accepted","2027-01-09T10:50:40.825709Z"]},{"delivery":["02d51476669687f04bb0","accepted","2027-01-09T10:50:40.825709Z"]}]`,
]

// Journals from before votes could be extended. Cy voted yes on both motions, on paper. The first
// closes in 2040, and the second three seconds after it opened.
pub const journal_under_way: List<Text> = [
  `411713cf 0 {"plan":{"title":"Elm vote","sender":"vote@example.com","opened":"2027-01-09T12:01:54.978430Z","closes":"2040-03-01T22:00:00.000Z","utc_offset":-300,"motions":[{"id":"budget","text":"Adopt the budget.","quorum":{"at_least":{"numerator":250000,"denominator":1000000}},"approval":{"more_than":{"numerator":1,"denominator":2}}},{"id":"roof","text":"Replace the roof.","quorum":{"at_least":{"numerator":2,"denominator":3}},"approval":{"more_than":{"numerator":1,"denominator":2}}}],"reminders":{"total":3,"per_owner":1,"rounds":["2040-02-20T14:00:00.000Z"]},"roll":{"homes":[{"name":"1 Elm","weight":2,"owners":[0,1]},{"name":"2 Elm","weight":3,"owners":[2]},{"name":"3 Elm","weight":4,"owners":[3]}],"owners":[{"id":"ann","name":"Ann Lee","addresses":["ann@example.com"]},{"id":"bo","name":"Bo Lee","addresses":["bo@example.com"]},{"id":"cy","name":"Cy Park","addresses":["cy@example.com"]},{"id":"di","name":"Di Ross","addresses":["di@example.com"]}]}},"codes":["96e548f5ee83f2ba4556","253ab0e0f1c86a483830","0e1b75165a05febc3ccf","35529bba9d208edee89f"]}`,
  `bb1cd556 1065 [{"answered":{"owner":2,"source":"paper","arrived":"2027-01-09T12:01:54.981462Z","dated":"2027-01-09T12:01:54.981462Z","content":{"accepted":[{"ballot":[0,"yes"]},{"ballot":[1,"yes"]}]}}}]`,
]

pub const journal_past_closing: List<Text> = [
  `991059cc 0 {"plan":{"title":"Elm vote","sender":"vote@example.com","opened":"2027-01-09T12:01:54.984075Z","closes":"2027-01-09T12:01:57.000Z","utc_offset":0,"motions":[{"id":"budget","text":"Adopt the budget.","quorum":{"at_least":{"numerator":250000,"denominator":1000000}},"approval":{"more_than":{"numerator":1,"denominator":2}}},{"id":"roof","text":"Replace the roof.","quorum":{"at_least":{"numerator":2,"denominator":3}},"approval":{"more_than":{"numerator":1,"denominator":2}}}],"reminders":{"total":0,"per_owner":0,"rounds":[]},"roll":{"homes":[{"name":"1 Elm","weight":2,"owners":[0,1]},{"name":"2 Elm","weight":3,"owners":[2]},{"name":"3 Elm","weight":4,"owners":[3]}],"owners":[{"id":"ann","name":"Ann Lee","addresses":["ann@example.com"]},{"id":"bo","name":"Bo Lee","addresses":["bo@example.com"]},{"id":"cy","name":"Cy Park","addresses":["cy@example.com"]},{"id":"di","name":"Di Ross","addresses":["di@example.com"]}]}},"codes":["12540da28891b77ecfe7","090713e050130762d940","616042de03188933704f","85603d88654baa378d05"]}`,
  `23e2335d 1036 [{"answered":{"owner":2,"source":"paper","arrived":"2027-01-09T12:01:54.985790Z","dated":"2027-01-09T12:01:54.985790Z","content":{"accepted":[{"ballot":[0,"yes"]},{"ballot":[1,"yes"]}]}}}]`,
]
