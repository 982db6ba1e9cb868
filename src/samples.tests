// A small association that the other tests share. Its total weight is 20.
import time
import ./instructions { Instruction }
import ./plan { Closing, Extension, Plan, Reminders }
import ./post { Outcome }
import ./reply_text { Line }
import ./roll { Roll }
import ./vote { Answer, Opening, Vote }

pub const roll_file = """
  home,weight,owner,name,email
  1 Elm,2,ann,Ann Lee,ann@x.test
  1 Elm,2,bo,Bo Lee,bo@x.test
  2 Elm,3,cy,Cy Park,cy@old.test cy@x.test
  3 Elm,4,di,Di Ross,di@x.test
  4 Elm,5,ed,Ed Wu,ed@x.test
  5 Elm,6,flo,Flo Gray,
  """

pub const ann: Size = 0
pub const bo: Size = 1
pub const cy: Size = 2
pub const di: Size = 3
pub const ed: Size = 4
pub const flo: Size = 5

pub const budget: Size = 0
pub const roof: Size = 1

pub fn plan_file(opened: Moment, length: Duration) -> Text {
  """
    \{
      "title": "Spring vote",
      "from": "vote@elm.test",
      "closes": "{opened + length}",
      "motions": [
        \{"id": "budget", "text": "Adopt the budget.", "quorum": "25%"},
        \{"id": "roof", "text": "Replace the roof.", "quorum": "3/5", "approval": "2/3"}
      ],
      "reminders": \{
        "total": 4,
        "per_owner": 2,
        "rounds": ["{opened + length / 3}", "{opened + length * 2 / 3}"]
      }
    }
    """
}

pub fn hour(count: Int) -> Moment {
  (time.parse("2027-03-01T00:00:00Z") else panic("that's a time")) + 1h * count
}

// Opens at hour 0, reminds at hours 100 and 200, and closes at hour 300.
pub fn sample_plan() -> Plan {
  Plan.parse(plan_file(hour(0), 300h), Roll.parse(roll_file), hour(0))
}

// The owners' codes are c0, c1 and so on.
pub fn vote_from(plan: Plan) -> Vote {
  Vote.new(Opening { plan, codes: List.filled_by(plan.roll.owners.size, owner => "c{owner}") })
}

pub fn sample_vote() -> Vote { vote_from(sample_plan()) }

pub fn extension_to(hours: Int) -> Extension {
  Extension {
    closing: Closing { at: hour(hours), utc_offset: 60 },
    reminders: Reminders { total: 0, per_owner: 0, rounds: [] },
  }
}

// Asks for the extension, and passes the closing time.
pub fn extend(edit state: Vote, extension: Extension) {
  state.apply(:extension_asked(extension))
  state.apply(:extension_decided)
}

// Enters a paper at that time. It's dated then too, unless it was `signed` earlier.
pub fn say(edit state: Vote, owner: Size, said: [Instruction], at: Moment, signed: Moment? = none) {
  dated = signed else at
  answer = Answer { owner, source: :paper, arrived: at, dated, content: :accepted(said) }
  state.apply(:answered(answer))
}

// Like `say`, for lines that have "; " between them.
pub fn enter(edit state: Vote, owner: Size, lines: Str, at: Moment, signed: Moment? = none) {
  say(edit state, owner, parse(state, owner, lines.replace("; ", "\n")), at, signed)
}

// Reads lines that the owner wrote, none of which is quoted.
pub fn parse(state: Vote, owner: Size, text: Str) -> List<Instruction> {
  instructions.parse(state, owner, text.lines().map(line => Line { text: line }))
}

// What becomes of a letter that's tried.
pub type Fate = accepted | unknown | not_sent | deferred | bounced

pub fn Fate.outcome(self) -> Outcome {
  match self {
    :accepted => :accepted
    :unknown => :unknown
    :not_sent => :not_sent
    :deferred => :deferred("later")
    :bounced => :bounced("no")
  }
}

pub fn bounce_of(message_id: Str) -> Text {
  """
    From: postmaster@x.test
    Subject: Undeliverable
    Content-Type: multipart/report; report-type=delivery-status; boundary=b

    --b
    Content-Type: message/delivery-status

    Reporting-MTA: dns; x.test

    Action: failed
    Diagnostic-Code: smtp; 550 no such user
    --b
    Content-Type: text/rfc822-headers

    Message-ID: {message_id}
    --b--
    """
}
