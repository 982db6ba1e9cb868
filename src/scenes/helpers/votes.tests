// The votes that scenes begin with. Each is in the folder v.
import time
import server/scenarios { write_file }
import /src/journals
import /src/main { with_files, with_front_relay }
import /src/samples
import ./commands { OneRound, extend_to, now, run_once, schedule, succeed }

pub const open_command = "open v --plan plan.json --roll roll.csv"

// The sample vote is open in the folder v. It reminds after 10 and 20 hours, and closes after 30.
pub fn with_vote(scene: fn()) {
  with_files(() => {
    expect succeed(open_command) == "Opened Spring vote, for 5 homes.\n"
    scene()
  })
}

table Motion | text: Str {
  budget     | "Adopt the budget."
  roof       | "Replace the roof."
}

// Opens a vote in the folder v, on each of these motions with its quorum.
fn open_elm_vote(roll: Str, quorums: [(Motion, Str)], closes: Moment, round: OneRound?) {
  motions = quorums.map(((motion, quorum)) => {
    "\{\"id\": \"{motion.name}\", \"text\": \"{motion.text}\", \"quorum\": \"{quorum}\"}"
  })

  write_file("roll.csv", roll)
  write_file(
    "plan.json",
    """
      \{
        "title": "Elm vote",
        "from": "vote@elm.test",
        "motions": [{motions.join(", ")}],
        {schedule(closes, round)}
      }
      """,
  )
  _ = succeed(open_command)
}

// The sample's roll, without Ed and Flo.
fn three_homes() -> Text { samples.roll_file.lines()[..5].join("\n") }

// The sample's first three homes, with `front_relay` as their relay. Both motions need every home,
// and there's one round, of a reminder each.
pub fn with_elm_vote(round: Duration, length: Duration, scene: fn(Moment)) {
  with_front_relay(() => {
    opened = now()
    reminders = OneRound { at: opened + round, total: 4 }
    open_elm_vote(three_homes(), [(:budget, "100%"), (:roof, "100%")], opened + length, reminders)
    scene(opened)
  })
}

// Each owner has an address of their own. There's one round, after an hour.
pub fn with_street(owners: Size, per_home: Int, reminders: Int, scene: fn()) {
  with_front_relay(() => {
    rows =
      List<Text>.filled_by(owners, at => "{at / per_home} Elm,1,o{at},Owner {at},o{at}@x.test\n")
    roll = "home,weight,owner,name,email\n{rows.join("")}"
    round = OneRound { at: now() + 1h, total: reminders }
    open_elm_vote(roll, [(:roof, "100%")], now() + 30h, round)
    scene()
  })
}

// The closing times that scenes call A, B and C.
pub data Times { a: Moment, b: Moment, c: Moment }

// The sample's first three homes. The budget needs 3 of their 9, and the roof 6. The ballots are
// out, and an extension from A to B has been asked for. Before each, there's a round of reminders
// if `reminds`.
pub fn with_extension(reminds: Bool, scene: fn(Times)) {
  with_files(() => {
    times = Times { a: now() + 10m, b: now() + 20m, c: now() + 30m }
    (first, second) = if reminds {
      (some(OneRound { at: times.a - 5m, total: 3 }), some(OneRound { at: times.b - 5m, total: 1 }))
    } else {
      (none, none)
    }

    roll = three_homes().replace("cy@old.test ", "")
    open_elm_vote(roll, [(:budget, "25%"), (:roof, "2/3")], times.a, first)
    run_once()
    _ = succeed(extend_to(times.b, second))
    scene(times)
  })
}

pub fn with_journal(lines: [Text], scene: fn()) {
  with_files(() => {
    write_file("v/journal", "{lines.join("\n")}\n")
    scene()
  })
}

// Opens the journal on 9 January 2027, a minute after the latest of them was written.
pub fn with_dated_journal(lines: [Text], scene: fn()) {
  with_journal(lines, () => {
    scenarios.move_clock((time.parse("2027-01-09T12:40:00Z") else panic("that's a time")) - now())
    scene()
  })
}

// The saved vote in which someone at a mistyped address has answered for Cy.
pub fn with_mistyped_address(scene: fn()) { with_journal(journals.mistyped_address, scene) }

// That vote's status, with the rest of the budget's row, and what follows the reminders.
pub fn mistyped_status(budget: Str, rest: Str) -> Text {
  """
    Elm vote: closes at 2040-03-01T17:00:00-05:00

    Motion  Taking part  Needed
    budget       {budget}
    roof         3 of 5       3  has its quorum

    Reminders sent: 0 of 0
    {rest}
    """
}

pub const cy_was_refused = "\nOwners whose last reply wasn't counted:\n  Cy Park (cy): filed/"
