import ./count { Choice }
import ./instructions { Instruction }
import ./post { Attempt }
import ./samples { Fate, ann, bo, cy, di, ed, enter, extend, extension_to, flo, hour, sample_vote }

fn vote_with(answers: [(Size, Str)]) -> Vote {
  var state = sample_vote()
  for (owner, line) in answers { enter(edit state, owner, line, hour(2), signed: hour(1)) }
  state
}

fn closed(take state: Vote) -> Vote {
  state.apply(:closed)
  state
}

test "the summary points out a quorum that rests on a disputed home" {
  state = closed(vote_with([(ann, "budget yes"), (bo, "budget no"), (cy, "budget yes")]))
  expect summary(state) == """
    Spring vote: closed at 2027-03-13T12:00:00Z, total weight 20

    Motion  Outcome    Taking part  Needed  Yes  No  Abstain  Disputed  Absent
    budget  PASSED               5       5    3   0        0         2      15
    roof    NO QUORUM            0      12    0   0        0         0      20

    budget - Adopt the budget.
      To pass it needed 2 yes, of the 3 cast yes or no.
      Its quorum rests on homes whose owners disagreed.
    roof - Replace the roof.

    """
}

test "a home's trace shows each owner's voice and all that they sent" {
  text = with_traces(closed(vote_with([
    (ann, "roof yes"),
    (ann, "roof no"),
    (ann, "proxy flo"),
    (bo, "proxy cy"),
    (cy, "proxy di"),
    (di, "proxy cy"),
    (di, "roof no"),
  ])))
  when = "[dated 2027-03-01T01:00:00Z, arrived 2027-03-01T02:00:00Z, on paper]"
  expect text.contains("""
    1 Elm (weight 2)
      budget: ABSENT
        Ann Lee (ann): no vote, as proxy ann > flo wasn't used
        Bo Lee (bo): no vote, as proxy bo > cy > di > cy runs in a circle
      roof: NO
        Ann Lee (ann): no, by own ballot, overriding a proxy to flo
        Bo Lee (bo): no, by proxy bo > cy > di
      Ann Lee (ann): no ballot emailed, 0 reminders
        roof: yes {when}
        roof: no {when}
        proxy: flo {when}
      Bo Lee (bo): no ballot emailed, 0 reminders
        proxy: cy {when}
    """)
}

test "a home that never answered has a trace too" {
  expect with_traces(closed(vote_with([(ed, "roof yes")]))).ends_with("""
    5 Elm (weight 6)
      budget: ABSENT
        Flo Gray (flo): no vote
      roof: ABSENT
        Flo Gray (flo): no vote
      Flo Gray (flo): no ballot emailed, 0 reminders

    """)
}

test "a motion that closed first keeps its count and its trace, and has its own time" {
  var state = vote_with([(ed, "budget yes"), (cy, "proxy ed")])
  extend(edit state, extension_to(400))
  enter(edit state, cy, "proxy flo", hour(300))
  enter(edit state, flo, "budget no; roof no", hour(399))
  enter(edit state, ed, "budget withdraw", hour(399))
  text = with_traces(closed(state))
  expect text.starts_with("""
    Spring vote: closed at 2027-03-17T17:00:00+01:00, total weight 20

    Motion  Outcome    Taking part  Needed  Yes  No  Abstain  Disputed  Absent
    budget  PASSED               8       5    8   0        0         0      12
    roof    NO QUORUM            9      12    0   9        0         0      11

    budget - Adopt the budget.
      Voting on it closed at 2027-03-13T12:00:00Z.
      To pass it needed 5 yes, of the 8 cast yes or no.
    roof - Replace the roof.
      Voting on it closed at 2027-03-17T17:00:00+01:00.
    """)
  expect text.contains("""
      budget: YES
        Cy Park (cy): yes, by proxy cy > ed
      roof: NO
        Cy Park (cy): no, by proxy cy > flo
    """)
  expect text.contains("    budget: no (too late); roof: no [dated 2027-03-17T15:00:00Z")
  expect text.contains("    budget: yes [dated 2027-03-01T01:00:00Z")
  expect text.contains("    not counted, because it arrived after closing [")
}

test "if no motion is short, the results are as if no extension had been asked for" {
  plain = vote_with([ed, flo, ann].flat_map(owner => [(owner, "budget no"), (owner, "roof no")]))
  var asked = copy plain
  extend(edit asked, extension_to(400))
  expect with_traces(closed(asked)) == with_traces(closed(plain))
  expect not asked.is_open_at(hour(300))
}

test "the results so far cover the closed motions, and seal each choice on the others" {
  var state = vote_with([(ed, "budget yes"), (ann, "roof no")])
  extend(edit state, extension_to(400))
  enter(edit state, ann, "budget no; roof yes; proxy ed", hour(301))
  enter(edit state, ann, "roof withdraw", hour(302))
  expect with_traces(state).starts_with("""
    Spring vote: results so far, total weight 20
    Still to come: roof, closing at 2027-03-17T17:00:00+01:00.

    Motion  Outcome  Taking part  Needed  Yes  No  Abstain  Disputed  Absent
    budget  PASSED             5       5    5   0        0         0      15

    budget - Adopt the budget.
      Voting on it closed at 2027-03-13T12:00:00Z.
      To pass it needed 3 yes, of the 5 cast yes or no.

    1 Elm (weight 2)
      budget: ABSENT
        Ann Lee (ann): no vote
        Bo Lee (bo): no vote
      Ann Lee (ann): no ballot emailed, 0 reminders
        roof: (sealed) [dated 2027-03-01T01:00:00Z, arrived 2027-03-01T02:00:00Z, on paper]
        budget: no (too late); roof: (sealed); proxy: ed [dated 2027-03-13T13:00:00Z, arrived 2027-03-13T13:00:00Z, on paper]
        roof: withdraw [dated 2027-03-13T14:00:00Z, arrived 2027-03-13T14:00:00Z, on paper]
      Bo Lee (bo): no ballot emailed, 0 reminders
    """)
}

// The rest of this file checks the printed results against a plain model of a whole vote.

type Person = Size where it < 6
type Saying = ballot(is_roof: Bool, choice: Choice?) | proxy(holder: Person?)

// The vote closes at hour 300.
table Arrival | hours: Int {
  early       | 10
  midway      | 150
  last_hour   | 299
  at_closing  | 300
}

table Writing | hours: Int {
  long_ago    | -90_000
  first       | 1
  second      | 2
}

data Reply { owner: Person, saying: Saying, written: Writing, arrival: Arrival }

fn Reply.answer(self, is_refused: Bool = false) -> Answer {
  instruction: Instruction = match @saying {
    :ballot(is_roof, choice) => :ballot(if is_roof { 1 } else { 0 }, choice)
    :proxy(holder) => :proxy(holder.map(each => Size(each)))
  }

  Answer {
    owner: @owner,
    source: :paper,
    arrived: hour(@arrival.hours),
    dated: hour(@written.hours),
    content: if is_refused { :refused("no") } else { :accepted([instruction]) },
  }
}

// `replies` has those that arrived in time, oldest first.
fn model_voice(replies: [Reply], owner: Size, is_roof: Bool) -> Choice? {
  var at = owner
  for _ in 0..6 {
    var ballot: Choice? = none, holder: Person? = none
    for reply in replies.filter(reply => reply.owner == at) {
      match reply.saying {
        :ballot(on_roof, choice) => if on_roof == is_roof { ballot = choice }
        :proxy(named) => holder = named
      }
    }

    if ballot is not none { return ballot }
    at = try holder
  }

  none
}

const model_homes: List<(Int, List<Size>)> = [(2, [0, 1]), (3, [2]), (4, [3]), (5, [4]), (6, [5])]

// Returns each home's standing, in the words of its trace.
fn model_standings(replies: [Reply], is_roof: Bool) -> List<Text> {
  model_homes.map(((_, owners)) => {
    match Set.of(owners.filter_map(owner => model_voice(replies, owner, is_roof))).keys() {
      [] => "ABSENT"
      [choice] => choice.name.upper_ascii()
      else => "DISPUTED"
    }
  })
}

fn model_row(standings: [Text], is_roof: Bool) -> Text {
  var weights = Map<Text, Int>()
  for at, standing in standings { weights.get_or_insert(standing, 0) += model_homes[at].0 }
  totals = ["YES", "NO", "ABSTAIN", "DISPUTED", "ABSENT"].map(name => weights.get(name) else 0)
  (yes, no, taking_part) = (totals[0], totals[1], 20 - totals[4])
  (needed, is_approved) = if is_roof { (12, yes > 0 and yes >= 2 * no) } else { (5, yes > no) }
  outcome = if taking_part < needed {
    "NO QUORUM"
  } else if is_approved {
    "PASSED"
  } else {
    "FAILED"
  }

  "{outcome} {taking_part} {needed} {totals.map(total => "{total}").join(" ")}"
}

test "the printed results are those of each owner's latest answer that arrived in time" (
  replies: List<Reply>,
  refused: List<Reply>,
  after_closing: List<Reply>,
) {
  var state = sample_vote()
  for reply in replies { state.apply(:answered(reply.answer())) }
  for reply in refused { state.apply(:answered(reply.answer(true))) }
  state.apply(:closed)
  for reply in after_closing { state.apply(:answered(reply.answer())) }

  printed = with_traces(state).lines()
  timely =
    replies.filter(reply => reply.arrival.hours < 300).sorted_by(reply => reply.written.hours)
  for (id, is_roof) in [("budget", false), ("roof", true)] {
    standings = model_standings(timely, is_roof)
    expect printed.filter_map(line => line.strip_prefix("  {id}: ")).join(" ")
      == standings.join(" ")
    expect printed.any(
      line => line.words().list().join(" ") == "{id} {model_row(standings, is_roof)}"
    )
  }
}

// The ways in which a reply may give a choice on the roof, well or badly.
table Phrasing | before: Str {
  plain        | "roof: "
  with_budget  | "budget: no\nroof "
  with_proxy   | "proxy: flo\nroof: "
  dashed       | "roof - "
  wordy        | "roof: I say "
  misspelled   | "rof: "
  conflicting  | "roof: withdraw\nroof: "
  after_budget | "budget: yes, roof: "
  after_proxy  | "proxy: flo, or else "
}

// An email, with its choice in each of two votes.
data Twin { owner: Person, phrasing: Phrasing, choices: [Choice; 2], is_cancelled: Bool }

fn take_in(edit state: Vote, twin: Twin, side: Size, at: Moment) {
  text = "{twin.phrasing.before}{twin.choices[side].name}"
  content = vote.Content.accepted(samples.parse(state, twin.owner, text)) catch e {
    vote.Content.refused(e.message)
  }

  source = vote.Source.email("{state.answers.size}.eml", "old@x.test")
  state.apply(:answered(Answer { owner: twin.owner, source, arrived: at, dated: at, content }))
  if twin.is_cancelled { state.apply(:cancelled(twin.owner, at)) }
}

test "the results so far are the same, whichever way anyone voted on an open motion" (
  before: List<Twin>,
  after: List<Twin>,
) {
  printed = [Size(0), 1].map(side => {
    var state = vote_with([(flo, "budget yes")])

    // Only the first three homes answer in time, so the roof is short.
    for twin in before.filter(twin => twin.owner <= di) { take_in(edit state, twin, side, hour(3)) }
    extend(edit state, extension_to(400))
    for twin in after { take_in(edit state, twin, side, hour(301)) }
    text = with_traces(state)
    expect text.count(" [dated ") == state.answers.size
    text
  })

  expect printed[0] == printed[1] and printed[0].contains("\nStill to come: roof, ")
}

table trace_words(fate: Fate) -> Str {
  :accepted              => "sent to"
  :unknown               => "may have been sent to"
  :not_sent or :deferred => "couldn't be sent to"
  :bounced               => "bounced from"
}

// The things that can happen to the letters of Ann and Bo, and to the vote.
type Pair = Size where it < 2

type Mishap =
  | ballot(Pair, Fate)
  | notice(Pair)
  | first_ballot_bounces(Pair)
  | address(Pair, is_paper: Bool)
  | motion_closes

type Mishaps = List<Mishap> where it.size <= 12

// The latest try of one of an owner's ballots.
data Try { owner: Size, issue: Int, id: Text, fate: Fate, rest: Text }

test "a trace tells of every ballot that was tried, whatever has happened since" (
  mishaps: Mishaps,
) {
  var plan = samples.sample_plan()
  plan.motions.push(plan.motions[1])
  plan.motions[2].id = "pool"
  var state = samples.vote_from(plan)
  var tries = List<Try>(), issues = [0, 0], at = hour(1), closed_ids = ""
  for number, mishap in mishaps {
    id = "{number}"
    match mishap {
      :ballot(owner, fate) => {
        // The sixth deferral would be a bounce.
        letter = state.post.ballot(owner)
        if fate is :deferred and (state.post.deliveries.get(letter)?.setbacks else 0) >= 4 {
          continue
        }

        address = copy (state.post.mailboxes[owner].address() else continue)
        state.apply(:attempted(Attempt { id, letter, address, at }))
        state.apply(:delivery(id, fate.outcome(), at + 200h))
        tries.retain(each => (each.owner, each.issue) != (owner, issues[owner]))
        rest = if closed_ids == "" { address } else { "{address} (after {closed_ids} closed)" }
        tries.push(Try { owner, issue: issues[owner], id, fate, rest })
      }
      :notice(owner) => {
        letter = post.Letter { owner, topic: :notice(0) }
        state.apply(:attempted(Attempt { id, letter, address: "other@x.test", at }))
      }
      :first_ballot_bounces(owner) => if edit tries.first_where(each => each.owner == owner)
          is some(first) {
        state.apply(:delivery(first.id, :bounced("no"), at))
        first.fate = :bounced
      }
      :address(owner, is_paper) => {
        addresses: List<Text> = if is_paper { [] } else { ["a{id}@x.test", "b{id}@x.test"] }
        state.apply(:readdressed(owner, addresses, "d{id}"))
        issues[owner] += 1
      }
      :motion_closes => if state.extensions < 2 {
        // The roof closes first, though the budget comes first in the plan.
        motion = if state.extensions == 0 { "roof" } else { "budget" }
        for owner in [di, ed, flo] { enter(edit state, owner, "{motion} yes", at) }
        at = state.closing.at
        extend(edit state, extension_to(400 + 100 * state.extensions))
        closed_ids = if closed_ids == "" { "roof" } else { "budget, roof" }
      }
    }
  }

  for owner in [ann, bo] {
    told = tries
      .filter(each => each.owner == owner)
      .map(each => "ballot {trace_words(each.fate)} {each.rest}")
    reached = if told.is_empty() { "no ballot emailed" } else { told.join(", then ") }
    line = "\n  {name_of(state, owner)}: {reached}, 0 reminders\n"
    expect with_traces(state).contains(line) and with_traces(closed(state)).contains(line)
  }
}
