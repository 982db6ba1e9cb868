import ./count { Choice }
import ./instructions { Instruction }
import ./post { Attempt, Outcome }
import ./samples { hour }
import ./vote { Answer, Opening }
import ./plan

type Person = Size where it < 6
type Limit = Size where it < 8
type Fate = accepted | unknown | not_sent | deferred | bounced

// In a ballot, the two choices are for the two votes that the test compares.
type Step =
  | ballot(owner: Person, is_roof: Bool, first: Choice, second: Choice)
  | withdraw(owner: Person, is_roof: Bool)
  | proxy(owner: Person, holder: Person?)
  | send(hours_later: u8, fate: Fate)

// Returns the owner of each reminder that may have arrived. Other letters always get through.
fn play(steps: [Step], total: Size, per_owner: Size, uses_first: Bool) -> List<Size> {
  var rules = samples.sample_plan()
  rules.reminders = plan.Reminders {
    total,
    per_owner,
    rounds: [hour(1), hour(3), hour(9), hour(99)],
  }

  var state = Vote.new(Opening { plan: rules, codes: List.filled_by(6, owner => "{owner}") })
  var now = hour(0), reminded = send(edit state, hour(0), :accepted)
  for step in steps {
    (who, said): (Size, Instruction) = match step {
      :ballot(owner, is_roof, first, second) =>
        (owner, :ballot(if is_roof { 1 } else { 0 }, if uses_first { first } else { second }))
      :withdraw(owner, is_roof) => (owner, :ballot(if is_roof { 1 } else { 0 }, none))
      :proxy(owner, holder) => (owner, :proxy(holder.map(each => Size(each))))
      :send(hours_later, fate) => {
        now += 1h * Int(hours_later)
        reminded.append(send(edit state, now, fate))
        continue
      }
    }

    state.apply(:answered(Answer {
      owner: who,
      source: :paper,
      arrived: now,
      dated: now,
      content: :accepted([said]),
    }))
  }

  reminded
}

fn send(edit state: Vote, now: Moment, fate: Fate) -> List<Size> {
  for event in updates(state, state.counts(), now) { state.apply(event) }
  var reminded = List<Size>()
  for letter in due_letters(state, now) {
    var outcome = Outcome.accepted
    if letter.topic is :reminder(_) {
      counts = state.counts()
      expect now < hour(300)
        and (counts[0].tally.taking_part() < 5 or counts[1].tally.taking_part() < 12)
      if fate is :accepted | :unknown { reminded.push(letter.owner) }
      outcome = match fate {
        :accepted => :accepted
        :unknown => :unknown
        :not_sent => :not_sent
        :deferred => :deferred("")
        :bounced => :bounced("")
      }
    }

    id = "{letter} {now}"
    state.apply(:attempted(Attempt { id, letter, address: "", at: now }))
    state.apply(:delivery(id, outcome, now))
  }

  reminded
}

test "over a whole vote, reminders keep their limits and ignore what ballots say" (
  steps: List<Step>,
  total: Limit,
  per_owner: Limit,
) {
  reminded = play(steps, total, per_owner, true)
  expect reminded == play(steps, total, per_owner, false)
  expect reminded.size <= total
  for owner in 0..6 { expect reminded.count(each => each == owner) <= per_owner }
}

test "owners who never answer are reminded until a limit is reached" {
  steps = [1, 2, 6, 90].map(hours => Step.send(u8(hours), :accepted))
  expect play(steps, 3, 9, true).size == 3
  expect play(steps, 99, 1, true).sorted() == [0, 1, 2, 3, 4]
}
