import ./count { Choice }
import ./post { Attempt }
import ./samples { Fate, ann, bo, budget, hour, roof, say }
import ./plan

type Person = Size where it < 6
type Limit = Size where it < 8

// What happens to each kind of letter that's tried in a step.
data Fates { reminder: Fate = :accepted, query: Fate = :accepted, other: Fate = :accepted }

// In a ballot, the two choices are for the two votes that the test compares. In `co_owners`, Ann
// and Bo agree on the budget in the first vote, and disagree in the second.
type Step =
  | ballot(owner: Person, is_roof: Bool, first: Choice, second: Choice)
  | co_owners
  | withdraw(owner: Person, is_roof: Bool)
  | proxy(owner: Person, holder: Person?)
  | send(hours_later: u8, fates: Fates)

data Tried { attempt: Attempt, fate: Fate }

// Returns every attempt to send a letter.
fn play(steps: [Step], total: Size, per_owner: Size, uses_first: Bool) -> List<Tried> {
  var state = vote_with_limits(total, per_owner)
  take_steps(edit state, steps, hour(0), uses_first)
}

fn vote_with_limits(total: Size, per_owner: Size) -> Vote {
  var rules = samples.sample_plan()
  rules.reminders = plan.Reminders {
    total,
    per_owner,
    rounds: [hour(1), hour(3), hour(9), hour(99)],
  }

  samples.vote_from(rules)
}

fn take_steps(edit state: Vote, steps: [Step], start: Moment, uses_first: Bool) -> List<Tried> {
  var now = start, tried = send(edit state, start, Fates {})
  for step in steps {
    match step {
      :ballot(owner, is_roof, first, second) => {
        choice = if uses_first { first } else { second }
        say(edit state, owner, [:ballot(if is_roof { roof } else { budget }, choice)], now)
      }
      :co_owners => {
        say(edit state, ann, [:ballot(budget, :yes)], now)
        say(edit state, bo, [:ballot(budget, if uses_first { :yes } else { :no })], now)
      }
      :withdraw(owner, is_roof) => {
        say(edit state, owner, [:ballot(if is_roof { roof } else { budget }, none)], now)
      }
      :proxy(owner, holder) => say(edit state, owner, [:proxy(holder.map(each => Size(each)))], now)
      :send(hours_later, fates) => {
        now += 1h * Int(hours_later)
        tried.append(send(edit state, now, fates))
      }
    }
  }

  tried
}

fn send(edit state: Vote, now: Moment, fates: Fates) -> List<Tried> {
  others = send_lane(edit state, :others, now, fates)
  others + send_lane(edit state, :queries, now, fates)
}

fn send_lane(edit state: Vote, lane: Lane, now: Moment, fates: Fates) -> List<Tried> {
  for event in updates(state, lane, now) { state.apply(event) }
  due = due_letters(state, lane, now).map(letter => {
    address = state.post_for(letter).mailboxes[letter.owner].address() else panic("it's due")
    fate = match letter.topic {
      :reminder(_) => fates.reminder
      :query(_) => fates.query
      :ballot(_) | :receipt(_) | :notice(_) => fates.other
    }

    Tried { attempt: Attempt { id: "{letter} {now} {address}", letter, address, at: now }, fate }
  })

  for each in due {
    if each.attempt.letter.topic is :reminder(_) {
      counts = state.counts()
      expect now < hour(if state.extensions == 0 { 300 } else { 600 })
        and (counts[0].tally.taking_part() < 5 or counts[1].tally.taking_part() < 12)
    }

    state.apply(:attempted(each.attempt))
    state.apply(:delivery(each.attempt.id, each.fate.outcome(), now))
  }

  due
}

// Returns the owner of each reminder that may have arrived.
fn reminded(tried: [Tried]) -> List<Size> {
  tried
    .filter(each => each.attempt.letter.topic is :reminder(_) and each.fate is :accepted | :unknown)
    .map(each => each.attempt.letter.owner)
}

fn without_queries(tried: [Tried]) -> List<Tried> {
  tried.filter(each => each.attempt.letter.topic is not :query(_))
}

test "over a whole vote, reminders keep their limits and ignore what ballots say" (
  steps: List<Step>,
  total: Limit,
  per_owner: Limit,
) {
  tried = play(steps, total, per_owner, true)
  expect without_queries(tried) == without_queries(play(steps, total, per_owner, false))
  expect reminded(tried).size <= total
  for owner in 0..6 {
    expect reminded(tried).count(each => each == owner) <= per_owner
  }
}

test "owners who never answer are reminded until a limit is reached" {
  steps = [1, 2, 6, 90].map(hours => Step.send(u8(hours), Fates {}))
  expect reminded(play(steps, 3, 9, true)).size == 3
  expect reminded(play(steps, 99, 1, true)).sorted() == [0, 1, 2, 3, 4]
}

test "co-owners are still reminded after their queries have used up every address" {
  var steps: List<Step> = [:co_owners]
  for hours in [0, 1, 12, 72, 14] { steps.push(:send(u8(hours), Fates { query: :bounced })) }
  tried = play(steps, 99, 9, false)
  expect tried.count(each => each.attempt.letter == Letter { owner: ann, topic: :query(0) }) == 4
  expect reminded(tried) == reminded(play(steps, 99, 9, true))
  expect reminded(tried).count(owner => owner == ann or owner == bo) == 3
}

test "a query waits until the other letters have had their try" {
  tried = play([:co_owners, :send(0, Fates { other: :not_sent }), :send(0, Fates {})], 0, 0, false)
  expect tried.last_items(6).map(each => each.attempt.letter.topic)
    == [:receipt(0), :receipt(1), :receipt(0), :receipt(1), :query(0), :query(0)]
}

// Returns every attempt of a vote that takes `before`, is extended to hour 600 with `more`
// reminders in all and for each owner, and then takes `after`. Also returns its open motions.
fn play_extended(
  before: [Step],
  after: [Step],
  limit: Size,
  more: Size,
  uses_first: Bool,
) -> (List<Tried>, List<Size>) {
  var state = vote_with_limits(limit, limit)
  var tried = take_steps(edit state, before, hour(0), uses_first)
  var extension = samples.extension_to(600)
  extension.reminders = plan.Reminders {
    total: more,
    per_owner: more,
    rounds: [hour(301), hour(309)],
  }

  samples.extend(edit state, extension)
  tried.append(take_steps(edit state, after, hour(300), uses_first))
  (tried, state.open_motions())
}

test "in an extension too, letters keep their limits and ignore what ballots say" (
  before: List<Step>,
  after: List<Step>,
  limit: Limit,
  more: Limit,
) {
  (tried, open) = play_extended(before, after, limit, more, true)
  (other, open_in_other) = play_extended(before, after, limit, more, false)
  expect open == open_in_other and without_queries(tried) == without_queries(other)
  expect reminded(tried).size <= limit + more
}
