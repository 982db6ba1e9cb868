import ./post { Attempt, Outcome }
import ./samples { ann, bo, budget, cy, di, ed, flo, hour, roof, sample_vote, say }

fn Vote.send(edit self, letter: Letter, outcome: Outcome, at: Moment) {
  id = "{letter}"
  @apply(:attempted(Attempt { id, letter, address: "", at }))
  @apply(:delivery(id, outcome, at))
}

// Flo has no address, so she gets no ballot.
fn with_ballots_sent(at: Moment = hour(0)) -> Vote {
  var state = sample_vote()
  for owner in 0..5 { state.send(state.post.ballot(owner), :accepted, at) }
  state
}

// Begins the round that's due, sends its reminders, and returns who they went to.
fn Vote.remind(edit self, at: Moment, outcome: Outcome = :accepted) -> List<Size> {
  @apply(:round(next_round(self, at) else return []))
  letters = wanted(self)
  for letter in letters { @send(letter, outcome, at) }
  letters.map(letter => letter.owner)
}

test "each round spends its share on the owners who can help most" {
  var state = with_ballots_sent()
  expect state.remind(hour(99)) == []
  expect state.remind(hour(100)) == [ed, di]
  expect next_round(state, hour(199)) is none
  say(edit state, ed, [:ballot(roof, :no)], hour(1))
  say(edit state, ed, [:ballot(budget, :no)], hour(1))
  expect state.remind(hour(200)) == [di, cy]
}

test "a missed round's share goes to the next, and a home gets one reminder in a round" {
  var state = with_ballots_sent()
  expect state.remind(hour(250)) == [ed, di, cy, ann]
}

test "a reminder that bounced is given back" {
  var state = with_ballots_sent()
  expect state.remind(hour(100), :bounced("no")).size == 2
  expect state.remind(hour(200)).size == 4
}

test "co-owners take turns" {
  var state = with_ballots_sent()
  say(edit state, flo, [:ballot(budget, :yes)], hour(1))
  for owner in [cy, di, ed] { say(edit state, owner, [:proxy(ann)], hour(1)) }
  expect state.remind(hour(100)) == [ann]
  for owner in [cy, di, ed] { say(edit state, owner, [:proxy(none)], hour(1)) }
  for owner in [cy, di] { say(edit state, owner, [:ballot(roof, :yes)], hour(1)) }
  expect state.remind(hour(200)) == [ed, bo]
}

test "an owner is chased when their proxy's holder can't be, or it's in a circle" {
  var state = with_ballots_sent()
  say(edit state, ed, [:proxy(flo)], hour(1))
  say(edit state, di, [:proxy(cy)], hour(1))
  say(edit state, cy, [:proxy(di)], hour(1))
  expect state.remind(hour(100)) == [ed, di]
}

test "a reminder is dropped if the quorums are reached before it's sent" {
  var state = with_ballots_sent()
  state.apply(:round(next_round(state, hour(100)) else panic("it's due")))
  for owner in [flo, cy, ann, di] {
    for motion in [budget, roof] { say(edit state, owner, [:ballot(motion, :no)], hour(1)) }
  }

  expect wanted(state) == []
}

test "nobody is reminded of a ballot that has only just gone out" {
  var state = with_ballots_sent(hour(150))
  expect state.remind(hour(150)) == []
}

fn Vote.extend_with(edit self, total: Size, per_owner: Size, hours: [Int]) {
  var extension = samples.extension_to(400)
  extension.reminders = Reminders { total, per_owner, rounds: hours.map(each => hour(each)) }
  samples.extend(edit self, extension)
}

test "earlier rounds lapse as an extension begins, whether or not they had begun" {
  var state = with_ballots_sent()
  if each(true, false) {
    state.apply(:round(next_round(state, hour(200)) else panic("it's due")))
  }

  state.extend_with(5, 5, [])
  expect wanted(state) == [] and next_round(state, hour(399)) is none
}

test "an extension's rounds share all that's left" {
  var state = with_ballots_sent()
  expect state.remind(hour(100)) == [ed, di]
  state.extend_with(3, 0, [310, 320])
  expect state.remind(hour(309)) == []
  expect state.remind(hour(310)) == [ed, di, cy]
  expect state.remind(hour(320)) == [cy, ann]
}

test "nobody is chased about a closed motion, even if its proxies are ended" {
  var state = with_ballots_sent()
  say(edit state, cy, [:ballot(budget, :yes)], hour(1))
  say(edit state, di, [:proxy(cy)], hour(1))
  state.extend_with(0, 0, [310])
  say(edit state, di, [:proxy(none)], hour(1))
  for owner in [flo, ed, ann] { say(edit state, owner, [:ballot(roof, :no)], hour(1)) }
  expect state.remind(hour(310)) == []
}
