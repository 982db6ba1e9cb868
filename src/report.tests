import ./post { Attempt, Letter, Topic }
import ./samples { ann, bo, cy, di, ed, enter, hour, sample_vote }

test "an owner is listed once every try has bounced, even if only queries have" {
  var state = sample_vote()
  letter = Letter { owner: ann, topic: each(Topic.receipt(0), Topic.query(0)) }
  for id in ["1", "2", "3", "4"] {
    expect not status(state).contains("Ann Lee")
    state.apply(:attempted(Attempt { id, letter, address: "ann@x.test", at: hour(0) }))
    state.apply(:delivery(id, :bounced("no"), hour(0)))
  }

  expect status(state).contains("Ann Lee (ann): every address has kept bouncing")
}

test "in an extension, the lists cover only open motions, and no choice is shown" {
  var state = sample_vote()
  (one, other) = each(("yes", "no"), ("no", "abstain"))
  enter(edit state, ann, "budget {one}; roof {one}", hour(1))
  enter(edit state, bo, "budget {other}; roof {other}", hour(1))
  enter(edit state, ed, "budget {one}", hour(1))
  enter(edit state, cy, "proxy di; roof {other}", hour(1))
  enter(edit state, di, "proxy cy", hour(1))
  expect status(state).contains("1 Elm, on budget, roof") and status(state).contains("circle")

  samples.extend(edit state, samples.extension_to(400))
  enter(edit state, ed, "roof {one}", hour(301))
  expect status(state) == """
    Spring vote: closes at 2027-03-17T17:00:00+01:00

    Motion  Taking part  Needed
    budget      7 of 20       5  closed at 2027-03-13T12:00:00Z
    roof       14 of 20      12  has its quorum

    Reminders sent: 0 of 4

    Homes whose owners disagree:
      1 Elm, on roof

    Owners that email isn't reaching:
      Flo Gray (flo): has no address, and needs paper

    """
}
