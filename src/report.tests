import ./post { Attempt, Letter, Topic }
import ./samples { ann, hour, sample_vote }

test "an owner is listed once every try has bounced, even if only queries have" {
  var state = sample_vote()
  letter = Letter { owner: ann, topic: each(Topic.receipt(0), Topic.query(0)) }
  for id in ["1", "2", "3", "4"] {
    expect not status(state).contains("Ann Lee")
    state.apply(:attempted(Attempt { id, letter, address: "ann@x.test", at: hour(0) }))
    state.apply(:delivery(id, :bounced("no"), hour(0)))
  }

  expect status(state).contains("Ann Lee (ann): every address has kept bouncing")
}
