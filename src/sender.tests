import ./samples { di, ed, hour, sample_vote }
import ./vote { Round }

test "a batch tries a reminder once, and only if the latest round picked it" {
  var state = sample_vote()
  state.apply(:round(Round { number: 0, owners: [di] }))
  state.apply(:round(Round { number: 1, owners: [ed] }))
  batch = [(di, 0), (di, 1), (ed, 0), (ed, 1), (ed, 1)].map(((owner, round)) => Letter {
    owner,
    topic: :reminder(round),
  })

  expect attempts_for(state, batch, hour(200)).map(attempt => attempt.letter) == [batch[3]]
}
