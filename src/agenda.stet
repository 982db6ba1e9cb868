// Decides which letters should go out. There's no queue: it's worked out afresh from the vote, so a
// letter that has lost its point is never sent.
import ./post { Letter }
import ./vote { Vote }

// An automatic responder that doesn't say that it is one would answer our receipts forever.
const max_refusals_in_a_row = 3

// Returns the letters to try now, the most urgent first.
pub fn due_letters(vote: Vote, now: Moment) -> List<Letter> {
  var letters = receipts(vote)
  if vote.is_open_at(now) {
    for owner in 0..vote.plan.roll.owners.size { letters.push(vote.post.ballot(owner)) }
  }

  letters.filter(letter => vote.post.is_due(letter, now))
}

// A receipt shows all that stands for its owner, so only their latest answer needs one.
fn receipts(vote: Vote) -> List<Letter> {
  var latest = Map<Size, Size>(), refusals = Map<Size, Int>()
  for index, answer in vote.answers {
    if answer.content is :accepted(_) {
      refusals[answer.owner] = 0
    } else {
      refusals.increment(answer.owner)
    }

    if refusals.get(answer.owner) is some(run) and run <= max_refusals_in_a_row {
      latest[answer.owner] = index
    }
  }

  latest.map((owner, index) => Letter { owner, topic: :receipt(index) })
}
