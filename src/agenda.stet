// Decides which letters should go out. There's no queue: it's worked out afresh from the vote, so a
// letter that has lost its point is never sent.
import ./post { Letter }
import ./vote { Vote }

// Returns the letters to try now, the most urgent first.
pub fn due_letters(vote: Vote, now: Moment) -> List<Letter> {
  var letters = List<Letter>()
  if vote.is_open_at(now) {
    for owner in 0..vote.plan.roll.owners.size { letters.push(vote.post.ballot(owner)) }
  }

  letters.filter(letter => vote.post.is_due(letter, now))
}
