// Decides which letters should go out. There's no queue: it's worked out afresh from the vote, so a
// letter that has lost its point is never sent.
import ./count
import ./post { Letter }
import ./reminder_limits
import ./reminders
import ./vote { Dispute, Event, Round, Vote }

// An automatic responder that doesn't say that it is one would answer our receipts forever.
const max_refusals_in_a_row = 3

// Whether there are queries depends on how people vote. So they're sent by a task of their own,
// and no other letter ever waits for one.
pub type Lane = queries | others

// Returns the events to save before asking which of a lane's letters are due.
pub fn updates(vote: Vote, lane: Lane, now: Moment) -> List<Event> {
  claim every event in result {
    if lane is :queries { event is :disputed(_) } else { event is :round(_) and result.size == 1 }
  }

  claim reminder_limits.may_follow(vote, result)
  claim every round: Round {
    result.has(:round(round))
      == (lane is :others and vote.is_open_at(now) and reminders.next_round(vote, now) == round)
  }

  if not vote.is_open_at(now) { return [] }
  match lane {
    :queries => changed_disputes(vote).map(dispute => Event.disputed(dispute))
    :others => [:round(reminders.next_round(vote, now) else return [])]
  }
}

fn changed_disputes(vote: Vote) -> List<Dispute> {
  counts = vote.counts()
  var disputes = List<Dispute>()
  for home in 0..vote.plan.roll.homes.size {
    motions = count.disputed_motions(counts, home)
    has_changed = if vote.latest_dispute_by_home.get(home) is some(index) {
      motions != vote.disputes[index].motions
    } else {
      not motions.is_empty()
    }

    if has_changed { disputes.push(Dispute { home, motions }) }
  }

  disputes
}

// Returns a lane's letters to try now, the most urgent first.
pub fn due_letters(vote: Vote, lane: Lane, now: Moment) -> List<Letter> {
  claim if lane is :others {
    result == due_before_queries(vote, now)
  } else {
    every letter in result { letter.topic is :query(_) }
  }

  if lane is :others { return due_before_queries(vote, now) }
  if not vote.is_open_at(now) { return [] }

  // Queries come last, in case the relay will take only so many letters.
  due = queries(vote).filter(letter => vote.query_post.is_due(letter, now))
  if due.is_empty() or due_before_queries(vote, now).is_empty() { due } else { [] }
}

pub fn due_before_queries(vote: Vote, now: Moment) -> List<Letter> {
  claim every letter in result { letter.topic is not :query(_) }
  claim every letter in result {
    if letter.topic is :reminder(_) { vote.is_open_at(now) and reminders.wanted(vote).has(letter) }
  }

  var letters = receipts(verdicts(vote))
  if vote.is_open_at(now) {
    letters.append(List.filled_by(vote.plan.roll.owners.size, owner => vote.post.ballot(owner)))
    letters.append(reminders.wanted(vote))
  }

  letters.filter(letter => vote.post.is_due(letter, now))
}

// A receipt can bounce and so move an address. That's why receipts go by this alone, and not by
// what the answers say.
pub data Verdict { owner: Size, is_accepted: Bool }

pub fn verdicts(vote: Vote) -> List<Verdict> {
  vote.answers.map(each => Verdict { owner: each.owner, is_accepted: each.content is :accepted(_) })
}

// A receipt shows all that stands for its owner, so only their latest answer needs one.
fn receipts(answers: [Verdict]) -> List<Letter> {
  claim every letter in result { letter.topic is :receipt(_) }

  var latest = Map<Size, Size>(), refusals = Map<Size, Int>()
  for index, answer in answers {
    if answer.is_accepted { refusals[answer.owner] = 0 } else { refusals.increment(answer.owner) }

    if refusals.get(answer.owner) is some(run) and run <= max_refusals_in_a_row {
      latest[answer.owner] = index
    }
  }

  latest.map((owner, index) => Letter { owner, topic: :receipt(index) })
}

// Every owner of a disputed home is asked, including one who hasn't answered.
fn queries(vote: Vote) -> List<Letter> {
  claim every letter in result { letter.topic is :query(_) }

  var letters = List<Letter>()
  for home, index in vote.latest_dispute_by_home {
    if vote.disputes[index].motions.is_empty() { continue }
    for owner in vote.plan.roll.homes[home].owners {
      letters.push(Letter { owner, topic: :query(index) })
    }
  }

  letters
}
