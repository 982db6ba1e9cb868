// Decides which letters should go out. There's no queue: it's worked out afresh from the vote, so a
// letter that has lost its point is never sent.
import ./count
import ./post { Letter, Post }
import ./reminder_limits
import ./reminders
import ./vote { Dispute, Event, Reception, Round, Vote }

// An automatic responder that doesn't say that it is one would answer our receipts forever.
const max_refusal_letters = 3

const max_overtaken_refusals = 3

// Whether there are queries depends on how people vote. So they're sent by a task of their own,
// and no other letter ever waits for one.
pub type Lane = queries | others

// Returns the events to save before asking which of a lane's letters are due.
pub fn updates(vote: Vote, lane: Lane, now: Moment) -> List<Event> {
  claim every event in result {
    if lane is :queries { event is :disputed(_) } else { event is :round(_) and result.size == 1 }
  }

  claim reminder_limits.may_follow(vote, result)
  claim every round: Round {
    result.has(:round(round))
      == (lane is :others and vote.is_open_at(now) and reminders.next_round(vote, now) == round)
  }

  if not vote.is_open_at(now) { return [] }
  match lane {
    :queries => changed_disputes(vote).map(dispute => Event.disputed(dispute))
    :others => [:round(reminders.next_round(vote, now) else return [])]
  }
}

fn changed_disputes(vote: Vote) -> List<Dispute> {
  counts = vote.counts()
  var disputes = List<Dispute>()
  for home in 0..vote.plan.roll.homes.size {
    motions = vote.only_open(count.disputed_motions(counts, home))
    has_changed = if vote.latest_dispute_by_home.get(home) is some(index) {
      motions != vote.only_open(vote.disputes[index].motions)
    } else {
      not motions.is_empty()
    }

    if has_changed { disputes.push(Dispute { home, motions }) }
  }

  disputes
}

// Returns a lane's letters to try now, the most urgent first.
pub fn due_letters(vote: Vote, lane: Lane, now: Moment) -> List<Letter> {
  claim if lane is :others {
    result == due_before_queries(vote, now)
  } else {
    every letter in result { letter.topic is :query(_) }
  }

  if lane is :others { return due_before_queries(vote, now) }
  if not vote.is_open_at(now) { return [] }

  // Queries come last, in case the relay will take only so many letters.
  due = queries(vote).filter(letter => vote.query_post.is_due(letter, now))
  if due.is_empty() or due_before_queries(vote, now).is_empty() { due } else { [] }
}

pub fn due_before_queries(vote: Vote, now: Moment) -> List<Letter> {
  claim every letter in result { letter.topic is not :query(_) }
  claim every letter in result {
    if letter.topic is :reminder(_) { vote.is_open_at(now) and reminders.wanted(vote).has(letter) }
  }

  // Until the extension is decided, a receipt couldn't say whether voting goes on.
  if vote.is_undecided_at(now) { return [] }

  var letters = receipts(verdicts(vote), vote.post)
  if vote.is_open_at(now) {
    letters.append(List.filled_by(vote.plan.roll.owners.size, owner => vote.post.ballot(owner)))
    letters.append(notices(vote.plan.roll.owners.size, vote.extensions))
    letters.append(reminders.wanted(vote))
  }

  letters.filter(letter => vote.post.is_due(letter, now))
}

// Every owner is told of the latest extension.
fn notices(owners: Size, extensions: Size) -> List<Letter> {
  if extensions == 0 { return [] }
  List.filled_by(owners, owner => Letter { owner, topic: :notice(extensions - 1) })
}

// A receipt can bounce and so move an address. That's why receipts go by this alone, and not by
// what the answers say.
pub data Verdict { owner: Size, reception: Reception }

pub fn verdicts(vote: Vote) -> List<Verdict> {
  vote.answers.map(each => Verdict { owner: each.owner, reception: each.content.reception() })
}

// A receipt shows all that stands for its owner, so only their latest answer needs one. Strangers'
// replies have an allowance of letters of their own, so that they can't silence the owner's.
fn receipts(answers: [Verdict], mail: Post) -> List<Letter> {
  claim every letter in result { letter.topic is :receipt(_) }

  var latest = Map<Size, Size>(), spent = Map<Verdict, Int>()
  for index, answer in answers {
    owner = answer.owner
    if answer.reception is :accepted {
      for reception in Reception.all { spent.swap_remove(Verdict { owner, reception }) }
    } else if spent.get(answer) == max_refusal_letters {
      continue
    } else if mail.may_have_arrived(Letter { owner, topic: :receipt(index) }) {
      spent.increment(answer)
    }

    latest[owner] = index
  }

  latest.map((owner, index) => Letter { owner, topic: :receipt(index) })
}

// Returns the earlier refusals that an answer's receipt has to give, as no letter has yet.
pub fn overtaken_refusals(vote: Vote, latest: Size) -> List<Size> {
  owner = vote.answers[latest].owner
  var untold = List<Size>()
  for index, answer in vote.answers[..latest] {
    if answer.owner != owner { continue }
    if answer.content is :refused(_) { untold.push(index) }

    receipt = vote.post.deliveries.get(Letter { owner, topic: :receipt(index) }) else continue
    if receipt.outcome is not :accepted { continue }

    // Replies are cancelled as the addresses change, so a letter to the old ones couldn't say so.
    is_old = receipt.issue != vote.post.mailboxes[owner].issue
    untold.retain(each => is_old and vote.answers[each].is_cancelled())
  }

  untold.last_items(max_overtaken_refusals)
}

// Returns the closed motions that an answer's receipt has to name: those that it has lines on, and
// those of the answers whose receipts it overtook.
pub fn untold_closed_motions(vote: Vote, latest: Size) -> List<Size> {
  if vote.closed_motions.is_empty() { return [] }
  owner = vote.answers[latest].owner
  var motions = Set.of(vote.passed_over(latest))
  for index, answer in reverse vote.answers[..latest] {
    if answer.owner != owner { continue }
    receipt = vote.post.deliveries.get(Letter { owner, topic: :receipt(index) })
    if receipt?.outcome is some(:accepted) { break }
    motions.extend(vote.passed_over(index))
  }

  motions.keys().sorted()
}

// Every owner of a disputed home is asked, including one who hasn't answered.
fn queries(vote: Vote) -> List<Letter> {
  claim every letter in result { letter.topic is :query(_) }

  var letters = List<Letter>()
  for home, index in vote.latest_dispute_by_home {
    if vote.only_open(vote.disputes[index].motions).is_empty() { continue }
    for owner in vote.plan.roll.homes[home].owners {
      letters.push(Letter { owner, topic: :query(index) })
    }
  }

  letters
}
