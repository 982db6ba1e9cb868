// Proves that reminders, notices and which motions stay open never depend on which way anyone
// votes. Nothing here is run.
//
// Take two votes with the same opening, in which the same things happen, except that the ballots
// have other choices, and so other homes are queried. They begin alike, and each event leaves them
// alike. Votes that are alike have the same motions open, begin the same rounds, and send the same
// letters, apart from queries.
import ./agenda
import ./ballot_box { Word, last_on }
import ./instructions { Instruction, Subject }
import ./last_word { last_word }
import ./post { Mailbox }
import ./reminders
import ./vote { Answer, Content, Event, Vote, after_cancelling }

// Turns every choice into the same one.
spec fn blinded(instruction: Instruction) -> Instruction {
  if instruction is :ballot(motion, some(_)) { :ballot(motion, :abstain) } else { instruction }
}

spec fn is_alike_word(a: Word?, b: Word?) -> Bool {
  match (a, b) {
    (some(x), some(y)) => x.dated == y.dated and blinded(x.instruction) == blinded(y.instruction)
    else => a is none and b is none
  }
}

spec fn is_alike_list(a: [Instruction], b: [Instruction]) -> Bool {
  a.size == b.size and every at in 0..a.size { blinded(a[at]) == blinded(b[at]) }
}

spec fn is_alike_answer(a: Answer, b: Answer) -> Bool {
  a.owner == b.owner
    and a.arrived == b.arrived
    and a.dated == b.dated
    and match (a.source, b.source) {
      (:email(_, x), :email(_, y)) => x == y
      else => a.source == b.source
    }
    and match (a.content, b.content) {
      (:accepted(x), :accepted(y)) => is_alike_list(x, y)
      else => a.content.reception() == b.content.reception()
    }
}

spec fn is_alike_answers(a: [Answer], b: [Answer]) -> Bool {
  a.size == b.size and every at in 0..a.size { is_alike_answer(a[at], b[at]) }
}

spec fn is_alike_event(a: Event, b: Event) -> Bool {
  if a is :answered(x) and b is :answered(y) { is_alike_answer(x, y) } else { a == b }
}

// This leaves out the choices, the disputes and all that has happened to queries.
spec fn is_alike(a: Vote, b: Vote) -> Bool {
  identical(a.plan, b.plan)
    and identical(a.post, b.post)
    and a.revision == b.revision
    and a.rounds == b.rounds
    and a.is_closed == b.is_closed
    and a.closing == b.closing
    and a.reminders == b.reminders
    and a.next_extension == b.next_extension
    and a.extensions == b.extensions
    and (every motion: Size { a.closed_motions.has(motion) == b.closed_motions.has(motion) })
    and is_alike_answers(a.answers, b.answers)
}

// These are the events that may happen in just one of the votes.
spec fn is_about_queries(vote: Vote, event: Event) -> Bool {
  match event {
    :disputed(_) => true
    :attempted(attempt) => attempt.letter.topic is :query(_)
    :delivery(attempt, _, _) => vote.post.letter_of(attempt) is none
    else => false
  }
}

pub proof fn begin_alike(vote: Vote) { claim is_alike(vote, vote) }

pub fn choices_leave_votes_alike(edit a: Vote, edit b: Vote, in_a: Event, in_b: Event) {
  claim if is_alike(old a, old b) and is_alike_event(in_a, in_b) { is_alike(a, b) }

  spec is_given = is_alike(a, b) and is_alike_event(in_a, in_b)
  prove if is_given {
    every motion: Size { a.is_quorate(motion) == b.is_quorate(motion) }
  } by {
    turnout_is_alike(a, b)
  }

  if in_a is :answered(x) and in_b is :answered(y) {
    prove if is_given { a.says_only_closed(x) == b.says_only_closed(y) }
  }

  a.apply(in_a)
  b.apply(in_b)
  prove if is_given { identical(a.post, b.post) }
  prove if is_given { (old a).begins_extension() == (old b).begins_extension() }
  prove if is_given {
    every motion: Size { a.closed_motions.has(motion) == b.closed_motions.has(motion) }
  }

  prove if is_given { a.reminders == b.reminders and a.rounds == b.rounds }

  prove if is_given and in_a is :answered(_) { is_alike_answers(a.answers, b.answers) }

  // Both votes have the same addresses, so they cancel the same replies.
  if in_a is :cancelled(owner, _) and a.post.mailboxes.get(owner) is some(mailbox) {
    prove if is_given { is_alike_answers(a.answers, b.answers) } by {
      cancelling_is_alike((old a).answers, (old b).answers, owner, mailbox)
    }
  }
}

pub fn queries_leave_votes_alike(edit a: Vote, b: Vote, event: Event) {
  claim if is_alike(old a, b) and is_about_queries(old a, event) { is_alike(a, b) }
  claim if is_alike(b, old a) and is_about_queries(old a, event) { is_alike(b, a) }

  a.apply(event)
}

pub proof fn alike_votes_remind_alike(a: Vote, b: Vote, now: Moment) {
  require is_alike(a, b)
  claim a.open_motions() == b.open_motions()
  claim reminders.next_round(a, now) == reminders.next_round(b, now)
  claim agenda.due_before_queries(a, now) == agenda.due_before_queries(b, now)

  turnout_is_alike(a, b)
  reminders.choices_are_ignored(a, b, now)
  prove agenda.verdicts(a) == agenda.verdicts(b)
}

proof fn turnout_is_alike(a: Vote, b: Vote) {
  require is_alike(a, b)
  claim a.box.holders == b.box.holders
  claim every motion, ballots in a.box.ballots {
    every owner, ballot in ballots { (ballot is none) == (b.box.ballots[motion][owner] is none) }
  }

  prove every owner, holder in a.box.holders { holder == b.box.holders[owner] } by {
    last_words_are_alike(a.answers, b.answers, owner, :proxy)
  }

  prove every motion, ballots in a.box.ballots {
    every owner, ballot in ballots { (ballot is none) == (b.box.ballots[motion][owner] is none) }
  } by {
    last_words_are_alike(a.answers, b.answers, owner, :motion(motion))
  }
}

proof fn cancelling_is_alike(a: [Answer], b: [Answer], owner: Size, mailbox: Mailbox) {
  require is_alike_answers(a, b)
  claim is_alike_answers(after_cancelling(a, owner, mailbox), after_cancelling(b, owner, mailbox))
}

proof fn last_words_are_alike(a: [Answer], b: [Answer], owner: Size, subject: Subject) {
  require is_alike_answers(a, b)
  claim is_alike_word(last_word(a, owner, subject), last_word(b, owner, subject))

  if a.size > 0 {
    last_words_are_alike(a[..a.size - 1], b[..b.size - 1], owner, subject)
  }
}

proof fn last_is_alike(subject: Subject, a: [Instruction], b: [Instruction]) {
  require is_alike_list(a, b)

  about is_alike_list(a, b), last_on(subject, a)
  claim match (last_on(subject, a), last_on(subject, b)) {
    (some(x), some(y)) => blinded(x) == blinded(y)
    (x, y) => x is none and y is none
  }

  if a.size > 0 { last_is_alike(subject, a[..a.size - 1], b[..b.size - 1]) }
}
