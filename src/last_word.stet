// Says which of an owner's answers counts. It has only definitions and proofs, and is never run.
import ./ballot_box { Word, last_on, word_after }
import ./instructions { Instruction, Subject }
import ./vote { Answer, Event, Vote }

// Returns what an answer says for `owner` on a subject. A refused answer says nothing.
pub spec fn said_in(answer: Answer, owner: Size, subject: Subject) -> Instruction? {
  if answer.owner == owner and answer.content is :accepted(said) {
    last_on(subject, said)
  } else {
    none
  }
}

// Goes through the answers in the order that they were taken in.
pub spec fn last_word(answers: [Answer], owner: Size, subject: Subject) -> Word? {
  answer = try answers.last()
  was = last_word(answers[..answers.size - 1], owner, subject)
  if answer.owner == owner and answer.content is :accepted(said) {
    word_after(was, subject, said, answer.dated)
  } else {
    was
  }
}

// No other answer of the owner's on the subject has a later date, or was taken in later with the
// same date.
pub spec fn is_latest(answers: [Answer], at: Size, owner: Size, subject: Subject) -> Bool {
  at < answers.size and every other, answer in answers {
    said_in(answer, owner, subject) is none
      or answer.dated < answers[at].dated
      or (answer.dated == answers[at].dated and other <= at)
  }
}

// Returns the answers that a motion goes by, which for a closed one are those that it closed on.
pub spec fn answers_for(vote: Vote, motion: Size) -> [Answer] {
  if vote.closed_motions.get(motion) is some(snapshot) { snapshot.answers } else { vote.answers }
}

// An owner's latest accepted answer on a motion, or about their proxy, is the one that stands in
// the box that the motion `counted` is counted from.
pub proof fn latest_answer_stands(
  vote: Vote,
  counted: Size,
  at: Size,
  owner: Size,
  subject: Subject,
) {
  require owner < vote.plan.roll.owners.size
  require is_latest(answers_for(vote, counted), at, owner, subject)
  claim match said_in(answers_for(vote, counted)[at], owner, subject) {
    some(:ballot(motion, choice)) => if motion < vote.plan.motions.size {
      vote.box_for(counted).ballots[motion][owner] == choice
    }
    some(:proxy(holder)) => vote.box_for(counted).holders[owner] == holder
    none => true
  }

  latest_is_last_word(answers_for(vote, counted), at, owner, subject)
}

// Nobody has a ballot or a proxy that they didn't give in an accepted answer of their own.
pub proof fn silence_stands(vote: Vote, counted: Size, owner: Size, subject: Subject) {
  require owner < vote.plan.roll.owners.size
  require every answer in answers_for(vote, counted) { said_in(answer, owner, subject) is none }
  claim match subject {
    :motion(motion) => if motion < vote.plan.motions.size {
      vote.box_for(counted).ballots[motion][owner] is none
    }
    :proxy => vote.box_for(counted).holders[owner] is none
  }

  last_word_was_said(answers_for(vote, counted), owner, subject)
}

// Once an answer has been accepted, what it says on an open motion or the proxy either stands, or
// is given as outranked, which `record` tells the secretary.
pub proof fn no_line_is_lost_unseen(vote: Vote, subject: Subject) {
  require if subject is :motion(motion) { vote.open_motions().has(motion) }
  claim if vote.answers.last() is some(answer)
      and said_in(answer, answer.owner, subject) is some(instruction) {
    vote.box.word(answer.owner, subject) == Word { instruction, dated: answer.dated }
      or vote.outranked(answer).has(subject)
  }
}

// Whatever happens, a motion that has closed stays closed, and keeps its count.
pub fn closed_count_is_final(edit vote: Vote, event: Event, motion: Size) {
  claim if (old vote).closed_motions.has(motion) {
    vote.closed_motions.has(motion)
      and if (old vote).counts() returns before and vote.counts() returns after {
        after.get(motion) == before.get(motion)
      }
  }

  vote.apply(event)
}

// An extension keeps open just the motions that would otherwise have failed for want of a quorum.
pub proof fn short_means_no_quorum(vote: Vote, motion: Size) {
  require motion < vote.plan.motions.size and not vote.closed_motions.has(motion)
  claim if vote.counts() returns counts
      and vote.plan.motions[motion].outcome(counts[motion].tally) returns outcome {
    vote.is_quorate(motion) == (outcome is not :no_quorum)
  }
}

proof fn last_word_was_said(answers: [Answer], owner: Size, subject: Subject) {
  claim if last_word(answers, owner, subject) is some(word) {
    any answer in answers {
      answer.dated == word.dated and said_in(answer, owner, subject) == word.instruction
    }
  }

  if answers.size > 0 {
    last_word_was_said(answers[..answers.size - 1], owner, subject)
  }
}

proof fn latest_is_last_word(answers: [Answer], at: Size, owner: Size, subject: Subject) {
  require is_latest(answers, at, owner, subject)
  claim if said_in(answers[at], owner, subject) is some(instruction) {
    last_word(answers, owner, subject) == Word { instruction, dated: answers[at].dated }
  }

  earlier = answers[..answers.size - 1]
  if at < earlier.size {
    latest_is_last_word(earlier, at, owner, subject)
  } else {
    last_word_was_said(earlier, owner, subject)
  }
}
