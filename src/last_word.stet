// Says which of an owner's answers counts. It has only definitions and proofs, and is never run.
import ./ballot_box { Word, last_on, word_after }
import ./instructions { Instruction, Subject }
import ./vote { Answer, Vote }

// Returns what an answer says for `owner` on a subject. A refused answer says nothing.
pub spec fn said_in(answer: Answer, owner: Size, subject: Subject) -> Instruction? {
  if answer.owner == owner and answer.content is :accepted(said) {
    last_on(subject, said)
  } else {
    none
  }
}

// Goes through the answers in the order that they were taken in.
pub spec fn last_word(answers: [Answer], owner: Size, subject: Subject) -> Word? {
  answer = try answers.last()
  was = last_word(answers[..answers.size - 1], owner, subject)
  if answer.owner == owner and answer.content is :accepted(said) {
    word_after(was, subject, said, answer.dated)
  } else {
    was
  }
}

// No other answer of the owner's on the subject has a later date, or was taken in later with the
// same date.
pub spec fn is_latest(answers: [Answer], at: Size, owner: Size, subject: Subject) -> Bool {
  at < answers.size and every other, answer in answers {
    said_in(answer, owner, subject) is none
      or answer.dated < answers[at].dated
      or (answer.dated == answers[at].dated and other <= at)
  }
}

// An owner's latest accepted answer on a motion, or about their proxy, is the one that stands.
pub proof fn latest_answer_stands(vote: Vote, at: Size, owner: Size, subject: Subject) {
  require owner < vote.plan.roll.owners.size and is_latest(vote.answers, at, owner, subject)
  claim match said_in(vote.answers[at], owner, subject) {
    some(:ballot(motion, choice)) => if motion < vote.plan.motions.size {
      vote.box.ballots[motion][owner] == choice
    }
    some(:proxy(holder)) => vote.box.holders[owner] == holder
    none => true
  }

  latest_is_last_word(vote.answers, at, owner, subject)
}

// Nobody has a ballot or a proxy that they didn't give in an accepted answer of their own.
pub proof fn silence_stands(vote: Vote, owner: Size, subject: Subject) {
  require owner < vote.plan.roll.owners.size
  require every answer in vote.answers { said_in(answer, owner, subject) is none }
  claim match subject {
    :motion(motion) => if motion < vote.plan.motions.size {
      vote.box.ballots[motion][owner] is none
    }
    :proxy => vote.box.holders[owner] is none
  }

  last_word_was_said(vote.answers, owner, subject)
}

proof fn last_word_was_said(answers: [Answer], owner: Size, subject: Subject) {
  claim if last_word(answers, owner, subject) is some(word) {
    any answer in answers {
      answer.dated == word.dated and said_in(answer, owner, subject) == word.instruction
    }
  }

  if answers.size > 0 {
    last_word_was_said(answers[..answers.size - 1], owner, subject)
  }
}

proof fn latest_is_last_word(answers: [Answer], at: Size, owner: Size, subject: Subject) {
  require is_latest(answers, at, owner, subject)
  claim if said_in(answers[at], owner, subject) is some(instruction) {
    last_word(answers, owner, subject) == Word { instruction, dated: answers[at].dated }
  }

  earlier = answers[..answers.size - 1]
  if at < earlier.size {
    latest_is_last_word(earlier, at, owner, subject)
  } else {
    last_word_was_said(earlier, owner, subject)
  }
}
