// The ballots and proxies that stand, after any changes of mind.
import ./count { Choice }
import ./instructions { Instruction, Subject }

// `ballots` has a list for each motion. Those lists and `holders` have an item for each owner.
pub type BallotBox {
  pub readonly ballots: List<List<Choice?>>,
  pub readonly holders: List<Size?>,
  dates: Map<(Size, Subject), Moment>,
}
  claim every ballots in @ballots { ballots.size == @holders.size }

  // No ballot or proxy is here unless it was put in.
  claim every motion, ballots in @ballots {
    every owner, ballot in ballots { ballot is none or @dates.has((owner, :motion(motion))) }
  }

  claim every owner, holder in @holders { holder is none or @dates.has((owner, :proxy)) }

// An instruction, and when it was written.
pub data Word { instruction: Instruction, dated: Moment }

// Returns the word of an owner's that stands on a subject, which may be a withdrawal.
pub spec fn BallotBox.word(self, owner: Size, subject: Subject) -> Word? {
  dated = try @dates.get((owner, subject))
  instruction: Instruction = match subject {
    :motion(motion) => :ballot(motion, @ballots.get(motion)?.get(owner) else none)
    :proxy => :proxy(@holders.get(owner) else none)
  }

  Word { instruction, dated }
}

// Returns the word that stands once an answer with the instructions `said` has been put in.
pub spec fn word_after(was: Word?, subject: Subject, said: [Instruction], dated: Moment) -> Word? {
  instruction = last_on(subject, said) else return was
  if was is some(word) and word.dated > dated { was } else { Word { instruction, dated } }
}

pub spec fn last_on(subject: Subject, said: [Instruction]) -> Instruction? {
  claim (result is none) == every each in said { each.subject() != subject }
  claim if result is some(found) { found.subject() == subject and said.has(found) }

  last = try said.last()
  if last.subject() == subject { last } else { last_on(subject, said[..said.size - 1]) }
}

pub fn BallotBox.new(motions: Size, owners: Size) -> BallotBox {
  claim result.ballots.size == motions and result.holders.size == owners
  claim every owner: Size {
    every subject: Subject { result.word(owner, subject) is none }
  }

  BallotBox {
    ballots: List.filled(motions, List<Choice?>.filled(owners, none)),
    holders: List<Size?>.filled(owners, none),
    dates: Map(),
  }
}

pub fn BallotBox.put_all(edit self, owner: Size, said: [Instruction], dated: Moment) {
  claim @ballots.size == old @ballots.size and @holders.size == old @holders.size
  claim every other: Size {
    every subject: Subject {
      was = (old self).word(other, subject)
      @word(other, subject)
        == if other == owner { word_after(was, subject, said, dated) } else { was }
    }
  }

  for at, instruction in said {
    invariant every other: Size {
      every subject: Subject {
        was = (old self).word(other, subject)
        @word(other, subject)
          == if other == owner { word_after(was, subject, said[..at], dated) } else { was }
      }
    }

    @put(owner, instruction, dated)
  }
}

pub fn BallotBox.has_later_word(self, owner: Size, subject: Subject, dated: Moment) -> Bool {
  claim result == (@word(owner, subject) is some(word) and word.dated > dated)

  @dates.get((owner, subject)) is some(latest) and latest > dated
}

// Mail can be delayed, so an instruction goes by the date that it was written. Of two with the same
// date, the one that's put in later stands.
pub fn BallotBox.put(edit self, owner: Size, instruction: Instruction, dated: Moment) {
  spec key = (owner, instruction.subject())
  spec is_newest = if (old @dates).get(key) is some(latest) { latest <= dated }

  claim if not is_newest { identical(self, old self) }
  claim if is_newest {
    @dates.get(key) == dated and match instruction {
      :ballot(motion, choice) => @ballots[motion][owner] == choice
      :proxy(holder) => @holders[owner] == holder
    }
  }

  // Nothing else changes. In particular, giving a proxy never withdraws a ballot.
  claim every motion, ballots in old @ballots {
    every other, ballot in ballots {
      if (other, Subject.motion(motion)) != key { @ballots[motion][other] == ballot }
    }
  }

  claim every other, holder in old @holders {
    if (other, Subject.proxy) != key { @holders[other] == holder }
  }

  claim every other: (Size, Subject) {
    if other != key { @dates.get(other) == (old @dates).get(other) }
  }

  claim @ballots.size == old @ballots.size and @holders.size == old @holders.size
  claim every other: Size {
    every subject: Subject {
      @word(other, subject)
        == if (other, subject) == key and is_newest {
          Word { instruction, dated }
        } else {
          (old self).word(other, subject)
        }
    }
  }

  if @has_later_word(owner, instruction.subject(), dated) { return }
  @dates[(owner, instruction.subject())] = dated
  match instruction {
    :ballot(motion, choice) => @ballots[motion][owner] = choice
    :proxy(holder) => @holders[owner] = holder
  }
}
