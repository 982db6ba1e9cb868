// The ballots and proxies that stand, after any changes of mind.
import ./count { Choice }
import ./instructions { Instruction, Subject }

// `ballots` has a list for each motion. Those lists and `holders` have an item for each owner.
pub type BallotBox {
  pub readonly ballots: List<List<Choice?>>,
  pub readonly holders: List<Size?>,
  dates: Map<(Size, Subject), Moment>,
}

pub fn BallotBox.new(motions: Size, owners: Size) -> BallotBox {
  BallotBox {
    ballots: List.filled(motions, List<Choice?>.filled(owners, none)),
    holders: List<Size?>.filled(owners, none),
    dates: Map(),
  }
}

// Mail can be delayed, so an instruction goes by the date that it was written. Of two with the same
// date, the one that's put in later stands.
pub fn BallotBox.put(edit self, owner: Size, instruction: Instruction, dated: Moment) {
  spec key = (owner, instruction.subject())
  spec is_newest = if (old @dates).get(key) is some(latest) { latest <= dated }

  claim if not is_newest { identical(self, old self) }
  claim if is_newest {
    @dates.get(key) == dated and match instruction {
      :ballot(motion, choice) => @ballots[motion][owner] == choice
      :proxy(holder) => @holders[owner] == holder
    }
  }

  // Nothing else changes. In particular, giving a proxy never withdraws a ballot.
  claim every motion, ballots in old @ballots {
    every other, ballot in ballots {
      if (other, Subject.motion(motion)) != key { @ballots[motion][other] == ballot }
    }
  }

  claim every other, holder in old @holders {
    if (other, Subject.proxy) != key { @holders[other] == holder }
  }

  claim every other: (Size, Subject) {
    if other != key { @dates.get(other) == (old @dates).get(other) }
  }

  if @dates.get((owner, instruction.subject())) is some(latest) and latest > dated { return }
  @dates[(owner, instruction.subject())] = dated
  match instruction {
    :ballot(motion, choice) => @ballots[motion][owner] = choice
    :proxy(holder) => @holders[owner] = holder
  }
}
