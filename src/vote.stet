// The whole state of a vote. It changes only by events, which the journal saves and replays.
import json { Json }
import ./ballot_box { BallotBox }
import ./count { Count }
import ./instructions { Instruction }
import ./plan { Plan }

pub type Source = paper
pub type Content = accepted(List<Instruction>) | refused(reason: Text)

// An answer that's known to come from this owner. `dated` is when they wrote it.
pub data Answer { owner: Size, source: Source, arrived: Moment, dated: Moment, content: Content }

pub type Event = answered(Answer) | closed
pub Event is Json { is_saved = true }

pub data Opening { plan: Plan }
pub Opening is Json { is_saved = true }

pub type Vote {
  pub readonly plan: Plan,
  pub readonly box: BallotBox,
  pub readonly answers: List<Answer> = [],
  pub readonly is_closed: Bool = false,
}

pub fn Vote.new(take opening: Opening) -> Vote {
  box = BallotBox.new(opening.plan.motions.size, opening.plan.roll.owners.size)
  Vote { plan: opening.plan, box }
}

pub fn Vote.is_open_at(self, moment: Moment) -> Bool { not @is_closed and moment < @plan.closes }

pub fn Vote.apply(edit self, take event: Event) {
  // Only an answer that arrives in time changes a ballot or a proxy, and closing is final.
  claim identical(@box, old @box)
    or (old event is :answered(answer) and answer.arrived < @plan.closes and not old @is_closed)
  claim if old @is_closed { @is_closed }
  claim identical(@plan, old @plan)

  match take event {
    :answered(answer) => @add_answer(answer)
    :closed => @is_closed = true
  }
}

fn Vote.add_answer(edit self, take answer: Answer) {
  if not @is_open_at(answer.arrived) {
    answer.content = :refused("it arrived after closing")
  } else if answer.content is :accepted(said) {
    for instruction in said { @box.put(answer.owner, instruction, answer.dated) }
  }

  @answers.push(answer)
}

// Returns a count for each motion.
pub fn Vote.counts(self) -> List<Count> {
  @box.ballots.map(ballots => count.count(@plan.roll.homes, ballots, @box.holders))
}
