// Proves that the reminders of a whole vote stay within its limits, which are the plan's and those
// of the extensions that have begun. Nothing here is run.
//
// A new vote is on track, the events that may follow keep it so, and the journal saves no others.
import ./plan { Reminders }
import ./post { Letter, Post }
import ./vote { Event, Round, Vote }

// The relay has this reminder or may have it, and it hasn't bounced.
pub spec fn has_gone(mail: Post, owner: Size, round: Size) -> Bool {
  mail.deliveries.get(Letter { owner, topic: :reminder(round) }) is some(delivery)
    and delivery.outcome is :accepted | :unknown
}

pub spec fn received_by(limits: Reminders, mail: Post, owner: Size) -> Int {
  range_list(0, limits.rounds.size).count(round => has_gone(mail, owner, round))
}

pub spec fn received_by_all(vote: Vote) -> Int {
  range_list(0, vote.plan.roll.owners.size)
    .sum(owner => received_by(vote.reminders, vote.post, owner))
}

pub spec fn is_affordable(vote: Vote, round: Round) -> Bool {
  round.number < vote.reminders.rounds.size
    and round.owners.size <= max(vote.reminders.total - received_by_all(vote), 0)
    and every owner in round.owners {
      owner < vote.plan.roll.owners.size
        and received_by(vote.reminders, vote.post, owner) < vote.reminders.per_owner
    }
}

pub spec fn is_picked(vote: Vote, owner: Size, round: Size) -> Bool {
  vote.rounds.last() is some(latest) and latest.number == round and latest.owners.has(owner)
}

// A reminder is tried only for the latest round, and only if every earlier try of it has failed.
pub spec fn is_allowed(vote: Vote, event: Event) -> Bool {
  match event {
    :round(round) => is_affordable(vote, round)
    :attempted(attempt) => if attempt.letter.topic is :reminder(round) {
      is_picked(vote, attempt.letter.owner, round)
        and not has_gone(vote.post, attempt.letter.owner, round)
    }
    else => true
  }
}

// Each event is allowed, and will still be once those before it have happened.
pub spec fn may_follow(vote: Vote, events: [Event]) -> Bool {
  every at, event in events {
    is_allowed(vote, event) and every earlier in 0..at { not is_in_the_way(events[earlier], event) }
  }
}

spec fn is_in_the_way(earlier: Event, later: Event) -> Bool {
  match later {
    :round(_) => earlier is not :disputed(_)
    :attempted(attempt) => earlier is :round(_) | :extension_decided
      or (earlier is :attempted(other) and other.letter == attempt.letter)
    else => false
  }
}

spec fn is_committed(vote: Vote, owner: Size, round: Size) -> Bool {
  has_gone(vote.post, owner, round) or is_picked(vote, owner, round)
}

spec fn committed_to(vote: Vote, owner: Size) -> Int {
  range_list(0, vote.reminders.rounds.size).count(round => is_committed(vote, owner, round))
}

spec fn committed_to_all(vote: Vote) -> Int {
  range_list(0, vote.plan.roll.owners.size).sum(owner => committed_to(vote, owner))
}

// The limits would hold even if all of the latest round's reminders got through.
pub spec fn is_on_track(vote: Vote) -> Bool {
  committed_to_all(vote) <= vote.reminders.total
    and (every owner in 0..vote.plan.roll.owners.size {
      committed_to(vote, owner) <= vote.reminders.per_owner
    })
    and every owner: Size {
      every round: Size {
        if is_committed(vote, owner, round) {
          owner < vote.plan.roll.owners.size and round < vote.reminders.rounds.size
        }
      }
    }
}

pub proof fn limits_hold(vote: Vote) {
  require is_on_track(vote)
  claim received_by_all(vote) <= vote.reminders.total
  claim every owner in 0..vote.plan.roll.owners.size {
    received_by(vote.reminders, vote.post, owner) <= vote.reminders.per_owner
  }

  // Those sums leave no reminder out.
  claim every owner: Size {
    every round: Size {
      if has_gone(vote.post, owner, round) {
        owner < vote.plan.roll.owners.size and round < vote.reminders.rounds.size
      }
    }
  }

  prove every owner in 0..vote.plan.roll.owners.size {
    received_by(vote.reminders, vote.post, owner) <= committed_to(vote, owner)
  }
}

pub proof fn starts_on_track(vote: Vote) {
  require vote.rounds.size == 0 and vote.post.deliveries.size == 0
  claim is_on_track(vote)

  prove every owner in 0..vote.plan.roll.owners.size { committed_to(vote, owner) == 0 }
}

pub proof fn stays_on_track(before: Vote, after: Vote, event: Event) {
  require is_on_track(before) and is_allowed(before, event) and identical(after.plan, before.plan)
  require if event is :round(round) {
    after.rounds == before.rounds + [round] and after.reminders == before.reminders
  } else {
    after.rounds == before.rounds or (after.rounds.last() is some(last) and last.owners.size == 0)
  }

  require after.reminders.total >= before.reminders.total
    and after.reminders.per_owner >= before.reminders.per_owner
    and after.reminders.rounds.size >= before.reminders.rounds.size
  require every owner: Size {
    every round: Size {
      if has_gone(after.post, owner, round) {
        has_gone(before.post, owner, round)
          or (event is :attempted(attempt)
            and attempt.letter == Letter { owner, topic: :reminder(round) })
      }
    }
  }

  claim is_on_track(after)

  owners = before.plan.roll.owners.size
  if event is :round(round) {
    limits_hold(before)
    prove every owner in 0..owners {
      committed_to(after, owner)
          <= received_by(before.reminders, before.post, owner) + round.owners.count_of(owner)
        and committed_to(after, owner) <= received_by(before.reminders, before.post, owner) + 1
    } by {
      one_round_adds_one(before, after, round, owner, before.reminders.rounds.size)
    }

    picks_add_up(round.owners, owners)
    sum_le(
      range_list(0, owners),
      owner => committed_to(after, owner),
      owner => received_by(before.reminders, before.post, owner) + round.owners.count_of(owner),
    )
    prove range_list(0, owners).sum(
      owner => received_by(before.reminders, before.post, owner) + round.owners.count_of(owner)
    ) == received_by_all(before) + range_list(0, owners).sum(owner => round.owners.count_of(owner))

    // So the round adds no more than the owners that it picked, which the plan can afford.
    prove committed_to_all(after) <= received_by_all(before) + round.owners.size
  } else {
    prove every owner in 0..owners {
      committed_to(after, owner) <= committed_to(before, owner)
    } by {
      new_rounds_add_nothing(before, after, owner, after.reminders.rounds.size)
    }
  }
}

proof fn one_round_adds_one(before: Vote, after: Vote, latest: Round, owner: Size, rounds: Size) {
  require after.rounds.last() == latest
  require every round: Size {
    if has_gone(after.post, owner, round) { has_gone(before.post, owner, round) }
  }

  claim range_list(0, rounds).count(round => is_committed(after, owner, round))
    <= range_list(0, rounds).count(round => has_gone(before.post, owner, round))
      + if latest.number < rounds and latest.owners.has(owner) { 1 } else { 0 }

  if rounds > 0 { one_round_adds_one(before, after, latest, owner, rounds - 1) }
}

proof fn new_rounds_add_nothing(before: Vote, after: Vote, owner: Size, rounds: Size) {
  require every round: Size {
    if is_committed(after, owner, round) {
      is_committed(before, owner, round) and round < before.reminders.rounds.size
    }
  }

  claim range_list(0, rounds).count(round => is_committed(after, owner, round))
    <= range_list(0, min(rounds, before.reminders.rounds.size))
      .count(round => is_committed(before, owner, round))

  if rounds > 0 { new_rounds_add_nothing(before, after, owner, rounds - 1) }
}

proof fn picks_add_up(picked: [Size], owners: Size) {
  claim range_list(0, owners).sum(owner => picked.count_of(owner))
    == picked.count(each => each < owners)

  if owners > 0 { picks_add_up(picked, owners - 1) }
}
