// Spends the limited reminders. At each round it picks the owners who can help most, and each is
// then sent one reminder, unless their answer stops mattering first.
import ./count { Count }
import ./plan { Plan, Reminders }
import ./post { Letter, Post }
import ./reminder_limits
import ./stakes { Prospect, Stake, Turnout }
import ./vote { Round, Vote }

// This is all that the module reads of the ballots.
fn turnout(vote: Vote) -> Turnout {
  Turnout {
    has_voted: vote.box.ballots.map(ballots => count.has_voted(ballots)),
    holders: vote.box.holders,
    open: vote.open_motions(),
  }
}

pub fn prospects(vote: Vote) -> List<Prospect> {
  claim every owner, prospect in result {
    every stake in prospect.stakes {
      if vote.counts() returns counts {
        stake.motion < counts.size
          and not vote.closed_motions.has(stake.motion)
          and could_help(vote.plan, counts[stake.motion], owner, stake)
      }
    }
  }

  stakes.prospects(vote.plan, turnout(vote))
}

// By the motion's count as it stands, it has no quorum, and the home has weight and is absent. The
// owner either owns the home, or is at the silent end of a proxy from one who does.
spec fn could_help(plan: Plan, counted: Count, owner: Size, stake: Stake) -> Bool {
  motion = plan.motions.get(stake.motion) else return false
  home = plan.roll.homes.get(stake.home) else return false
  tally = counted.tally
  taking_part = tally.yes + tally.no + tally.abstain + tally.disputed
  not motion.quorum.is_met(taking_part, taking_part + tally.absent)
    and home.weight > 0
    and counted.standings.get(stake.home) is some(:absent)
    and any member in home.owners {
      member == owner or (counted.ends.get(member) is some(:silence(holder, _)) and holder == owner)
    }
}

// Returns how many reminders each owner may have had. One that bounced doesn't count.
pub fn times_reminded(plan: Plan, limits: Reminders, mail: Post) -> List<Size> {
  claim result.size == plan.roll.owners.size
  claim every owner, times in result { times == reminder_limits.received_by(limits, mail, owner) }

  List.filled_by(plan.roll.owners.size, owner => {
    var times: Size = 0
    for round in 0..limits.rounds.size {
      invariant times
        == range_list(0, round).count(each => reminder_limits.has_gone(mail, owner, each))

      if mail.may_have_arrived(Letter { owner, topic: :reminder(round) }) { times += 1 }
    }

    times
  })
}

// Returns the round to begin now, if there is one. Rounds that were missed are skipped.
pub fn next_round(vote: Vote, now: Moment) -> Round? {
  claim if result is some(round) { reminder_limits.is_affordable(vote, round) }

  number = try vote.reminders.rounds.find_last_where(start => start <= now)
  if vote.rounds.last() is some(latest) and latest.number >= number { return none }

  times = times_reminded(vote.plan, vote.reminders, vote.post)
  Round { number, owners: choose(vote.reminders, number, vote.post, times, prospects(vote)) }
}

fn choose(
  limits: Reminders,
  round: Size,
  mail: Post,
  times: [Size],
  found: [Prospect],
) -> List<Size> {
  require times.size == found.size
  claim result.size <= max(limits.total - times.sum(), 0)
  claim every owner in result {
    times[owner] < limits.per_owner and found[owner].stakes.size > 0
  }

  var candidates = List<Size>()
  for owner in 0..times.size {
    if times[owner] < limits.per_owner and has_had_ballot(mail, owner, limits.rounds[round]) {
      candidates.push(owner)
    }
  }

  // Co-owners tie on help, and so take turns.
  candidates.sort_by(owner => (-found[owner].help, times[owner]))

  // Each round has an equal share of what's left, so what one doesn't use goes to the next.
  allowance = max(limits.total - times.sum(), 0).ceil_div(limits.rounds.size - round)
  pick(candidates, found, allowance)
}

fn has_had_ballot(mail: Post, owner: Size, by: Moment) -> Bool {
  ballot = mail.ballot(owner)
  mail.mailboxes[owner].address() is not none
    and mail.may_have_arrived(ballot)
    and mail.deliveries.get(ballot) is some(delivery)
    and delivery.attempt.at < by
}

// Takes the candidates in order, but not one whose homes this round is already chasing.
fn pick(candidates: [Size], found: [Prospect], allowance: Size) -> List<Size> {
  claim result.size <= allowance
  claim every owner in result { candidates.has(owner) and found[owner].stakes.size > 0 }

  var picked = List<Size>(), chased = Set<Stake>()
  for owner in candidates {
    if picked.size >= allowance { break }
    if found[owner].stakes.all(stake => chased.has(stake)) { continue }
    chased.extend(found[owner].stakes)
    picked.push(owner)
  }

  picked
}

// Returns the latest round's reminders that could still help, whether or not they've been sent.
pub fn wanted(vote: Vote) -> List<Letter> {
  claim every letter in result { prospects(vote)[letter.owner].stakes.size > 0 }

  round = vote.rounds.last() else return []
  found = prospects(vote)
  round.owners
    .filter(owner => not found[owner].stakes.is_empty())
    .map(owner => Letter { owner, topic: :reminder(round.number) })
}

// Returns whether a letter is a reminder that the latest round didn't pick.
pub fn is_unplanned(vote: Vote, letter: Letter) -> Bool {
  :reminder(number) = letter.topic else return false
  latest = vote.rounds.last() else return true
  latest.number != number or not latest.owners.has(letter.owner)
}

// Two votes in which the same people have voted get the same reminders, whatever the ballots say.
pub proof fn choices_are_ignored(a: Vote, b: Vote, now: Moment) {
  require identical(a.plan, b.plan) and identical(a.post, b.post) and a.rounds == b.rounds
  require a.reminders == b.reminders and a.open_motions() == b.open_motions()
  require a.box.holders == b.box.holders and a.box.ballots.size == b.box.ballots.size
  require every motion, ballots in a.box.ballots {
    ballots.size == b.box.ballots[motion].size and every owner, ballot in ballots {
      (ballot is none) == (b.box.ballots[motion][owner] is none)
    }
  }

  claim prospects(a) == prospects(b)
  claim next_round(a, now) == next_round(b, now)
  claim wanted(a) == wanted(b)
}
