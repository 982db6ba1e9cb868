// Works out whose answers can still matter. All that it sees is who has voted, and not how.
import ./count
import ./plan { Plan }
import ./proxies { End }
import ./roll { Home }

// `has_voted` has a list for each motion. Those lists and `holders` have an item for each owner.
// An answer can matter only to the motions in `open`.
pub data Turnout { has_voted: List<List<Bool>>, holders: List<Size?>, open: List<Size> }

// A home that would begin to take part in a motion that's short, if a certain owner voted on it.
pub data Stake { motion: Size, home: Size }

// `help` is the weight that an owner could add, summed over the motions. Weight beyond what a
// motion needs is no help.
pub data Prospect { stakes: List<Stake> = [], help: i128 = 0 }

// Returns a Prospect for each owner.
pub fn prospects(plan: Plan, turnout: Turnout) -> List<Prospect> {
  claim result.size == turnout.holders.size
  claim every owner, prospect in result {
    every stake in prospect.stakes {
      stake.motion < turnout.has_voted.size
        and turnout.open.has(stake.motion)
        and turnout.has_voted[stake.motion].size == turnout.holders.size
        and is_stake(
          plan,
          proxies.follow(turnout.has_voted[stake.motion], turnout.holders),
          owner,
          stake,
        )
    }
  }

  var found = List.filled(turnout.holders.size, Prospect {})
  for motion in turnout.open {
    ends = proxies.follow(turnout.has_voted[motion], turnout.holders)
    add_stakes(edit found, plan, motion, ends)
  }

  found
}

// `ends` are those of the stake's motion.
pub spec fn is_stake(plan: Plan, ends: [End], owner: Size, stake: Stake) -> Bool {
  homes = plan.roll.homes
  motion = plan.motions.get(stake.motion) else return false
  home = homes.get(stake.home) else return false
  not motion.quorum.is_met(count.weight_present(homes, ends), homes.sum(each => each.weight))
    and home.weight > 0
    and not count.is_present(home, ends)
    and any member in home.owners {
      member == owner or (ends.get(member) is some(:silence(holder, _)) and holder == owner)
    }
}

fn add_stakes(edit found: List<Prospect>, plan: Plan, motion: Size, ends: [End]) {
  claim found.size == old found.size
  claim every owner, prospect in found {
    every stake in prospect.stakes {
      (old found)[owner].stakes.has(stake)
        or (stake.motion == motion and is_stake(plan, ends, owner, stake))
    }
  }

  shortfall = short_by(plan, motion, ends)
  if shortfall <= 0 { return }

  var weights = Map<Size, Int>()
  for index, home in plan.roll.homes {
    if home.weight == 0 or takes_part(home, ends) { continue }
    for owner in could_answer_for(home, ends) {
      prove is_stake(plan, ends, owner, Stake { motion, home: index })
      found[owner].stakes.push(Stake { motion, home: index })
      weights.get_or_insert(owner, 0) += home.weight
    }
  }

  for owner, weight in weights { found[owner].help += min(weight, shortfall) }
}

// Returns the weight that a motion lacks for its quorum, which is 0 or less once it has it.
pub fn short_by(plan: Plan, motion: Size, ends: [End]) -> Int {
  taking_part = plan.roll.homes.sum(home => if takes_part(home, ends) { home.weight } else { 0 })
  plan.motions[motion].quorum.needed(plan.roll.total_weight()) - taking_part
}

fn takes_part(home: Home, ends: [End]) -> Bool {
  claim result == count.is_present(home, ends)

  home.owners.any(owner => ends[owner] is :ballot(_, _))
}

// Returns a home's owners, and whoever is sitting on their proxies.
fn could_answer_for(home: Home, ends: [End]) -> Set<Size> {
  claim every owner in result {
    any member in home.owners {
      member == owner or (ends.get(member) is some(:silence(holder, _)) and holder == owner)
    }
  }

  var owners = Set.of(home.owners)
  for owner in home.owners {
    if ends[owner] is :silence(holder, _) { owners.add(holder) }
  }

  owners
}
