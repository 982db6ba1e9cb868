// Works out whose answers can still matter. All that it sees is who has voted, and not how.
import ./plan { Plan }
import ./proxies
import ./roll { Home }

// `has_voted` has a list for each motion. Those lists and `holders` have an item for each owner.
pub data Turnout { has_voted: List<List<Bool>>, holders: List<Size?> }

// A home that would begin to take part in a motion that's short, if a certain owner voted on it.
pub data Stake { motion: Size, home: Size }

// `help` is the weight that an owner could add, summed over the motions. Weight beyond what a
// motion needs is no help.
pub data Prospect { stakes: List<Stake> = [], help: i128 = 0 }

// Returns a Prospect for each owner.
pub fn prospects(plan: Plan, turnout: Turnout) -> List<Prospect> {
  homes = plan.roll.homes
  total = plan.roll.total_weight()
  var found = List.filled(turnout.holders.size, Prospect {})
  for motion, has_voted in turnout.has_voted {
    ends = proxies.follow(has_voted, turnout.holders)
    taking_part = homes.sum(home => if takes_part(home, ends) { home.weight } else { 0 })
    shortfall = plan.motions[motion].quorum.needed(total) - taking_part
    if shortfall <= 0 { continue }

    var weights = Map<Size, Int>()
    for index, home in homes {
      if home.weight == 0 or takes_part(home, ends) { continue }
      for owner in could_answer_for(home, ends) {
        found[owner].stakes.push(Stake { motion, home: index })
        weights.get_or_insert(owner, 0) += home.weight
      }
    }

    for owner, weight in weights { found[owner].help += min(weight, shortfall) }
  }

  found
}

fn takes_part(home: Home, ends: [proxies.End]) -> Bool {
  home.owners.any(owner => ends[owner] is :ballot(_, _))
}

// Returns a home's owners, and whoever is sitting on their proxies.
fn could_answer_for(home: Home, ends: [proxies.End]) -> Set<Size> {
  var owners = Set.of(home.owners)
  for owner in home.owners {
    if ends[owner] is :silence(holder, _) { owners.add(holder) }
  }

  owners
}
