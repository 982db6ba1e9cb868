import ./count { Choice }
import ./samples { ann, bo, budget, cy, di, ed, flo, roof, sample_plan }

fn turnout_of(budget_voters: [Size], roof_voters: [Size], holders: [(Size, Size)] = []) -> Turnout {
  Turnout {
    has_voted: [
      List.filled_by(6, owner => budget_voters.has(owner)),
      List.filled_by(6, owner => roof_voters.has(owner)),
    ],
    holders: List<Size?>.filled_by(6, owner => holders.first_where(pair => pair.0 == owner)?.1),
    open: [budget, roof],
  }
}

fn help(turnout: Turnout) -> List<Int> {
  prospects(sample_plan(), turnout).map(each => Int(each.help))
}

test "only a motion that's short gives anyone a stake" {
  found = prospects(sample_plan(), turnout_of([flo], [ann]))
  expect found[ed].stakes == [Stake { motion: roof, home: 3 }] and found[bo].stakes == []
  expect help(turnout_of([flo], [flo, ed, ann])) == [0, 0, 0, 0, 0, 0]
}

test "weight beyond the shortfall is no help" {
  expect help(turnout_of([di], [flo, ed, ann])) == [1, 1, 1, 0, 1, 1]
}

test "a silent holder has a stake in each home that waits on them, once" {
  expect help(turnout_of([flo], [], [(ann, di), (bo, cy), (di, cy)])) == [2, 2, 9, 4, 5, 6]
}

type Person = Size where it < 6
data Member { on_budget: Choice?, on_roof: Choice?, holder: Person? }

test "a stake is an answer that would help, and an absent home's owners have one" (
  members: [Member; 6],
) {
  sample = sample_plan()
  homes = sample.roll.homes
  holders = members.map(member => member.holder.map(holder => Size(holder)))
  ballots = [members.map(member => member.on_budget), members.map(member => member.on_roof)]
  has_voted = ballots.map(each => count.has_voted(each))
  found = prospects(sample, Turnout { has_voted, holders, open: [budget, roof] })

  for (motion, needed) in [(budget, 5), (roof, 12)] {
    before = count.count(homes, ballots[motion], holders)
    for owner in 0..6 {
      var with_answer = copy ballots[motion]
      with_answer[owner] = :abstain
      after = count.count(homes, with_answer, holders)
      for index, home in homes {
        would_help = before.tally.taking_part() < needed
          and before.standings[index] is :absent
          and after.standings[index] is not :absent
        has_stake = found[owner].stakes.has(Stake { motion, home: index })
        if has_stake or home.owners.has(owner) { expect has_stake == would_help }
      }
    }
  }
}
