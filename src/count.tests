fn home(weight: Size, owners: [Size]) -> Home { Home { name: "", weight, owners: copy owners } }

test "co-owners who agree count once, and so does one who answers alone" {
  homes: List<Home> = [home(5, [0, 1]), home(3, [2, 3])]
  expect count(homes, [:yes, :yes, none, :no], [none, none, none, none]).tally
    == Tally { yes: 5, no: 3 }
}

test "co-owners who disagree take part, on neither side" {
  tally = count([home(5, [0, 1])], [:yes, each(Choice.no, Choice.abstain)], [none, none]).tally
  expect tally == Tally { disputed: 5 } and tally.taking_part() == 5
}

test "a proxy's holder may disagree with a co-owner" {
  expect count([home(5, [0, 1]), home(1, [2])], [:yes, none, :no], [none, 2, none]).standings
    == [:disputed, :voted(:no)]
}

test "an owner's ballot counts for each of their homes, and overrides their proxy" {
  homes: List<Home> = [home(1, [0]), home(2, [0]), home(4, [1])]
  expect count(homes, [:abstain, :no], [1, none]).tally == Tally { abstain: 3, no: 4 }
}

type Person = Size where it < 5
data Member { ballot: Choice?, holder: Person? }
data Lot { weight: u8, owners: List<Person> }

// The slow and obvious way: pass the vote along until someone has a ballot or comes up twice.
fn model_voice(members: [Member], owner: Size) -> Choice? {
  var visited = List<Size>(), at = owner
  while not visited.has(at) {
    if members[at].ballot is some(choice) { return choice }
    visited.push(at)
    at = try members[at].holder
  }

  none
}

test "the count matches a plain model" (members: [Member; 5], lots: List<Lot>) {
  var expected = Tally {}
  for lot in lots {
    said = Set.of(lot.owners.filter_map(owner => model_voice(members, owner)))
    if said.size == 0 { expected.absent += lot.weight }
    if said.size > 1 { expected.disputed += lot.weight }
    if said.keys() == [:yes] { expected.yes += lot.weight }
    if said.keys() == [:no] { expected.no += lot.weight }
    if said.keys() == [:abstain] { expected.abstain += lot.weight }
  }

  homes = lots.map(lot => home(lot.weight, lot.owners.map(owner => Size(owner))))
  holders = members.map(member => member.holder.map(holder => Size(holder)))
  expect count(homes, members.map(member => member.ballot), holders).tally == expected
}
