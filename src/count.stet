// Counts one motion: from the owners' ballots and proxies to each home's standing, and the totals.
import json { Json }
import ./proxies { End, is_right_end }
import ./roll { Home }

pub type Choice = yes | no | abstain
pub Choice is Json

// A home is disputed if its owners have voted in different ways. It has still taken part.
pub type Standing = voted(Choice) | disputed | absent

pub data Tally { yes: Int = 0, no: Int = 0, abstain: Int = 0, disputed: Int = 0, absent: Int = 0 }

pub fn Tally.taking_part(self) -> Int { @yes + @no + @abstain + @disputed }

// `ends` and `voices` have an item for each owner, and `standings` one for each home. An owner's
// voice is the choice that's cast for them, by themselves or by proxy.
pub data Count { ends: List<End>, voices: List<Choice?>, standings: List<Standing>, tally: Tally }

pub fn count(homes: [Home], ballots: [Choice?], holders: [Size?]) -> Count {
  require ballots.size == holders.size
  claim result.voices.size == ballots.size and result.standings.size == homes.size

  // An owner's own ballot overrides their proxy. Without one, they vote as their proxy's holder
  // does, and in a circle they don't vote.
  claim every owner in 0..ballots.size {
    result.voices[owner]
      == if ballots[owner] is not none {
        ballots[owner]
      } else if holders[owner] is some(holder) {
        result.voices[holder]
      } else {
        none
      }
  }

  claim every owner in 0..ballots.size {
    is_right_end(has_voted(ballots), holders, result.ends, owner)
      and if result.ends[owner] is :circle { result.voices[owner] is none }
  }

  // Each home has one standing, and its weight is in that total and no other.
  claim every at, home in homes { is_right_standing(home, result.voices, result.standings[at]) }
  claim is_right_tally(homes, result.standings, result.tally)
  claim result.tally.taking_part() + result.tally.absent == homes.sum(home => home.weight)

  // Who takes part can be told without knowing the choices.
  claim result.ends == proxies.follow(has_voted(ballots), holders)
  claim every at, home in homes {
    (result.standings[at] is not :absent) == is_present(home, result.ends)
  }

  claim result.tally.taking_part() == weight_present(homes, result.ends)

  ends = proxies.follow(has_voted(ballots), holders)
  prove every owner in 0..ends.size {
    if ends[owner] is :ballot(caster, _) { caster < ballots.size and ballots[caster] is not none }
  } by {
    proxies.caster_has_voted(has_voted(ballots), holders, ends, owner)
  }

  voices = ends.map(end => if end is :ballot(owner, _) { ballots[owner] } else { none })
  standings = homes.map(home => standing_of(home, voices))
  proof present_weight_adds_up(homes, standings, ends)
  Count { ends, voices, standings, tally: add_up(homes, standings) }
}

pub spec fn is_present(home: Home, ends: [End]) -> Bool {
  any owner in home.owners { ends.get(owner) is some(:ballot(_, _)) }
}

pub spec fn weight_present(homes: [Home], ends: [End]) -> Int {
  homes.sum(home => if is_present(home, ends) { home.weight } else { 0 })
}

// Given a count for each motion, returns the motions on which a home is disputed.
pub fn disputed_motions(counts: [Count], home: Size) -> List<Size> {
  var motions = List<Size>()
  for motion, each in counts {
    if each.standings[home] is :disputed { motions.push(motion) }
  }

  motions
}

pub fn has_voted(ballots: [Choice?]) -> List<Bool> {
  claim result.size == ballots.size
  claim every owner in 0..ballots.size { result[owner] == (ballots[owner] is not none) }

  ballots.map(ballot => ballot is not none)
}

spec fn is_right_standing(home: Home, voices: [Choice?], standing: Standing) -> Bool {
  spoken = home.owners.filter_map(owner => voices.get(owner) else none)
  match standing {
    :absent => spoken.size == 0
    :voted(choice) => spoken.size > 0 and every voice in spoken { voice == choice }
    :disputed => any voice in spoken { voice != spoken[0] }
  }
}

fn standing_of(home: Home, voices: [Choice?]) -> Standing {
  claim is_right_standing(home, voices, result)

  spoken = home.owners.filter_map(owner => voices[owner])
  first = spoken.first() else return :absent
  if spoken.all(voice => voice == first) { :voted(first) } else { :disputed }
}

spec fn weight_with(homes: [Home], standings: [Standing], wanted: Standing) -> Int {
  range_list(0, homes.size)
    .sum(at => if standings.get(at) == wanted { homes[at].weight } else { 0 })
}

spec fn is_right_tally(homes: [Home], standings: [Standing], tally: Tally) -> Bool {
  tally.yes == weight_with(homes, standings, :voted(:yes))
    and tally.no == weight_with(homes, standings, :voted(:no))
    and tally.abstain == weight_with(homes, standings, :voted(:abstain))
    and tally.disputed == weight_with(homes, standings, :disputed)
    and tally.absent == weight_with(homes, standings, :absent)
}

fn add_up(homes: [Home], standings: [Standing]) -> Tally {
  claim is_right_tally(homes, standings, result)
  claim result.yes + result.no + result.abstain + result.disputed + result.absent
    == homes.sum(home => home.weight)

  var tally = Tally {}
  for at, home in homes {
    match standings[at] {
      :voted(:yes) => tally.yes += home.weight
      :voted(:no) => tally.no += home.weight
      :voted(:abstain) => tally.abstain += home.weight
      :disputed => tally.disputed += home.weight
      :absent => tally.absent += home.weight
    }
  }

  tally
}

proof fn present_weight_adds_up(homes: [Home], standings: [Standing], ends: [End]) {
  require homes.size <= standings.size
  require every at, home in homes { (standings[at] is not :absent) == is_present(home, ends) }
  claim weight_present(homes, ends) + weight_with(homes, standings, :absent)
    == homes.sum(home => home.weight)

  if homes.size > 0 {
    present_weight_adds_up(homes[..homes.size - 1], standings, ends)
  }
}
