// Follows proxy chains for one motion. It's told who has cast a ballot, and never what a ballot
// says.

// Where an owner's chain of proxies ends, after `steps` proxies. An owner with a ballot of their
// own, or with no proxy, is their own end.
pub type End = ballot(owner: Size, steps: Size) | silence(owner: Size, steps: Size) | circle

fn End.one_further(self) -> End {
  match self {
    :ballot(owner, steps) => :ballot(owner, steps + 1)
    :silence(owner, steps) => :silence(owner, steps + 1)
    :circle => :circle
  }
}

pub spec fn is_one_further(end: End, next: End) -> Bool {
  match next {
    :ballot(owner, steps) => end is :ballot(same, more) and same == owner and more == steps + 1
    :silence(owner, steps) => end is :silence(same, more) and same == owner and more == steps + 1
    :circle => end is :circle
  }
}

// The rule for one owner. Only one list of ends meets it for every owner.
pub spec fn is_right_end(has_voted: [Bool], proxies: [Size?], ends: [End], owner: Size) -> Bool {
  if not (owner < has_voted.size and owner < proxies.size and owner < ends.size) { return false }
  if has_voted[owner] { return ends[owner] == :ballot(owner, 0) }
  holder = proxies[owner] else return ends[owner] == :silence(owner, 0)
  holder < ends.size and is_one_further(ends[owner], ends[holder])
}

// Returns the end of every owner's chain. Each owner is walked over once, however long the chains.
pub fn follow(has_voted: [Bool], proxies: [Size?]) -> List<End> {
  require has_voted.size == proxies.size
  claim result.size == proxies.size
  claim every owner in 0..proxies.size { is_right_end(has_voted, proxies, result, owner) }

  // An owner who depends on a proxy is marked :circle until a walk finds where their chain ends.
  var ends = List<End>.filled_by(proxies.size, owner => {
    if has_voted[owner] {
      :ballot(owner, 0)
    } else if proxies[owner] is none {
      :silence(owner, 0)
    } else {
      :circle
    }
  })

  var is_seen = ends.map(end => end is not :circle)

  for start in 0..proxies.size {
    invariant every owner in 0..start { is_seen[owner] }
    invariant every owner in 0..proxies.size {
      if is_seen[owner] {
        is_right_end(has_voted, proxies, ends, owner)
          and (has_voted[owner] or if proxies[owner] is some(holder) { is_seen[holder] })
      } else {
        ends[owner] is :circle and not has_voted[owner]
      }
    }

    spec earlier_ends = ends
    (path, stop) = walk(proxies, start, edit is_seen)

    // If the walk ran into itself, it stopped at an owner who is still marked :circle.
    var end = ends[stop]
    if end is :circle { continue }
    for at, owner in reverse path {
      invariant ends.size == proxies.size and end == ends[path.get(at) else stop]
      invariant every other in 0..ends.size {
        if not path.has(other) { ends[other] == earlier_ends[other] }
      }

      invariant every i in at..path.size {
        is_one_further(ends[path[i]], ends[path.get(i + 1) else stop])
      }

      end = end.one_further()
      ends[owner] = end
    }
  }

  ends
}

// Follows proxies from `start` as far as the first owner who has been seen, and marks those on the
// way. Returns them in order, and the owner that it stopped at.
fn walk(proxies: [Size?], start: Size, edit is_seen: List<Bool>) -> (List<Size>, Size) {
  claim is_walk(proxies, old is_seen, is_seen, result.0, result.1)
  claim is_seen[start] and is_seen[result.1]

  var path = List<Size>(), at = start
  while not is_seen[at] {
    invariant is_walk(proxies, old is_seen, is_seen, path, at)
    invariant start == (path.first() else at)

    is_seen[at] = true
    path.push(at)
    at = proxies[at] else panic("an owner with no proxy is seen from the start")
  }

  (path, at)
}

spec fn is_walk(
  proxies: [Size?],
  was_seen: [Bool],
  is_seen: [Bool],
  path: [Size],
  stop: Size,
) -> Bool {
  is_seen.size == was_seen.size
    and (every owner in 0..is_seen.size { is_seen[owner] == (was_seen[owner] or path.has(owner)) })
    and (every i in 0..path.size {
      path[i] < was_seen.size
        and path[i] < proxies.size
        and not was_seen[path[i]]
        and proxies[path[i]] == (path.get(i + 1) else stop)
        and every j in 0..i { path[j] != path[i] }
    })
}

// In any list of ends that follows the rule, as `follow`'s does, nobody in a group votes if none of
// them has a ballot and each has given a proxy to one of them.
pub proof fn circle_casts_no_vote(
  has_voted: [Bool],
  proxies: [Size?],
  ends: [End],
  group: [Size],
  member: Size,
) {
  require has_voted.size == proxies.size and ends.size == proxies.size and group.has(member)
  require every owner in 0..proxies.size { is_right_end(has_voted, proxies, ends, owner) }
  require every owner in group {
    owner < proxies.size
      and not has_voted[owner]
      and proxies[owner] is some(holder)
      and group.has(holder)
  }

  claim ends[member] is :circle
  decreases match ends[member] {
    :ballot(_, steps) | :silence(_, steps) => steps
    :circle => 0
  }

  if ends[member] is not :circle and proxies[member] is some(holder) {
    circle_casts_no_vote(has_voted, proxies, ends, group, holder)
  }
}

pub proof fn caster_has_voted(has_voted: [Bool], proxies: [Size?], ends: [End], start: Size) {
  require has_voted.size == proxies.size and ends.size == proxies.size and start < ends.size
  require every owner in 0..proxies.size { is_right_end(has_voted, proxies, ends, owner) }
  claim if ends[start] is :ballot(caster, _) { caster < has_voted.size and has_voted[caster] }
  decreases if ends[start] is :ballot(_, steps) { steps } else { 0 }

  if ends[start] is :ballot(_, _) and not has_voted[start] and proxies[start] is some(holder) {
    caster_has_voted(has_voted, proxies, ends, holder)
  }
}
