// Fits our connections to a relay that takes only so many, and tells it from one that's down.
import ./agenda { Lane }
import ./post { Letter }

const most_connections = 8

// A relay that has a limit gets this long to show it, by turning one of a lane's connections away.
const time_to_show_limit = 2s

// A relay may go on counting one of our connections for this long after it has closed.
const time_to_free_connection = 2s

// A relay that answers, but turns every connection away for this long, is down.
const longest_shut_out = 2s

const shortest_pause = 10ms
const longest_pause = 1s

// The lanes share the relay's limit, so one may be turned away because of the other.
pub shared port Traffic = Usage { begin, end, must_give_way, note_limit, note_taken, may_be_full }

// `sending` has the lanes that have letters in hand, and since when.
pub type Usage {
  sending: Map<Lane, MonotonicTime> = Map(),
  has_limit: Bool = false,
  last_taken: MonotonicTime? = none,
}

pub fn Usage.new() -> Usage { Usage {} }

// The lane is sending until this is dropped.
pub unique type Turn { lane: Lane } cleanup Traffic.end(lane)

fn Usage.begin(edit self, lane: Lane, now: MonotonicTime) -> Turn {
  @sending[lane] = now
  Turn { lane }
}

fn Usage.end(edit self, lane: Lane) { @sending.swap_remove(lane) }

// Whether there are queries depends on how people vote, so they mustn't crowd out other letters. If
// those have only just set out, the relay may not have shown its limit yet.
fn Usage.must_give_way(self, lane: Lane, now: MonotonicTime) -> Bool {
  lane is :queries
    and @sending.get(:others) is some(since)
    and (@has_limit or now - since < time_to_show_limit)
}

fn Usage.note_limit(edit self) { @has_limit = true }

fn Usage.note_taken(edit self, now: MonotonicTime) { @last_taken = now }

// Returns whether our own connections could be why the relay turned a lane away.
fn Usage.may_be_full(self, lane: Lane, now: MonotonicTime) -> Bool {
  @sending.any((other, _) => other != lane)
    or (@last_taken is some(then) and now - then < time_to_free_connection)
}

// What became of the letters that were tried together. `was_answered` tells a relay that turned
// some away from one that couldn't be reached, and `excuse` says what went wrong.
pub data Batch {
  started: MonotonicTime,
  taken: Size = 0,
  turned_away: List<Letter> = [],
  was_answered: Bool = false,
  excuse: Text = "",
}

// `connections` is how many a lane may open next.
pub type Pace { pub readonly connections: Size, shut_out_since: MonotonicTime? = none }
  // Sending never comes to a halt, or floods the relay.
  claim 1 <= @connections <= most_connections

pub fn Pace.new() -> Pace { Pace { connections: most_connections } }

// Returns how long to wait before the lane's next batch, or none if the relay is down.
pub fn Pace.follow(edit self, lane: Lane, batch: Batch, now: MonotonicTime) -> Duration? {
  claim if batch.taken > 0 { result == 0s }
  claim if batch.turned_away.is_empty() { @connections >= old @connections }

  // The limit may not last, so a batch that all gets through is followed by a larger one.
  wanted = if batch.turned_away.is_empty() { @connections + 1 } else { batch.taken }
  @connections = wanted.clamp(1, most_connections)
  if batch.taken > 0 {
    Traffic.note_taken(now)
    @shut_out_since = none
    return 0s
  }

  since = @shut_out_since else batch.started
  @shut_out_since = since
  waited = now - since
  has_hope = (batch.was_answered and waited < longest_shut_out) or Traffic.may_be_full(lane, now)
  if has_hope { min(max(waited, shortest_pause), longest_pause) } else { none }
}
