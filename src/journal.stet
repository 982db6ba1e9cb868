// Keeps a vote in one file that only grows. The first line is the opening, and each later one is a
// list of events that happened together. A line has a checksum, its position in the file, and JSON.
//
// Each task and each process has a Journal of its own, and they take turns by the file's lock.
import crc
import io
import json
import ./reminder_limits
import ./roll { Invalid }
import ./vote { Event, Opening, Vote }

const checksum_digits = 8

// `end` is where the last whole line ends, and `checksum` covers all that's before it.
pub type Journal {
  path: Path,
  pub readonly vote: Vote,
  end: Size,
  checksum: u32,
  bookmark: io.Bookmark?,
}

// The folder is private, since the journal shows how everyone has voted.
pub fn create(folder: Path, opening: Opening) {
  io.make_private_folders(folder)
  io.save_new(
    "{folder}/journal",
    line_of(0, json.encode(opening)),
  ) catch io.Error { reason: :exists, .. } {
    fail Invalid { message: "{folder.display()} already has a vote" }
  }
}

pub fn Journal.open(folder: Path) -> Journal {
  path: Path = "{folder}/journal"
  if not io.exists(path) { fail Invalid { message: "{folder.display()} has no vote" } }

  var log = io.open_appender(path)
  var journal = read_whole(path, log.file)
  log.sync()
  journal.bookmark = log.into_bookmark()
  journal
}

pub fn Journal.into_vote(take self) -> Vote { @vote }

// Catches up with the other writers, and saves the events that `decide` returns, all or none.
pub fn Journal.change<E>(edit self, decide: fn(Vote) -> List<Event> fails E) {
  @change_and_return(vote => Change { events: decide(vote), value: () })
}

// The events to save, and a value for whoever asked for the change.
pub data Change<T> { events: List<Event>, value: T }

// Like `change`, for a caller that needs something that `decide` found while it had the lock.
pub fn Journal.change_and_return<T: Owned, E>(
  edit self,
  decide: fn(Vote) -> Change<T> fails E,
) -> T {
  // What's saved is on the disk before anyone acts on it.
  claim after io.Appender.add(_, _) returned _ {
    if succeeds { io.Appender.sync returned _ }
  }

  var log = io.open_appender(@path, @bookmark.take())
  match log.change {
    :same => {}
    :grown(_) => @replay(read_from(log.file, @end))
    :other => {
      // Going on from a journal that has lost records could drop a ballot or repeat a reminder.
      bytes = read_from(log.file, 0)
      if bytes.size < @end or crc.crc32(0, bytes[..@end]) != @checksum {
        fail Invalid { message: "the journal was damaged or replaced while it was in use" }
      }

      @replay(bytes[@end..])
    }
  }

  // A writer that was killed may have left a whole line unsynced. We're about to act on it, and a
  // power cut mustn't be able to tear both that line and ours.
  if log.change is not :same { log.sync() }

  Change { events, value } = decide(@vote)
  line = if events.is_empty() { "" } else { @line_for(events) }
  if not events.is_empty() {
    if log.size > @end {
      Log.line("dropping an unfinished record from the end of the journal")
    }

    log.cut_to(@end)
    log.add(line)
    log.sync()
  }

  @pass(line)
  @vote.apply_all(events)
  @bookmark = log.into_bookmark()
  value
}

// Saves events that don't depend on the state of the vote.
pub fn Journal.record(edit self, events: [Event]) {
  proved require every event in events { event is :delivery(_, _, _) }

  @change(_ => copy events)
}

// Every event is saved through this, so each caller of `change` has to prove the rules here.
fn Journal.line_for(self, events: [Event]) -> Text {
  proved require reminder_limits.may_follow(@vote, events)
  proved require every event in events { @vote.has_right_address(event) }

  line_of(@end, json.encode(events))
}

fn line_of(at: Size, record: Str) -> Text {
  text = "{at} {record}"
  "{crc.crc32(0, text).hex(checksum_digits)} {text}\n"
}

// Returns the rest of a line, if its checksum is right.
fn verified(line: [u8]) -> [u8]? {
  (checksum, some(text)) = line.cut(' ') else return none
  if checksum == crc.crc32(0, text).hex(checksum_digits).bytes { text } else { none }
}

// A line that isn't where it was written shows that another has been lost or repeated.
fn record_at(at: Size, text: [u8]) -> [u8] { text.strip_prefix("{at} ") else fail damaged(at) }

fn damaged(at: Size) -> Invalid { Invalid { message: "the journal is damaged at byte {at}" } }

fn read_from(file: io.File, at: Size) -> List<u8> {
  var bytes = List<u8>()
  file.read_with(at: at, piece => bytes.extend(piece))
  bytes
}

fn read_whole(path: Path, file: io.File) -> Journal {
  bytes = read_from(file, 0)
  (first, some(rest)) = bytes.cut('\n') else fail damaged(0)
  opening = json.decode_saved<Opening>(record_at(0, verified(first) else fail damaged(0)))
  var journal = Journal { path, vote: Vote.new(opening), end: 0, checksum: 0, bookmark: none }
  journal.pass(bytes[..first.size + 1])
  journal.replay(rest)
  journal
}

fn Journal.pass(edit self, line: [u8]) {
  @end += line.size
  @checksum = crc.crc32(@checksum, line)
}

fn Journal.replay(edit self, bytes: [u8]) {
  var rest = bytes
  while rest.cut('\n') is (line, some(after)) {
    text = verified(line) else break
    @vote.apply_all(json.decode_saved<List<Event>>(record_at(@end, text)))
    @pass(rest[..line.size + 1])
    rest = after
  }

  // A crash can tear only the last record.
  if has_later_record(@end, rest) { fail damaged(@end) }
}

// `tail` starts at `start` in the file, with a broken record. A later one shows by its checksum, or
// if it's broken too, by having its own position.
fn has_later_record(start: Size, tail: [u8]) -> Bool {
  if tail.split('\n').list()[1..].any(line => verified(line) is not none) { return true }
  for at in 1..tail.size - checksum_digits {
    if tail[at + checksum_digits..].starts_with(" {start + at} [") { return true }
  }

  false
}
