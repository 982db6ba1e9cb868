// Keeps a vote in one file that only grows. The first line is the opening, and each later one is a
// list of events that happened together. A line is a checksum, a space and JSON.
//
// Each task and each process has a Journal of its own, and they take turns by the file's lock.
import crc
import io
import json
import ./roll { Invalid }
import ./vote { Event, Opening, Vote }

// `end` is where the last whole line ends.
pub type Journal { path: Path, pub readonly vote: Vote, end: Size, bookmark: io.Bookmark? }

// The folder is private, since the journal shows how everyone has voted.
pub fn create(folder: Path, opening: Opening) {
  io.make_private_folders(folder)
  io.save_new(
    "{folder}/journal",
    line_of(json.encode(opening)),
  ) catch io.Error { reason: :exists, .. } {
    fail Invalid { message: "{folder.display()} already has a vote" }
  }
}

pub fn Journal.open(folder: Path) -> Journal {
  path: Path = "{folder}/journal"
  if not io.exists(path) { fail Invalid { message: "{folder.display()} has no vote" } }

  var log = io.open_appender(path)
  var journal = read_whole(path, log.file)
  log.sync()
  journal.bookmark = log.into_bookmark()
  journal
}

// Catches up with the other writers, and saves the events that `decide` returns, all or none.
pub fn Journal.change<E>(edit self, decide: fn(Vote) -> List<Event> fails E) {
  var log = io.open_appender(@path, @bookmark.take())
  match log.change {
    :same => {}
    :grown(_) => @replay(read_from(log.file, @end))
    :other => self = read_whole(@path, log.file)
  }

  events = decide(@vote)
  if not events.is_empty() {
    if log.size > @end {
      Log.line("dropping an unfinished record from the end of the journal")
    }

    log.cut_to(@end)
    log.add(line_of(json.encode(events)))
  }

  // A writer that was killed may have left a whole line unsynced, and we're about to act on it.
  if not events.is_empty() or log.change is not :same { log.sync() }
  if not events.is_empty() { @end = log.size }
  for event in take events { @vote.apply(event) }
  @bookmark = log.into_bookmark()
}

pub fn Journal.record(edit self, events: [Event]) { @change(_ => copy events) }

fn line_of(text: Str) -> Text { "{crc.crc32(0, text).hex(8)} {text}\n" }

// Returns a line's JSON, if its checksum is right.
fn verified(line: [u8]) -> [u8]? {
  (checksum, some(text)) = line.cut(' ') else return none
  if checksum == crc.crc32(0, text).hex(8).bytes { text } else { none }
}

fn damaged(at: Size) -> Invalid { Invalid { message: "the journal is damaged at byte {at}" } }

fn read_from(file: io.File, at: Size) -> List<u8> {
  var bytes = List<u8>()
  file.read_with(at: at, piece => bytes.extend(piece))
  bytes
}

fn read_whole(path: Path, file: io.File) -> Journal {
  bytes = read_from(file, 0)
  (first, some(rest)) = bytes.cut('\n') else fail damaged(0)
  opening = json.decode_saved<Opening>(verified(first) else fail damaged(0))
  var journal = Journal { path, vote: Vote.new(opening), end: first.size + 1, bookmark: none }
  journal.replay(rest)
  journal
}

fn Journal.replay(edit self, bytes: [u8]) {
  var rest = bytes
  while rest.cut('\n') is (line, some(after)) {
    text = verified(line) else {
      // A crash can tear only the last record.
      if after.split('\n').any(later => verified(later) is not none) { fail damaged(@end) }
      return
    }

    for event in take json.decode_saved<List<Event>>(text) { @vote.apply(event) }
    @end += line.size + 1
    rest = after
  }
}
