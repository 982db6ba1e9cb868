// Takes in the mail that has been delivered to FOLDER/inbox, a Maildir, and files it in
// FOLDER/filed. Mail is moved only after what it says is in the journal, so a crash loses none.
import codec
import io
import sha256
import extra/mime
import ./deadline
import ./incoming
import ./journal { Journal }
import ./vote { Event, Vote }

// How many emails share one write to the disk.
const batch_size = 32

data Waiting { path: Path, name: Text, delivered: Moment }
data Email { path: Path, file: Text, arrived: Moment, raw: List<u8> }

pub fn make_folders(folder: Path) {
  for name in ["new", "cur", "tmp"] { io.make_folders("{folder}/inbox/{name}") }
  io.make_folders("{folder}/filed")
}

// Takes in all that's waiting, oldest first.
pub fn take_in(edit saved: Journal, folder: Path) {
  claim before file_away(_, email) { last record(_, _, emails) returned _ and emails.has(email) }

  read_waiting(folder, batch_size, none, emails => {
    record(edit saved, folder, emails)
    for email in emails { file_away(folder, email) }
  })
}

// Returns what the mail from before the closing time says, and leaves it for `take_in` to file.
pub fn events_before_closing(vote: Vote, folder: Path) -> List<Event> {
  claim if succeeds {
    every event in result {
      event is :answered(_) | :set_aside(_, _) | :delivery(_, _, _)
        and vote.has_right_address(event)
    }
  }

  var seen = Set<Text>(), events = List<Event>()
  read_waiting(folder, 1, vote.closing.at, emails => {
    events.append(events_in(vote, emails, edit seen))
  })

  events
}

// Passes on the mail that's waiting, oldest first, and only if it was delivered before any
// `cutoff`.
//
// A file can move between being listed and being read, as when a mail reader shows it. It may still
// be a vote that came in time, so the inbox is listed again until no file goes missing. `handle`
// can therefore be given an email twice.
fn read_waiting<E>(folder: Path, per_batch: Size, cutoff: Moment?, handle: fn([Email]) fails E) {
  loop {
    var listed = list_waiting(folder), is_complete = true
    if cutoff is some(end) { listed.retain(waiting => waiting.delivered < end) }
    for batch in listed.chunks(per_batch) {
      emails = batch.filter_map(waiting => load(waiting))
      if emails.size < batch.size { is_complete = false }
      handle(emails)
    }

    if is_complete { return }
  }
}

// A mail reader moves what it has shown from new to cur, so both are read.
fn list_waiting(folder: Path) -> List<Waiting> {
  var waiting = List<Waiting>()
  for part in ["new", "cur"] {
    for entry in io.list("{folder}/inbox/{part}") {
      if entry.stat.kind is not :file or entry.name.starts_with(".") { continue }
      path: Path = "{folder}/inbox/{part}/{entry.name}"
      waiting.push(Waiting { path, name: entry.name, delivered: entry.stat.modified.moment() })
    }
  }

  waiting.sort_by(each => each.delivered)
  waiting
}

// Returns none if the file has been moved since it was listed.
fn load(waiting: Waiting) -> Email? {
  raw = io.read(waiting.path) catch io.Error { reason: :missing, .. } { return none }
  arrived = min(waiting.delivered, Clock.now())
  Email { path: waiting.path, file: filed_name(waiting, raw), arrived, raw }
}

// Two deliveries of one message get the same name, though their Received headers differ.
fn filed_name(waiting: Waiting, raw: [u8]) -> Text {
  headers = mime.Headers.parse(raw)
  var hash = sha256.Sha256.new()
  if headers.get("message-id") is none { hash.add("{waiting.name} {waiting.delivered}\n") }
  for name in ["message-id", "date", "from", "subject"] {
    hash.add(concat([headers.get(name) else [], "\n"]))
  }

  hash.add(raw[headers.raw.size..])
  "{codec.hex(hash.digest()[..10])}.eml"
}

fn record(edit saved: Journal, folder: Path, emails: [Email]) {
  var seen = Set<Text>()
  deadline.change(edit saved, folder, (vote, _) => events_in(vote, emails, edit seen))
}

// Leaves out mail that has been taken in before, or whose name is in `seen`.
fn events_in(vote: Vote, emails: [Email], edit seen: Set<Text>) -> List<Event> {
  claim every event in result {
    event is :answered(_) | :set_aside(_, _) | :delivery(_, _, _) and vote.has_right_address(event)
  }

  var events = List<Event>()
  for email in emails {
    if vote.filed.has(email.file) or not seen.add(email.file) { continue }
    events.push(incoming.interpret(vote, email.raw, email.file, email.arrived) else continue)
  }

  events
}

// If a power cut undoes the move, the mail is recognized when it's read again.
fn file_away(folder: Path, email: Email) {
  io.rename_new(email.path, "{folder}/filed/{email.file}", durable: false) catch e {
    match e.reason {
      :exists => io.remove(email.path, durable: false)
      :missing if not io.exists(email.path) => {}
      else => fail e
    }
  }
}
