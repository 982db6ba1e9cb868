// A relay that misbehaves in ways that the scenes' own can't. It stands in front of that one, and
// passes on what it accepts.
import net
import streams
import tasks
import server/scenarios

pub const address = "127.0.0.1:2525"

pub type Ending = accept | defer | refuse | hang_up

pub table Excuse | greeting: Str {
  busy           | "421 4.7.0 too many connections\r\n"
  no_service     | "554 Too many sessions\r\n"
  after_hello    | "220 relay\r\n421 4.7.0 too many connections\r\n"
  hang_up        | ""
}

// A query is held for that long once it has been written, and then meets its ending. `refusal` is
// the start of a command, and the reply that it gets. A connection over the `limit` is turned away
// with that `excuse`. One that has closed goes on counting for as long as the `lag`.
pub data Habits {
  query_hold: Duration = 0s,
  query_ending: Ending = :accept,
  refusal: (Text, Text)? = none,
  limit: Int? = none,
  excuse: Excuse = :busy,
  lag: Duration = 0s,
}

pub shared port FrontRelay = Habits { current, change }

pub fn Habits.current(self) -> Habits { self }
pub fn Habits.change(edit self, take habits: Habits) { self = habits }

// The relay behind has to be the first peer that the scene creates.
pub fn serve() {
  listener = net.listen("127.0.0.1", 2525) catch e { panic("{e}") }
  with Door = Places {} {
    tasks.workers(() => listener.next_client(), client => admit(client) catch _ {})
  }
}

shared port Door = Places { enter, leave }

type Places { taken: Int = 0 }

fn Places.enter(edit self, limit: Int?) -> Bool {
  if limit is some(most) and @taken >= most { return false }
  @taken += 1
  true
}

fn Places.leave(edit self) { @taken -= 1 }

fn admit(take connection: net.Conn) {
  habits = FrontRelay.current()
  if not Door.enter(habits.limit) { return connection.add(habits.excuse.greeting) }
  converse(connection) catch _ {}
  _ = tasks.sleep(habits.lag)
  Door.leave()
}

type Peer { connection: net.Conn, lines: streams.LineReader = streams.LineReader.new(4096) }
type HungUp {}

// Returns the lines up to the first that's the last of a command, a reply or a message.
fn Peer.read(edit self, is_last: fn(Str) -> Bool) -> Text {
  var text = ""
  while @connection.next_line(edit @lines) {
    line = @lines.line().utf8_lossy()
    text.add("{line}\r\n")
    if is_last(line) { return text }
  }

  fail HungUp {}
}

fn converse(take connection: net.Conn) {
  var client = Peer { connection }
  var behind = Peer { connection: net.connect("127.0.0.1", scenarios.peer_port(1)) }
  loop {
    reply = behind.read(line => line.get(3) != '-')
    client.connection.add(reply)
    request = client.read(line => not reply.starts_with("354") or line == ".")
    habits = FrontRelay.current()
    if habits.refusal is some((command, words)) and request.starts_with(command) {
      client.connection.add("{words}\r\n")
      while client.read(_ => true) != "QUIT\r\n" {
        client.connection.add("503 5.5.1 out of order\r\n")
      }

      return
    }

    if request.contains("question about") {
      _ = tasks.sleep(habits.query_hold)
      match habits.query_ending {
        :accept => {}
        :defer => return client.connection.add("451 4.3.0 try later\r\n")
        :refuse => return client.connection.add("550 5.1.1 no such user\r\n")
        :hang_up => return
      }
    }

    behind.connection.add(request)
  }
}
