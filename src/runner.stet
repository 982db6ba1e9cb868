// Keeps a vote going.
import io
import ./inbox
import ./journal { Journal }
import ./report
import ./roll { Invalid }
import ./sender

// Does what's due, and returns what to print.
pub fn run(folder: Path) -> Text {
  var saved = Journal.open(folder)
  relay = sender.relay_from_settings()
  _lock = io.lock("{folder}/run.lock", 0s) catch io.Error { reason: :busy, .. } {
    fail Invalid { message: "this vote is already being run" }
  }

  inbox.make_folders(folder)
  inbox.take_in(edit saved, folder)
  sender.send_due(edit saved, relay)
  report.status(saved.vote)
}
