// Keeps a vote going.
import io
import ./inbox
import ./journal { Journal }
import ./report
import ./results
import ./roll { Invalid }
import ./sender

// Mail that arrived just before closing gets this long to appear in the inbox.
const settling_time = 3s

// Does what's due, and returns what to print.
pub fn run(folder: Path) -> Text {
  var saved = Journal.open(folder)
  relay = sender.relay_from_settings()
  _lock = io.lock("{folder}/run.lock", 0s) catch io.Error { reason: :busy, .. } {
    fail Invalid { message: "this vote is already being run" }
  }

  inbox.make_folders(folder)
  catch_up(edit saved, folder)
  sender.send_due(edit saved, relay)
  if saved.vote.is_closed { results.summary(saved.vote) } else { report.status(saved.vote) }
}

// Takes in the mail, and closes the vote if it's time.
fn catch_up(edit saved: Journal, folder: Path) {
  if not saved.vote.is_closed {
    // The time is read first, so that all the mail from before closing is in what's taken in.
    is_over = Clock.now() >= saved.vote.plan.closes + settling_time
    inbox.take_in(edit saved, folder)
    if not is_over { return }
    saved.record([:closed])
  }

  io.save("{folder}/results.txt", results.with_traces(saved.vote))
}
