// Keeps a vote going. One task reads the inbox and closes the vote, while another sends letters, so
// a slow or broken relay never holds up a ballot or the results.
import io
import sockets
import tasks
import server/mail
import ./inbox
import ./journal { Journal }
import ./report
import ./results
import ./roll { Invalid }
import ./sender { RelayDown }

const poll_interval = 2s
const longest_pause = 5m

// Mail that arrived just before closing gets this long to appear in the inbox.
const settling_time = 3s

// Runs until the vote has closed, or with `is_once` until nothing is due. Returns what to print.
pub fn run(folder: Path, is_once: Bool) -> Text {
  var saved = Journal.open(folder)
  relay = sender.relay_from_settings()
  _lock = io.lock("{folder}/run.lock", 0s) catch io.Error { reason: :busy, .. } {
    fail Invalid { message: "this vote is already being run" }
  }

  inbox.make_folders(folder)
  (_, received) = sockets.until_signal([:int, :term, :hup], 10s, () => {
    work(edit saved, folder, relay, is_once) catch e {
      // A signal also makes file calls fail, which isn't worth reporting.
      if not tasks.is_canceled() { fail e }
    }
  })

  if received is some(signal) { Signals.exit_with_signal(signal) }
  if saved.vote.is_closed { results.summary(saved.vote) } else { report.status(saved.vote) }
}

fn work(edit saved: Journal, folder: Path, relay: mail.Relay, is_once: Bool) {
  // The mail that's waiting comes first, or someone who has answered might be reminded.
  catch_up(edit saved, folder)
  if is_once { return sender.send_due(edit saved, relay) }
  _ = tasks.all(() => keep_reading(edit saved, folder), () => keep_sending(folder, relay))
}

fn keep_reading(edit saved: Journal, folder: Path) {
  while not saved.vote.is_closed and tasks.sleep(poll_interval) is :woke {
    catch_up(edit saved, folder)
  }
}

// Ends once the last receipts have had a try.
fn keep_sending(folder: Path, relay: mail.Relay) {
  var saved = Journal.open(folder), pause = poll_interval
  loop {
    pause = {
      sender.send_due(edit saved, relay)
      poll_interval
    } catch RelayDown(down) {
      Log.line("letters are waiting for the relay: {down.reason}")
      min(pause * 2, longest_pause)
    }

    if saved.vote.is_closed or tasks.sleep(pause) is not :woke { return }
  }
}

// Takes in the mail, and closes the vote if it's time.
fn catch_up(edit saved: Journal, folder: Path) {
  // The vote is closed only once the closing time has passed, and the inbox has been read since.
  claim before inbox.take_in(_, _) { is_time_to_close called }
  claim before Journal.record(_, _) { is_time_to_close returned true and inbox.take_in returned _ }
  claim is_time_to_close.calls.size <= 1

  if not saved.vote.is_closed {
    // The time is read first, so that all the mail from before closing is in what's taken in.
    is_over = is_time_to_close(saved.vote.plan.closes)
    inbox.take_in(edit saved, folder)
    if not is_over { return }
    saved.record([:closed])
  }

  io.save("{folder}/results.txt", results.with_traces(saved.vote))
}

fn is_time_to_close(closes: Moment) -> Bool {
  claim if result { last Clock.now() returned now and now >= closes }

  Clock.now() >= closes + settling_time
}
