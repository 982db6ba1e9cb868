// Keeps a vote going. One task reads the inbox and closes the vote, one sends queries, and one
// sends the other letters. So a slow or broken relay never holds up a ballot or the results, and a
// query holds up nothing.
import io
import sockets
import tasks
import server/mail
import ./agenda { Lane }
import ./deadline
import ./inbox
import ./journal { Journal }
import ./report
import ./results
import ./roll { Invalid }
import ./sender { RelayDown }
import ./traffic { Traffic, Usage }

const poll_interval = 2s
const longest_pause = 5m

// Tells tasks to stop at their next pause. To cancel them could lose a reminder that's on its way.
shared port Shift = Progress { end, has_ended }

type Progress { is_over: Bool = false }

const shift_ended = tasks.Notify.new()

fn Progress.has_ended(self) -> Bool { @is_over }

fn Progress.end(edit self) {
  @is_over = true
  shift_ended.wake_all()
}

// Runs until the vote has closed, or with `is_once` until nothing is due. Returns what to print.
pub fn run(folder: Path, is_once: Bool) -> Text {
  var saved = Journal.open(folder)
  relay = sender.relay_from_settings()
  _lock = io.lock("{folder}/run.lock", 0s) catch io.Error { reason: :busy, .. } {
    fail Invalid { message: "this vote is already being run" }
  }

  inbox.make_folders(folder)
  (_, received) = sockets.until_signal([:int, :term, :hup], 10s, () => {
    work(edit saved, folder, relay, is_once) catch e {
      // A signal also makes file calls fail, which isn't worth reporting.
      if not tasks.is_canceled() { fail e }
    }
  })

  if received is some(signal) { Signals.exit_with_signal(signal) }
  if saved.vote.is_closed { results.summary(saved.vote) } else { report.status(saved.vote) }
}

fn work(edit saved: Journal, folder: Path, relay: mail.Relay, is_once: Bool) {
  // The mail that's waiting comes first, or someone who has answered might be reminded.
  catch_up(edit saved, folder)
  with Traffic = Usage.new() {
    if is_once { return work_once(edit saved, folder, relay) }
    with Shift = Progress {} {
      _ = tasks.all(
        () => keep_reading(edit saved, folder),
        () => keep_sending(folder, relay, :queries),
        () => keep_sending(folder, relay, :others),
      )
    }
  }
}

fn work_once(edit saved: Journal, folder: Path, relay: mail.Relay) {
  var trouble: RelayDown? = none
  while not tasks.is_canceled() {
    sender.send_due(edit saved, relay, :others)
    if trouble is some(down) { fail down }
    if sender.find_due(edit saved, :queries, Clock.now()).is_empty() { return }
    trouble = send_queries_once(edit saved, folder, relay)
    catch_up(edit saved, folder)
  }
}

// No other run can start while this one waits on a query, so the rest of the work goes on here.
fn send_queries_once(edit saved: Journal, folder: Path, relay: mail.Relay) -> RelayDown? {
  with Shift = Progress {} {
    (_, trouble, _) = tasks.all(
      () => keep_reading(edit saved, folder),
      () => {
        var own = Journal.open(folder)
        down = try_sending(edit own, relay, :queries)
        Shift.end()
        down
      },
      () => keep_sending(folder, relay, :others),
    )

    trouble
  }
}

// Returns whether to go on after the pause.
fn rest(pause: Duration) -> Bool {
  not shift_ended.wait_until(pause, () => Shift.has_ended()) and not tasks.is_canceled()
}

fn keep_reading(edit saved: Journal, folder: Path) {
  while not saved.vote.is_closed and rest(poll_interval) { catch_up(edit saved, folder) }
}

// Ends once the last receipts have had a try, or with the shift.
fn keep_sending(folder: Path, relay: mail.Relay, lane: Lane) {
  var saved = Journal.open(folder), pause = poll_interval
  loop {
    if try_sending(edit saved, relay, lane) is some(down) {
      Log.line("letters are waiting for the relay: {down.reason}")
      pause = min(pause * 2, longest_pause)
    } else {
      pause = poll_interval
    }

    if saved.vote.is_closed or not rest(pause) { return }
  }
}

fn try_sending(edit saved: Journal, relay: mail.Relay, lane: Lane) -> RelayDown? {
  sender.send_due(edit saved, relay, lane) catch RelayDown(down) { return down }
  none
}

// Takes in the mail, and extends or closes the vote if it's time.
fn catch_up(edit saved: Journal, folder: Path) {
  // No letter goes out until the extension is decided, and with no mail to save, nothing below
  // would decide it before the settling time is over.
  deadline.settle(edit saved, folder)
  while not saved.vote.is_closed {
    if not read_and_close(edit saved, folder) { return }
  }

  io.save("{folder}/results.txt", results.with_traces(saved.vote))
}

// Returns whether the closing time had passed. The vote is then either closed or extended.
fn read_and_close(edit saved: Journal, folder: Path) -> Bool {
  // The vote is closed only once the closing time has passed, and the inbox has been read since.
  claim before inbox.take_in(_, _) { is_time_to_close called }
  claim before close(_, _, closes) {
    is_time_to_close(closes) returned true and inbox.take_in returned _
  }

  claim is_time_to_close.calls.size <= 1

  // The time is read first, so that all the mail from before closing is in what's taken in.
  closes = saved.vote.closing.at
  is_over = is_time_to_close(closes)
  inbox.take_in(edit saved, folder)
  if is_over { close(edit saved, folder, closes) }
  is_over
}

fn close(edit saved: Journal, folder: Path, closes: Moment) {
  deadline.change(edit saved, folder, (vote, _) => {
    if vote.closing.at == closes and vote.next_extension is none { [:closed] } else { [] }
  })
}

fn is_time_to_close(closes: Moment) -> Bool {
  claim if result { last Clock.now() returned now and now >= closes }

  Clock.now() >= closes + deadline.settling_time
}
