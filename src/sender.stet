// Sends the letters that are due, several at a time.
import settings
import smtp
import tasks
import server/mail
import ./agenda { Lane }
import ./instructions { printable }
import ./journal { Journal }
import ./letters
import ./post { Attempt, Letter, Outcome }
import ./reminder_limits
import ./reminders
import ./tokens
import ./traffic { Batch, Pace, Traffic }
import ./vote { Event, Vote }

const time_limits = mail.Options { command_timeout: 20s }

pub data RelayDown { reason: Text }

// Why the relay couldn't be used for a letter, and how far we'd got.
data Trouble { stage: mail.Stage, reason: Text }

fn Trouble.is_turned_away(self) -> Bool { @stage is :connect | :greeting | :hello | :tls }

// TLS is required, unless the relay is on this machine and there's no password to protect.
pub fn relay_from_settings() -> mail.Relay {
  if settings.has("SMTP_LOGIN") { return mail.relay("SMTP").with_login_from_env("SMTP_LOGIN") }
  mail.relay_plain("SMTP") catch _ { mail.relay("SMTP") }
}

// Brings the vote up to date, and returns the letters of a lane to try now.
pub fn find_due(edit saved: Journal, lane: Lane, now: Moment) -> List<Letter> {
  saved.change(vote => agenda.updates(vote, lane, now))
  agenda.due_letters(saved.vote, lane, now)
}

// Goes on until nothing in the lane is due, it has to give way, or the task is canceled.
pub fn send_due(edit saved: Journal, relay: mail.Relay, lane: Lane) {
  var pace = Pace.new()
  while not tasks.is_canceled() {
    now = Clock.now()
    due = find_due(edit saved, lane, now)
    if due.is_empty() { return }

    _turn = Traffic.begin(lane, Clock.monotonic())
    survey = letters.Survey {
      counts: saved.vote.counts(),
      prospects: reminders.prospects(saved.vote),
    }

    basis = basis_of(saved.vote, now)
    var waiting = Deque.of(due)
    while not waiting.is_empty() {
      if Traffic.must_give_way(lane, Clock.monotonic()) { return }
      var next = List<Letter>()
      while next.size < pace.connections and waiting.pop_front() is some(letter) {
        next.push(letter)
      }

      attempts = start_attempts(edit saved, next, basis)
      if attempts.is_empty() { break }

      batch = send_batch(edit saved, relay, survey, attempts)
      if tasks.is_canceled() { return }
      for letter in reverse batch.turned_away { waiting.push_front(letter) }
      pause = pace.follow(lane, batch, Clock.monotonic())
        else fail RelayDown { reason: batch.excuse }
      if pause > 0s and tasks.sleep(pause) is not :woke { return }
    }
  }
}

// A list of letters is out of date once this changes.
fn basis_of(vote: Vote, now: Moment) -> (Size, Bool) { (vote.revision, vote.is_open_at(now)) }

fn start_attempts(edit saved: Journal, batch: [Letter], basis: (Size, Bool)) -> List<Attempt> {
  var attempts = List<Attempt>()
  saved.change(vote => {
    now = Clock.now()
    if basis_of(vote, now) != basis { return [] }
    attempts = attempts_for(vote, batch, now)
    attempts.map(attempt => Event.attempted(attempt))
  })

  attempts
}

// The batch was listed earlier, so each letter is checked against the vote as it is now.
fn attempts_for(vote: Vote, batch: [Letter], now: Moment) -> List<Attempt> {
  claim every at, attempt in result {
    reminder_limits.is_allowed(vote, :attempted(attempt))
      and every earlier in 0..at { result[earlier].letter != attempt.letter }
  }

  claim every attempt in result { vote.has_right_address(:attempted(attempt)) }

  var attempts = List<Attempt>()
  for letter in batch {
    tracked = vote.post_for(letter)
    if not tracked.is_due(letter, now) or reminders.is_unplanned(vote, letter) { continue }
    if attempts.any(attempt => attempt.letter == letter) { continue }
    address = tracked.mailboxes[letter.owner].address() else panic("a due letter has one")
    attempts.push(Attempt { id: tokens.new(), letter, address, at: now })
  }

  attempts
}

// A letter whose connection is turned away is saved as not sent, so it counts against nothing.
fn send_batch(
  edit saved: Journal,
  relay: mail.Relay,
  survey: letters.Survey,
  attempts: [Attempt],
) -> Batch {
  var batch = Batch { started: Clock.monotonic() }
  mails = attempts.map(attempt => letters.compose(saved.vote, survey, attempt))
  replies = tasks.map(mails, message => {
    reply = send_one(relay, message)

    // The other lane has to know at once, since the rest of the batch may stall.
    if reply.1 is some(trouble) and trouble.is_turned_away() { Traffic.note_limit() }
    reply
  })

  var events = List<Event>()
  for index, (outcome, _) in replies {
    events.push(:delivery(attempts[index].id, outcome, Clock.now()))
    if outcome is :bounced(reason) | :deferred(reason) {
      Log.line("a letter to {attempts[index].address} didn't go through: {reason}")
    }
  }

  as_cleanup(() => saved.record(events))
  for index, reply in replies {
    trouble = reply.1 else {
      batch.taken += 1
      continue
    }

    if not trouble.is_turned_away() { fail RelayDown { reason: trouble.reason } }
    batch.turned_away.push(attempts[index].letter)
    batch.excuse = trouble.reason
    if trouble.stage is not :connect { batch.was_answered = true }
  }

  batch
}

fn send_one(relay: mail.Relay, message: smtp.Mail) -> (Outcome, Trouble?) {
  sent = mail.send(relay, message, time_limits)
  (stage, code) = match sent {
    :accepted(receipt)
      | :partly_accepted(receipt)
      | :rejected(receipt)
      | :outcome_unknown(receipt)
      | :retry(receipt) => (receipt.stage, receipt.code)
  }

  // A refusal of MAIL FROM can't be the recipient's fault. Silence there can, since a relay may
  // hold its reply back until it has looked them up.
  is_sender_refused = stage is :sender and code >= 400
  match mail.verdict(sent) {
    :done(_) => (:accepted, none)
    :outcome_unknown(_) => (:unknown, none)
    :retry(_) | :busy(_) if tasks.is_canceled() => (:not_sent, none)
    :give_up(e, _) if not is_sender_refused => (:bounced(printable("{e}")), none)
    :retry(e) if not is_sender_refused => (:deferred(printable("{e}")), none)
    :give_up(e, _) | :retry(e) | :busy(e) =>
      (:not_sent, Trouble { stage, reason: printable("{e}") })
  }
}
