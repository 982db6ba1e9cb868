// Sends the letters that are due, several at a time.
import settings
import smtp
import tasks
import server/mail
import ./agenda { Lane }
import ./instructions { printable }
import ./journal { Change, Journal }
import ./letters
import ./post { Attempt, Letter, Outcome }
import ./reminder_limits
import ./reminders
import ./tokens
import ./traffic { Batch, Pace, Traffic }
import ./vote { Event, Vote }

const time_limits = mail.Options { command_timeout: 20s }

pub data RelayDown { reason: Text }

// Why the relay couldn't be used for a letter, and how far we'd got.
data Trouble { stage: mail.Stage, reason: Text }

fn Trouble.is_turned_away(self) -> Bool { @stage is :connect | :greeting | :hello | :tls }

// What to save about a letter's attempt, and any trouble that was the relay's and not the letter's.
data Report { outcome: Outcome, trouble: Trouble? = none }

// TLS is required, unless the relay is on this machine and there's no password to protect.
pub fn relay_from_settings() -> mail.Relay {
  if settings.has("SMTP_LOGIN") { return mail.relay("SMTP").with_login_from_env("SMTP_LOGIN") }
  mail.relay_plain("SMTP") catch _ { mail.relay("SMTP") }
}

// Brings the vote up to date, and returns the letters of a lane to try now.
pub fn find_due(edit saved: Journal, lane: Lane, now: Moment) -> List<Letter> {
  saved.change(vote => agenda.updates(vote, lane, now))
  agenda.due_letters(saved.vote, lane, now)
}

// Goes on until nothing in the lane is due, it has to give way, or the task is canceled.
pub fn send_due(edit saved: Journal, relay: mail.Relay, lane: Lane) {
  var pace = Pace.new()
  while not tasks.is_canceled() {
    now = Clock.now()
    due = find_due(edit saved, lane, now)
    if due.is_empty() { return }

    _turn = Traffic.begin(lane, Clock.monotonic())
    mailing = Mailing.new(saved.vote, lane, due, now)
    if not send_mailing(edit saved, relay, mailing, edit pace) { return }
  }
}

// A list of letters is out of date once this changes.
data Basis { revision: Size, is_open: Bool }

fn basis_of(vote: Vote, now: Moment) -> Basis {
  Basis { revision: vote.revision, is_open: vote.is_open_at(now) }
}

// The letters that were found to be due together. `waiting` has those that are still to go.
type Mailing { lane: Lane, waiting: Deque<Letter>, survey: letters.Survey, basis: Basis }

fn Mailing.new(vote: Vote, lane: Lane, due: [Letter], now: Moment) -> Mailing {
  survey = letters.Survey { counts: vote.counts(), prospects: reminders.prospects(vote) }
  Mailing { lane, waiting: Deque.of(due), survey, basis: basis_of(vote, now) }
}

fn Mailing.take_next(edit self, most: Size) -> List<Letter> {
  var next = List<Letter>()
  while next.size < most and @waiting.pop_front() is some(letter) { next.push(letter) }
  next
}

fn Mailing.put_back(edit self, unsent: [Letter]) {
  for letter in reverse unsent { @waiting.push_front(letter) }
}

// Sends a batch at a time. Returns whether the lane should then look for more that's due, as it
// should if the mailing is finished or out of date.
fn send_mailing(
  edit saved: Journal,
  relay: mail.Relay,
  take mailing: Mailing,
  edit pace: Pace,
) -> Bool {
  while not mailing.waiting.is_empty() {
    if Traffic.must_give_way(mailing.lane, Clock.monotonic()) { return false }
    next = mailing.take_next(pace.connections)
    attempts = start_attempts(edit saved, next, mailing.basis)
    if attempts.is_empty() { return true }

    batch = send_batch(edit saved, relay, mailing.survey, attempts)
    if tasks.is_canceled() { return false }
    mailing.put_back(batch.turned_away)
    if not pause_after(batch, mailing.lane, edit pace) { return false }
  }

  true
}

// Returns whether to go on after the pause, and fails if the relay is down.
fn pause_after(batch: Batch, lane: Lane, edit pace: Pace) -> Bool {
  pause = pace.follow(lane, batch, Clock.monotonic()) else fail RelayDown { reason: batch.excuse }
  pause <= 0s or tasks.sleep(pause) is :woke
}

// Saves an attempt at each letter that's still due, or at none if the list is out of date.
fn start_attempts(edit saved: Journal, batch: [Letter], basis: Basis) -> List<Attempt> {
  saved.change_and_return(vote => {
    now = Clock.now()
    attempts = if basis_of(vote, now) == basis { attempts_for(vote, batch, now) } else { [] }
    Change { events: attempts.map(attempt => Event.attempted(attempt)), value: attempts }
  })
}

// The batch was listed earlier, so each letter is checked against the vote as it is now.
fn attempts_for(vote: Vote, batch: [Letter], now: Moment) -> List<Attempt> {
  claim every at, attempt in result {
    reminder_limits.is_allowed(vote, :attempted(attempt))
      and every earlier in 0..at { result[earlier].letter != attempt.letter }
  }

  claim every attempt in result { vote.has_right_address(:attempted(attempt)) }

  var attempts = List<Attempt>()
  for letter in batch {
    tracked = vote.post_for(letter)
    if not tracked.is_due(letter, now) or reminders.is_unplanned(vote, letter) { continue }
    if attempts.any(attempt => attempt.letter == letter) { continue }
    address = tracked.mailboxes[letter.owner].address() else panic("a due letter has one")
    attempts.push(Attempt { id: tokens.new(), letter, address, at: now })
  }

  attempts
}

// A letter whose connection is turned away is saved as not sent, so it counts against nothing.
fn send_batch(
  edit saved: Journal,
  relay: mail.Relay,
  survey: letters.Survey,
  attempts: [Attempt],
) -> Batch {
  var batch = Batch { started: Clock.monotonic() }
  mails = attempts.map(attempt => letters.compose(saved.vote, survey, attempt))
  reports = tasks.map(mails, message => {
    report = send_one(relay, message)

    // The other lane has to know at once, since the rest of the batch may stall.
    if report.trouble is some(trouble) and trouble.is_turned_away() { Traffic.note_limit() }
    report
  })

  save_outcomes(edit saved, attempts, reports)
  for index, report in reports {
    trouble = report.trouble else {
      batch.taken += 1
      continue
    }

    if not trouble.is_turned_away() { fail RelayDown { reason: trouble.reason } }
    batch.turned_away.push(attempts[index].letter)
    batch.excuse = trouble.reason
    if trouble.stage is not :connect { batch.was_answered = true }
  }

  batch
}

fn save_outcomes(edit saved: Journal, attempts: [Attempt], reports: [Report]) {
  var events = List<Event>()
  for index, report in reports {
    events.push(:delivery(attempts[index].id, report.outcome, Clock.now()))
    if report.outcome is :bounced(reason) | :deferred(reason) {
      Log.line("a letter to {attempts[index].address} didn't go through: {reason}")
    }
  }

  as_cleanup(() => saved.record(events))
}

fn send_one(relay: mail.Relay, message: smtp.Mail) -> Report {
  sent = mail.send(relay, message, time_limits)
  (stage, code) = match sent {
    :accepted(receipt)
      | :partly_accepted(receipt)
      | :rejected(receipt)
      | :outcome_unknown(receipt)
      | :retry(receipt) => (receipt.stage, receipt.code)
  }

  // A refusal of MAIL FROM can't be the recipient's fault. Silence there can, since a relay may
  // hold its reply back until it has looked them up.
  is_sender_refused = stage is :sender and code >= 400
  match mail.verdict(sent) {
    :done(_) => Report { outcome: :accepted }
    :outcome_unknown(_) => Report { outcome: :unknown }
    :retry(_) | :busy(_) if tasks.is_canceled() => Report { outcome: :not_sent }
    :give_up(e, _) if not is_sender_refused => Report { outcome: :bounced(printable("{e}")) }
    :retry(e) if not is_sender_refused => Report { outcome: :deferred(printable("{e}")) }
    :give_up(e, _) | :retry(e) | :busy(e) => Report {
      outcome: :not_sent,
      trouble: Trouble { stage, reason: printable("{e}") },
    }
  }
}
