// Takes a vote past a closing time at which an extension is waiting. Which motions stay open goes
// by all the mail from before that time, so whichever command comes first has to read it.
import io
import tasks
import ./inbox
import ./journal { Change, Journal }
import ./vote { Event, Vote }

// Mail that arrived just before closing gets this long to appear in the inbox.
pub const settling_time = 3s

// Like `Journal.change`, but `decide` is given the time, and the vote as it stands at that time. If
// the extension has to be decided first, that's saved with its events, and not at all if it fails.
pub fn change<E>(
  edit saved: Journal,
  folder: Path,
  decide: fn(Vote, Moment) -> List<Event> fails E,
) {
  saved.change(vote => {
    now = Clock.now()
    if not vote.is_undecided_at(now) { return decide(vote, now) }

    events = decision(vote, folder)
    events + decide(vote_after(vote, events), now)
  })
}

// Saves the decision if it's due, with no other change.
pub fn settle(edit saved: Journal, folder: Path) {
  if saved.vote.is_undecided_at(Clock.now()) { change(edit saved, folder, (_, _) => []) }
}

// Returns the vote as `change` would find it. A decision that isn't saved can come out another way
// next time, since the inbox can change. So `fixes_counts` saves it if it closes a motion, and
// nothing is saved otherwise.
pub fn look(folder: Path, fixes_counts: Bool = false) -> Vote {
  // Nothing is decided before the closing time, and all that's saved is the decision and its mail.
  claim before decision(vote, _) { last Clock.now() returned now and now >= vote.closing.at }
  claim before Journal.line_for(_, events) {
    fixes_counts and last decision(_, _) returned decided and events == decided
  }

  // Each motion that it gives as closed has closed in the journal.
  claim if succeeds and fixes_counts {
    last Journal.into_vote returned kept and every motion: Size {
      if result.closed_motions.has(motion) { kept.closed_motions.has(motion) }
    }
  }

  var saved = Journal.open(folder)
  if not saved.vote.is_undecided_at(Clock.now()) { return saved.into_vote() }

  preview = saved.change_and_return(vote => save_or_preview(vote, folder, fixes_counts))
  kept = saved.into_vote()
  preview else kept
}

// Gives either the decision to save, or the vote that it would lead to.
fn save_or_preview(vote: Vote, folder: Path, fixes_counts: Bool) -> Change<Vote?> {
  // Another command may have decided while we waited for the lock.
  if not vote.is_undecided_at(Clock.now()) { return Change { events: [], value: none } }

  events = decision(vote, folder)
  decided = vote_after(vote, events)
  closes_a_motion = decided.closed_motions.any((motion, _) => not vote.closed_motions.has(motion))
  if fixes_counts and closes_a_motion {
    Change { events, value: none }
  } else {
    Change { events: [], value: decided }
  }
}

// Returns the events that take in the mail from before closing, and begin or drop the extension.
// Call this under the journal's lock, so that each email is in either the vote or the inbox.
fn decision(vote: Vote, folder: Path) -> List<Event> {
  claim if succeeds {
    every event in result {
      event is :answered(_) | :set_aside(_, _) | :delivery(_, _, _) | :extension_decided
        and vote.has_right_address(event)
    }
  }

  pause = vote.closing.at + settling_time - Clock.now()
  if pause > 0s and tasks.sleep(pause) is not :woke { fail io.error(folder, :canceled) }

  inbox.make_folders(folder)
  var events = inbox.events_before_closing(vote, folder)
  events.push(:extension_decided)
  events
}

fn vote_after(vote: Vote, events: [Event]) -> Vote {
  var after = copy vote
  after.apply_all(events)
  after
}
