// The results of the closed motions, and a trace of how each home came to count as it did.
import unicode
import ./count { Count, Standing }
import ./instructions { Instruction }
import ./post { Delivery }
import ./reminders
import ./report { name_of }
import ./roll { Owner }
import ./sealed
import ./vote { Answer, Vote }

// A longer chain of proxies is cut short. The rest of it is in the traces of its owners' homes.
const max_links_shown = 6

pub fn summary(vote: Vote) -> Text {
  plan = vote.plan
  total = plan.roll.total_weight()
  var rows: List<List<Text>> = [
    ["Motion", "Outcome", "Taking part", "Needed", "Yes", "No", "Abstain", "Disputed", "Absent"],
  ]
  var notes = ""
  for index, counted in vote.counts() {
    if not vote.has_result(index) { continue }
    motion = plan.motions[index]
    tally = counted.tally
    needed = motion.quorum.needed(total)
    weights = [
      tally.taking_part(),
      needed,
      tally.yes,
      tally.no,
      tally.abstain,
      tally.disputed,
      tally.absent,
    ]
    var row: List<Text> = [motion.id, motion.outcome(tally).text]
    rows.push(row + weights.map(weight => "{weight}"))

    notes.add("{motion.id} - {motion.text}\n")
    if vote.extensions > 0 {
      closing = vote.closed_motions.get(index)?.closing else vote.closing
      notes.add("  Voting on it closed at {closing.show()}.\n")
    }

    if tally.taking_part() >= needed {
      cast = tally.yes + tally.no
      notes.add(
        "  To pass it needed {max(motion.approval.needed(cast), 1)} yes, of the {cast} cast yes or no.\n"
      )
    }

    if tally.taking_part() - tally.disputed < needed <= tally.taking_part() {
      notes.add("  Its quorum rests on homes whose owners disagreed.\n")
    }
  }

  alignments: [unicode.Align] = [
    :left,
    :left,
    :right,
    :right,
    :right,
    :right,
    :right,
    :right,
    :right,
  ]
  "{heading(vote, total)}\n{unicode.format_table(rows, alignments)}\n{notes}"
}

fn heading(vote: Vote, total: Int) -> Text {
  plan = vote.plan
  closing = vote.closing.show()
  if vote.is_closed {
    return "{plan.title}: closed at {closing}, total weight {total}\n"
  }

  "{plan.title}: results so far, total weight {total}\n"
    + "Still to come: {plan.show_ids(vote.open_motions())}, closing at {closing}.\n"
}

pub fn with_traces(vote: Vote) -> Text {
  counts = vote.counts()
  histories = histories_by_owner(vote)
  var text = summary(vote)
  for index, home in vote.plan.roll.homes {
    text.add("\n{home.name} (weight {home.weight})\n")
    for motion, counted in counts {
      if not vote.has_result(motion) { continue }
      text.add("  {vote.plan.motions[motion].id}: {show_standing(counted.standings[index])}\n")
      for owner in home.owners {
        text.add("    {name_of(vote, owner)}: {show_voice(vote, motion, counted, owner)}\n")
      }
    }

    for owner in home.owners { text.add(histories[owner]) }
  }

  text + report.section("Mail that was set aside", report.set_aside(vote))
}

fn show_standing(standing: Standing) -> Text {
  match standing {
    :voted(choice) => choice.name.upper_ascii()
    :disputed => "DISPUTED"
    :absent => "ABSENT"
  }
}

fn show_voice(vote: Vote, motion: Size, counted: Count, owner: Size) -> Text {
  owners = vote.plan.roll.owners
  holders = vote.box_for(motion).holders
  voice = counted.voices[owner]?.name else "no vote"
  match (counted.ends[owner], holders[owner]) {
    (:ballot(_, 0), none) => "{voice}, by own ballot"
    (:ballot(_, 0), some(holder)) =>
      "{voice}, by own ballot, overriding a proxy to {owners[holder].id}"
    (:ballot(caster, _), _) => "{voice}, by proxy {show_chain(owners, holders, owner, caster)}"
    (:silence(_, 0), _) => voice
    (:silence(holder, _), _) =>
      "{voice}, as proxy {show_chain(owners, holders, owner, holder)} wasn't used"
    (:circle, _) => "{voice}, as proxy {show_chain(owners, holders, owner, none)} runs in a circle"
  }
}

// Follows the proxies from `owner` to `end`, or with no end, until an owner comes up again.
fn show_chain(owners: [Owner], holders: [Size?], owner: Size, end: Size?) -> Text {
  var text = copy owners[owner].id, visited = List<Size>(), at = owner
  while end != at and not visited.has(at) {
    if visited.size == max_links_shown {
      return if end is some(last) { "{text} > ... > {owners[last].id}" } else { "{text} > ..." }
    }

    visited.push(at)
    at = holders[at] else panic("a chain goes on until its end")
    text.add(" > {owners[at].id}")
  }

  text
}

// Says how each owner was reached, and lists all that they sent, including what was replaced.
fn histories_by_owner(vote: Vote) -> List<Text> {
  times = reminders.times_reminded(vote.plan, vote.reminders, vote.post)
  var histories = List.filled_by(times.size, owner => {
    "  {name_of(vote, owner)}: {show_ballots(vote, owner)}, {times[owner].with_noun("reminder", "reminders")}\n"
  })

  for index, answer in vote.answers {
    histories[answer.owner].add("    {show_answer(vote, index)}\n")
  }

  histories
}

fn show_ballots(vote: Vote, owner: Size) -> Text {
  tried = vote.post.ballots_tried(owner)
  if tried.is_empty() { return "no ballot emailed" }
  tried.map(each => show_delivery(each) + show_missed(vote, each.attempt.at)).join(", then ")
}

// Names the motions that had closed by the time that a ballot was tried.
fn show_missed(vote: Vote, tried: Moment) -> Text {
  missed = vote.plan.all_motions().filter(motion => {
    vote.closed_motions.get(motion) is some(snapshot) and snapshot.closing.at <= tried
  })

  if missed.is_empty() { "" } else { " (after {vote.plan.show_ids(missed)} closed)" }
}

fn show_delivery(delivery: Delivery) -> Text {
  address = delivery.attempt.address
  match delivery.outcome {
    :accepted => "ballot sent to {address}"
    :unknown => "ballot may have been sent to {address}"
    :not_sent | :deferred(_) => "ballot couldn't be sent to {address}"
    :bounced(_) => "ballot bounced from {address}"
  }
}

fn show_answer(vote: Vote, index: Size) -> Text {
  plan = vote.plan
  answer = vote.answers[index]
  said = match answer.content {
    :accepted(lines) => show_lines(vote, index, lines)
    :refused(reason) => if vote.remnant_of(index) is some(remnant) {
      lines = show_lines(vote, index, remnant.said)
      "{lines}, counted only on {plan.show_ids(remnant.motions)}, because {reason}"
    } else {
      "not counted, because {sealed.show_reason(vote, reason)}"
    }
  }

  "{said} [dated {plan.show_time(answer.dated)}, arrived {plan.show_time(answer.arrived)}, {report.source_of(answer)}]"
}

fn show_lines(vote: Vote, index: Size, lines: [Instruction]) -> Text {
  lines
    .map(line => {
      mark = if vote.is_passed_over(index, line) { " (too late)" } else { "" }
      "{sealed.show_line(vote, line)}{mark}"
    })
    .join("; ")
}
