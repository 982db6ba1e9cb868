// What the secretary reads while the vote is going on.
import unicode
import ./count { Count }
import ./reminders
import ./vote { Answer, Vote }

// Shows who has taken part, and not which way they've voted.
pub fn status(vote: Vote) -> Text {
  plan = vote.plan
  state = if vote.is_closed { "closed" } else { "closes" }
  counts = vote.counts()
  reminders_sent = reminders.times_reminded(plan, vote.reminders, vote.post).sum()
  "{plan.title}: {state} at {vote.closing.show()}\n{next_extension(vote)}\n"
    + participation(vote, counts)
    + "\nReminders sent: {reminders_sent} of {vote.reminders.total}\n"
    + section("Homes whose owners disagree", disputes(vote, counts))
    + section("Owners whose proxies lead into a circle", circles(vote, counts))
    + section("Owners that email isn't reaching", unreached(vote))
    + section("Owners whose last reply wasn't counted", refusals(vote))
    + section("Mail that was set aside", set_aside(vote))
}

// Returns a line on the extension that has been asked for, if there is one.
pub fn next_extension(vote: Vote) -> Text {
  extension = vote.next_extension else return ""
  "Motions that are short at {vote.closing.show()} stay open until {extension.closing.show()}.\n"
}

pub fn section(heading: Str, lines: [Text]) -> Text {
  if lines.is_empty() { "" } else { "\n{heading}:\n" + lines.map(line => "  {line}\n").join("") }
}

pub fn name_of(vote: Vote, owner: Size) -> Text {
  "{vote.plan.roll.owners[owner].name} ({vote.plan.roll.owners[owner].id})"
}

fn disputes(vote: Vote, counts: [Count]) -> List<Text> {
  var lines = List<Text>()
  for index, home in vote.plan.roll.homes {
    motions = vote.only_open(count.disputed_motions(counts, index))
    if not motions.is_empty() { lines.push("{home.name}, on {vote.plan.show_ids(motions)}") }
  }

  lines
}

fn circles(vote: Vote, counts: [Count]) -> List<Text> {
  open = vote.open_motions()
  var lines = List<Text>()
  for owner in 0..vote.plan.roll.owners.size {
    if open.any(motion => counts[motion].ends[owner] is :circle) {
      lines.push(name_of(vote, owner))
    }
  }

  lines
}

fn unreached(vote: Vote) -> List<Text> {
  var lines = List<Text>()
  for owner, mailbox in vote.post.mailboxes {
    trouble = if mailbox.addresses.is_empty() {
      "has no address, and needs paper"
    } else if mailbox.address() is none or vote.query_post.mailboxes[owner].address() is none {
      "every address has kept bouncing"
    } else {
      delivery = vote.post.deliveries.get(vote.post.ballot(owner)) else continue
      (:bounced(reason) | :deferred(reason)) = delivery.outcome else continue
      "the last try was to {delivery.attempt.address}: {reason}"
    }

    lines.push("{name_of(vote, owner)}: {trouble}")
  }

  lines
}

// The reason may quote a ballot, so it's left for the owner's receipt and the results.
fn refusals(vote: Vote) -> List<Text> {
  Map.of(vote.answers, answer => (answer.owner, answer)).filter_map((owner, answer) => {
    if answer.content is :refused(_) { "{name_of(vote, owner)}: {source_of(answer)}" } else { none }
  })
}

pub fn source_of(answer: Answer) -> Text {
  match answer.source {
    :paper => "on paper"
    :email(file, _) => "filed/{file}"
  }
}

pub fn set_aside(vote: Vote) -> List<Text> {
  vote.set_aside.map(((file, reason)) => "filed/{file}: {reason}")
}

fn participation(vote: Vote, counts: [Count]) -> Text {
  total = vote.plan.roll.total_weight()
  var rows: List<List<Text>> = [["Motion", "Taking part", "Needed", ""]]
  for index, motion in vote.plan.motions {
    taking_part = counts[index].tally.taking_part()
    needed = motion.quorum.needed(total)
    verdict = if vote.closed_motions.get(index) is some(snapshot) {
      "closed at {snapshot.closing.show()}"
    } else if taking_part < needed {
      "short by {needed - taking_part}"
    } else {
      "has its quorum"
    }

    rows.push([motion.id, "{taking_part} of {total}", "{needed}", verdict])
  }

  unicode.format_table(rows, [:left, :right, :right])
}
