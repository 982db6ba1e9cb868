// The wording of the letters to owners.
import smtp
import ./agenda
import ./count { Count }
import ./plan { Plan }
import ./post { Attempt }
import ./stakes { Prospect }
import ./tokens
import ./vote { Answer, Dispute, Vote }

// Every letter starts with this, so that one that's quoted in a reply isn't read as the owner's.
pub const marker = "== Please write your answer above this line =="

// What letters say about the vote as a whole, worked out once for many of them.
pub data Survey { counts: List<Count>, prospects: List<Prospect> }

data Wording { heading: Text, body: Text }

pub fn compose(vote: Vote, survey: Survey, attempt: Attempt) -> smtp.Mail {
  plan = vote.plan
  owner = attempt.letter.owner
  name = plan.roll.owners[owner].name
  wording = match attempt.letter.topic {
    :receipt(answer) => receipt(vote, survey.counts, answer)
    :query(dispute) => query(vote, survey.counts, owner, vote.disputes[dispute])
    :reminder(_) => reminder(plan, survey.prospects[owner], vote.box.holders[owner])
    :ballot(_) => ballot(vote, owner)
    :notice(_) => notice(vote, survey.counts, owner)
  }

  ending = if vote.is_open_at(attempt.at) { how_to_answer(vote) } else { "Voting has closed.\n" }
  (_, some(domain)) = plan.sender.cut_last('@') else panic("an address has a domain")
  code = tokens.show_code(vote.post.mailboxes[owner].code)
  id = tokens.show_attempt(attempt.id)
  smtp.Mail {
    sender: mailbox(plan.title, plan.sender),
    to: [mailbox(name, attempt.address)],
    subject: "{plan.title}: {wording.heading} for {name} {code}",
    text: "{marker}\n\nDear {name},\n\n{wording.body}\n{ending}",
    message_id: "{id}@{domain}",
    headers: [
      // Some relays replace the Message-ID, so the id is here too.
      smtp.Header { name: "X-Quorum-Letter", value: id },
      smtp.Header { name: "Auto-Submitted", value: "auto-generated" },
    ],
  }
}

fn mailbox(name: Str, address: Str) -> smtp.Mailbox {
  parsed = smtp.Address.parse(address) else panic("addresses are checked as they come in")
  smtp.Mailbox { name, address: parsed }
}

fn ballot(vote: Vote, owner: Size) -> Wording {
  plan = vote.plan
  var body = "This is your ballot, as an owner of:\n"
  for index in vote.homes_by_owner[owner] {
    home = plan.roll.homes[index]
    body.add("  {home.name} (voting weight {home.weight})\n")
  }

  body.add("\nThe motions are:\n{list_motions(plan, vote.open_motions())}")
  body.add(
    "\nAnother owner can name you as their proxy by your id, {plan.roll.owners[owner].id}.\n"
  )
  Wording { heading: "ballot", body }
}

fn notice(vote: Vote, counts: [Count], owner: Size) -> Wording {
  open = vote.open_motions()
  body = """
    Too few homes took part in these motions by the closing time, so voting
    on them stays open until {vote.closing.show()}:
    {list_motions(vote.plan, open)}
    Any ballot or proxy that you've already given still counts.

    This is where you stand:
    {standing(vote, counts, owner, open)}
    """
  Wording { heading: "voting extended", body }
}

fn receipt(vote: Vote, counts: [Count], index: Size) -> Wording {
  answer = vote.answers[index]
  what = medium(answer)
  when = vote.plan.show_time(answer.arrived)
  earlier = agenda.overtaken_refusals(vote, index).map(each => earlier_refusal(vote, each))
  rest = not_counted(vote.plan, agenda.untold_closed_motions(vote, index))
    + earlier.join("")
    + "\nThis is where you stand:\n"
    + standing(vote, counts, answer.owner, vote.plan.all_motions())
    + closing_times(vote)
  match answer.content {
    :accepted(_) => Wording {
      heading: "receipt",
      body: "We recorded your {what} at {when}.\n{rest}",
    }
    :refused(reason) => {
      opening = if counted_only_on(vote, index) is some(words) {
        "Your {what} of {when} {words}"
      } else {
        "Nothing in your {what} of {when} was counted"
      }

      Wording { heading: "reply NOT counted", body: "{opening},\nbecause {reason}.\n{rest}" }
    }
  }
}

// Returns a line that names these closed motions, if there are any.
pub fn not_counted(plan: Plan, motions: [Size]) -> Text {
  if motions.is_empty() { return "" }
  "Not counted, as voting has closed on: {plan.show_ids(motions)}.\n"
}

fn closing_times(vote: Vote) -> Text {
  vote.closed_motions
    .map((motion, snapshot) => {
      "Voting on {vote.plan.motions[motion].id} closed at {snapshot.closing.show()}.\n"
    })
    .join("")
}

fn earlier_refusal(vote: Vote, index: Size) -> Text {
  answer = vote.answers[index]
  :refused(reason) = answer.content else panic("it was refused")
  when = vote.plan.show_time(answer.arrived)
  fate = counted_only_on(vote, index) else "wasn't counted"
  "\nYour earlier {medium(answer)} of {when} {fate},\nbecause {reason}.\n"
}

fn counted_only_on(vote: Vote, index: Size) -> Text? {
  remnant = try vote.remnant_of(index)
  "was counted only on {vote.plan.show_ids(remnant.motions)}"
}

fn medium(answer: Answer) -> Str {
  if answer.source is :paper { "paper form" } else { "email" }
}

fn query(vote: Vote, counts: [Count], owner: Size, dispute: Dispute) -> Wording {
  home = vote.plan.roll.homes[dispute.home]
  names = home.owners.map(each => vote.plan.roll.owners[each].name).join(", ")
  body = """
    The owners of {home.name} ({names})
    have voted in different ways, in person or by proxy, on:
    {list_motions(vote.plan, vote.only_open(dispute.motions))}
    A home has one vote. Please agree on it, and have whoever is changing
    their mind reply. If you still disagree at closing, the home counts as
    taking part, but its weight goes to neither side.

    This is where you stand:
    {standing(vote, counts, owner, vote.open_motions())}
    """
  Wording { heading: "question about {home.name}", body }
}

fn reminder(plan: Plan, prospect: Prospect, holder: Size?) -> Wording {
  motions = Set.of(prospect.stakes.map(stake => stake.motion)).keys()
  homes = Set.of(prospect.stakes.map(stake => stake.home)).keys()
  var body = """
    Too few homes have taken part so far in:
    {list_motions(plan, motions)}
    Any answer from you helps, even an abstention. As an owner or a proxy's
    holder, you can answer for these homes, which aren't counted yet:
    {homes.map(home => "  {plan.roll.homes[home].name}\n").join("")}
    """
  if holder is some(named) {
    body.add(
      "Your proxy to {plan.roll.owners[named].name} hasn't led to a vote on those motions.\n"
    )
  }

  Wording { heading: "reminder", body }
}

fn list_motions(plan: Plan, motions: [Size]) -> Text {
  motions.map(index => "  {plan.motions[index].id} - {plan.motions[index].text}\n").join("")
}

// Shows an owner their own ballots, and who votes for them, but never anyone else's choice.
fn standing(vote: Vote, counts: [Count], owner: Size, motions: [Size]) -> Text {
  owners = vote.plan.roll.owners
  var text = ""
  for index in motions {
    state = match counts[index].ends[owner] {
      :ballot(_, 0) =>
        "you voted {counts[index].voices[owner]?.name else panic("there's a ballot")}"
      :ballot(caster, _) => "{owners[caster].name} has voted for you by proxy"
      :silence(_, 0) => "you haven't voted"
      :silence(holder, _) => "your proxy is with {owners[holder].name}, who hasn't voted"
      :circle => "your proxy leads into a circle of proxies, so it casts no vote"
    }

    text.add("  {vote.plan.motions[index].id} - {state}\n")
  }

  if vote.box.holders[owner] is some(holder) {
    text.add("You've given your proxy to {owners[holder].name}.\n")
  }

  text
}

// No line here is itself an answer, so copying them unedited casts no vote.
fn how_to_answer(vote: Vote) -> Text {
  var text = "To vote, reply from this address and keep the subject. Write a line\n"
  text.add("for each motion, with one of the three words:\n")
  for motion in vote.open_motions() {
    text.add("  {vote.plan.motions[motion].id}: yes, no or abstain\n")
  }

  text + """

    To let another owner vote wherever you haven't, write:
      proxy: their full name, id or email address

    Your latest answer counts, and your own ballot overrides your proxy.
    To take back a ballot write "withdraw" as the word, and to end a proxy
    write "none" as the name. Your reply has to arrive before
    {vote.closing.show()}. Please don't forward this email.

    """
}
