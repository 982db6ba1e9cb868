// The whole state of a vote. It changes only by events, which the journal saves and replays.
import json { Json }
import ./ballot_box { BallotBox }
import ./count { Count }
import ./instructions { Instruction, Subject }
import ./last_word { last_word }
import ./plan { Closing, Extension, Plan, Reminders }
import ./reminder_limits
import ./proxies
import ./refusal
import ./roll
import ./stakes
import ./post { Attempt, Letter, Mailbox, Outcome, Post }

pub type Source = paper | email(file: Text, from: Text)

// A refusal's `reason` has to come from the module refusal, which also reads it back.
pub type Content = accepted(List<Instruction>) | refused(reason: Text)

// An answer that's known to come from this owner. `dated` is when they wrote it.
pub data Answer { owner: Size, source: Source, arrived: Moment, dated: Moment, content: Content }

// A stranger's reply is one that was refused for its address or an old code, or was cancelled.
pub type Reception = accepted | refused | strangers

pub fn Content.reception(self) -> Reception {
  :refused(reason) = self else return :accepted
  match refusal.kind_of(reason) {
    :cancelled | :old_code | :wrong_address => :strangers
    :no_answer | :other => :refused
  }
}

pub fn Answer.is_cancelled(self) -> Bool {
  @content is :refused(reason) and refusal.kind_of(reason) is :cancelled
}

// Returns whether this is an accepted email of the owner's that came from none of these addresses.
pub fn Answer.is_from_outside(self, owner: Size, addresses: [Text]) -> Bool {
  @owner == owner
    and @content is :accepted(_)
    and @source is :email(_, from)
    and roll.find_address(addresses, from) is none
}

// The motions on which a home's owners disagree. With none, it says that they've settled it.
pub data Dispute { home: Size, motions: List<Size> }

// The owners who were picked for a round of reminders. An extension's rounds are numbered
// on from the plan's.
pub data Round { number: Size, owners: List<Size> }

pub type Event =
  | answered(Answer)
  | set_aside(file: Text, reason: Text)
  | disputed(Dispute)
  | round(Round)
  | readdressed(owner: Size, addresses: List<Text>, code: Text)
  | cancelled(owner: Size, at: Moment)  // their replies from addresses that they no longer have
  | attempted(Attempt)
  | delivery(attempt: Text, outcome: Outcome, at: Moment)
  | extension_asked(Extension)
  | extension_decided  // the closing time has passed, and the mail from before it is in
  | closed

pub Event is Json { is_saved = true }

// `codes` has a secret for each owner.
pub data Opening { plan: Plan, codes: List<Text> }
pub Opening is Json { is_saved = true }

// How things stood when a motion closed and others stayed open. It's counted from this ever after.
pub type Snapshot {
  pub readonly closing: Closing,
  pub readonly answers: List<Answer>,
  pub readonly box: BallotBox,
}
  claim every answer in @answers {
    answer.content is :refused(_) or answer.arrived < @closing.at
  }
  claim every owner: Size {
    every subject: Subject {
      @box.word(owner, subject) == last_word(@answers, owner, subject)
    }
  }

// `revision` counts the events that may put a list of letters out of date. It leaves out disputes,
// which are saved by the task that sends queries, and mustn't disturb any other. `filed` names the
// emails that are in `answers` or `set_aside`.
//
// `closing` and `reminders` are the plan's, until an extension begins. `next_extension` is one that
// has been asked for, and `extensions` counts those that have begun. `box` goes on changing for
// every motion, so read a motion's ballots through `box_for`.
//
// Whether owners are queried depends on which way they vote. So queries are tracked in
// `query_post`, where their bounces can't affect a reminder, and every other letter in `post`.
pub type Vote {
  pub readonly plan: Plan,
  pub readonly closing: Closing,
  pub readonly reminders: Reminders,
  pub readonly next_extension: Extension? = none,
  pub readonly extensions: Size = 0,
  pub readonly closed_motions: Map<Size, Frozen<Snapshot>> = Map(),
  pub readonly homes_by_owner: List<List<Size>>,
  pub readonly box: BallotBox,
  pub readonly post: Post,
  pub readonly query_post: Post,
  pub readonly revision: Size = 0,
  pub readonly answers: List<Answer> = [],
  pub readonly set_aside: List<(Text, Text)> = [],
  pub readonly filed: Set<Text> = Set(),
  pub readonly disputes: List<Dispute> = [],
  pub readonly latest_dispute_by_home: Map<Size, Size> = Map(),
  pub readonly rounds: List<Round> = [],
  pub readonly is_closed: Bool = false,
}
  claim @box.ballots.size == @plan.motions.size and @box.holders.size == @plan.roll.owners.size

  claim every _, snapshot in @closed_motions {
    snapshot.box.ballots.size == @plan.motions.size
      and snapshot.box.holders.size == @plan.roll.owners.size
  }

  // Every answer that was accepted arrived before the closing time.
  claim every answer in @answers {
    answer.content is :refused(_) or answer.arrived < @closing.at
  }

  // What stands for an owner is the latest that they said in an accepted answer, and nothing else.
  claim every owner: Size {
    every subject: Subject {
      @box.word(owner, subject) == last_word(@answers, owner, subject)
    }
  }

  // Queries go to the same addresses as other letters, though they may be further through them.
  claim @query_post.mailboxes.size == @post.mailboxes.size
    and every owner, mailbox in @post.mailboxes {
      mailbox.addresses == @query_post.mailboxes[owner].addresses
    }

pub fn Vote.new(take opening: Opening) -> Vote {
  claim result.answers.size == 0
    and not result.is_closed
    and identical(result.plan, old opening.plan)
    and result.closing.at == result.plan.closes
    and result.reminders == result.plan.reminders
    and result.closed_motions.size == 0
    and result.next_extension is none

  claim every owner, mailbox in result.post.mailboxes {
    mailbox.addresses == result.plan.roll.owners[owner].addresses
      and mailbox.code == (old opening).codes[owner]
  }

  claim reminder_limits.is_on_track(result) by { reminder_limits.starts_on_track(result) }

  box = BallotBox.new(opening.plan.motions.size, opening.plan.roll.owners.size)
  mail = Post.new(opening.plan.roll.owners, opening.codes)
  Vote {
    closing: Closing { at: opening.plan.closes, utc_offset: opening.plan.utc_offset },
    reminders: opening.plan.reminders,
    homes_by_owner: opening.plan.roll.homes_by_owner(),
    box,
    post: mail,
    query_post: mail,
    plan: opening.plan,
  }
}

pub fn Vote.is_open_at(self, moment: Moment) -> Bool { not @is_closed and moment < @closing.at }

// Returns whether the closing time has passed, with an extension that's yet to begin or be dropped.
pub fn Vote.is_undecided_at(self, moment: Moment) -> Bool {
  @next_extension is not none and moment >= @closing.at
}

// Returns the motions that no earlier closing time has closed.
pub fn Vote.open_motions(self) -> List<Size> {
  claim every motion: Size {
    result.has(motion) == (motion < @plan.motions.size and not @closed_motions.has(motion))
  }

  claim result == @plan.all_motions().filter(motion => not @closed_motions.has(motion))

  @only_open(@plan.all_motions())
}

pub fn Vote.only_open(self, motions: [Size]) -> List<Size> {
  motions.filter(motion => not @closed_motions.has(motion))
}

// A motion has no result until an extension leaves it closed, or the whole vote is closed.
pub fn Vote.has_result(self, motion: Size) -> Bool { @is_closed or @closed_motions.has(motion) }

pub fn Vote.box_for(self, motion: Size) -> read BallotBox {
  from self

  if @closed_motions.get(motion) is some(snapshot) { snapshot.box } else { @box }
}

// Returns whether a line of the answer at `index` is on a motion that had already closed.
pub fn Vote.is_passed_over(self, index: Size, instruction: Instruction) -> Bool {
  instruction is :ballot(motion, _)
    and @closed_motions.get(motion) is some(snapshot)
    and snapshot.answers.size <= index
}

// Returns the closed motions that the answer at `index` has lines on, in the plan's order.
pub fn Vote.passed_over(self, index: Size) -> List<Size> {
  :accepted(said) = @answers[index].content else return []
  said
    .filter(line => @is_passed_over(index, line))
    .filter_map(line => if line is :ballot(motion, _) { motion } else { none })
    .sorted()
}

// Returns the open motions, and then the proxy, on which a later answer stands over this one.
pub fn Vote.outranked(self, answer: Answer) -> List<Subject> {
  claim every subject: Subject {
    result.has(subject)
      == (answer.content is :accepted(said)
        and said.any(line => line.subject() == subject)
        and (if subject is :motion(motion) { @open_motions().has(motion) })
        and last_word(@answers, answer.owner, subject) is some(word)
        and word.dated > answer.dated)
  }

  :accepted(said) = answer.content else return []
  subjects = @open_motions().map(motion => Subject.motion(motion)) + [:proxy]
  subjects.filter(subject => {
    said.any(line => line.subject() == subject)
      and @box.has_later_word(answer.owner, subject, answer.dated)
  })
}

// What a cancelled reply said, and the closed motions that it still counts on.
pub data Remnant { said: List<Instruction>, motions: List<Size> }

// Returns none unless the refused answer at `index` counted on a motion as that closed.
pub fn Vote.remnant_of(self, index: Size) -> Remnant? {
  var remnant = Remnant { said: [], motions: [] }
  for motion in 0..@plan.motions.size {
    some(:accepted(said)) = @closed_motions.get(motion)?.answers.get(index)?.content else continue
    if said.any(line => line is :proxy(_) or line.subject() == :motion(motion)) {
      remnant.said = said
      remnant.motions.push(motion)
    }
  }

  if remnant.motions.is_empty() { none } else { remnant }
}

// Returns whether an answer that's taken in now is too late for all that it says.
pub fn Vote.is_late(self, answer: Answer) -> Bool {
  not @is_open_at(answer.arrived) or (answer.content is :accepted(said) and @is_all_closed(said))
}

pub fn Vote.is_all_closed(self, said: [Instruction]) -> Bool {
  not said.is_empty()
    and said.all(line => line is :ballot(motion, _) and @closed_motions.has(motion))
}

// An email counts only if it's from one of its owner's addresses, and their letters, which have
// their code, go to no other.
pub spec fn Vote.has_right_address(self, event: Event) -> Bool {
  match event {
    :answered(Answer { owner, source: :email(_, from), content: :accepted(_), .. }) =>
      @post.mailboxes.get(owner) is some(mailbox) and mailbox.has_address(from)
    :attempted(attempt) => @post.mailboxes.get(attempt.letter.owner) is some(mailbox)
      and mailbox.addresses.has(attempt.address)
    else => true
  }
}

pub spec fn has_same_addresses(a: Vote, b: Vote) -> Bool {
  a.post.mailboxes.size == b.post.mailboxes.size and every owner, mailbox in a.post.mailboxes {
    mailbox.addresses == b.post.mailboxes[owner].addresses
  }
}

// Cancelling refuses the owner's accepted emails from other addresses, and touches no other answer.
pub spec fn after_cancelling(answers: [Answer], owner: Size, mailbox: Mailbox) -> [Answer] {
  answers.map(answer => match (answer.source, answer.content) {
    (:email(_, from), :accepted(_))
      if answer.owner == owner and not mailbox.has_address(from) => Answer {
        ..answer,
        content: :refused(refusal.cancelled),
      }
    else => answer
  })
}

// The homes that take part in a motion, whichever way they vote, meet its quorum.
pub spec fn Vote.is_quorate(self, motion: Size) -> Bool {
  homes = @plan.roll.homes
  motion < @plan.motions.size
    and @plan.motions[motion].quorum.is_met(
      count.weight_present(
        homes,
        proxies.follow(count.has_voted(@box.ballots[motion]), @box.holders),
      ),
      homes.sum(home => home.weight),
    )
}

pub spec fn Vote.says_only_closed(self, answer: Answer) -> Bool {
  answer.content is :accepted(said)
    and said.size > 0
    and every line in said { line is :ballot(motion, _) and @closed_motions.has(motion) }
}

pub spec fn Vote.begins_extension(self) -> Bool {
  @next_extension is not none and not @is_closed and any motion in 0..@plan.motions.size {
    not @closed_motions.has(motion) and not @is_quorate(motion)
  }
}

// The motions that had their quorum have closed, on the answers as they stood, and the others have
// the new time. The reminders have been added, and no earlier round has anyone left to remind.
pub spec fn is_extension_of(vote: Vote, was: Vote) -> Bool {
  extension = was.next_extension else return false
  earlier = was.reminders.rounds.size
  vote.closing == extension.closing
    and vote.extensions == was.extensions + 1
    and vote.reminders.total == was.reminders.total + extension.reminders.total
    and vote.reminders.per_owner == was.reminders.per_owner + extension.reminders.per_owner
    and vote.reminders.rounds == was.reminders.rounds + extension.reminders.rounds
    and vote.rounds
      == was.rounds + (if earlier > 0 { [Round { number: earlier - 1, owners: [] }] } else { [] })
    and every motion: Size {
      match (was.closed_motions.get(motion), vote.closed_motions.get(motion)) {
        (some(before), after) => after is some(kept) and identical(kept, before)
        (none, none) => not was.is_quorate(motion)
        (none, some(snapshot)) => was.is_quorate(motion)
          and snapshot.closing == was.closing
          and snapshot.answers == was.answers
          and identical(snapshot.box, was.box)
      }
    }
}

pub fn Vote.post_for(self, letter: Letter) -> read Post {
  from self

  if letter.topic is :query(_) { @query_post } else { @post }
}

pub fn Vote.find_owners(self, words: Str) -> List<Size> {
  @plan.roll.find_owners(@post.mailboxes, words)
}

pub fn Vote.has_attempt(self, id: Str) -> Bool {
  @post.letter_of(id) is not none or @query_post.letter_of(id) is not none
}

pub fn Vote.apply(edit self, take event: Event) {
  // Only an answer or a cancellation that comes in time changes a ballot or a proxy, and closing is
  // final.
  claim identical(@box, old @box)
    or (old event is :answered(answer) and answer.arrived < old @closing.at and not old @is_closed)
    or (old event is :cancelled(_, at) and at < @closing.at and not old @is_closed)
  claim @is_closed == (old @is_closed or old event is :closed)
  claim identical(@plan, old @plan)

  // Only an extension that was asked for moves the closing time, adds reminders or closes a motion
  // early.
  claim if old event is :extension_decided and (old self).begins_extension() {
    is_extension_of(self, old self)
  } else {
    @closing == old @closing
      and @extensions == old @extensions
      and @reminders == old @reminders
      and identical(@closed_motions, old @closed_motions)
      and @rounds == if old event is :round(round) { old @rounds + [round] } else { old @rounds }
  }

  claim @next_extension == match old event {
    :extension_asked(extension) => some(extension)
    :extension_decided => none
    else => old @next_extension
  }

  // An answer that arrives in time is kept as it is, unless all its lines are on closed motions. No
  // answer is ever made up or lost, and only cancelling alters one.
  claim if old event is :answered(answer) {
    @answers.size == old @answers.size + 1
      and (old @answers).is_prefix_of(@answers)
      and if answer.arrived < @closing.at and not old @is_closed and not @says_only_closed(answer) {
        @answers.last() == answer
      } else {
        @answers.last()?.content is some(:refused(_))
      }
  } else if old event is :cancelled(owner, at) and at < @closing.at and not old @is_closed {
    @post.mailboxes.get(owner) is some(mailbox)
      and @answers == after_cancelling(old @answers, owner, mailbox)
  } else {
    @answers == old @answers
  }

  // A refused answer changes no ballot or proxy, and no answer changes another owner's.
  claim if old event is :answered(answer) and answer.content is :refused(_) {
    identical(@box, old @box)
  }

  claim if old event is :answered(answer) {
    every other, holder in old @box.holders {
      other == answer.owner
        or (@box.holders[other] == holder and every motion, ballots in old @box.ballots {
          @box.ballots[motion][other] == ballots[other]
        })
    }
  }

  // Only the secretary changes an owner's addresses or code, and the old ones are then gone.
  claim @post.mailboxes.size == old @post.mailboxes.size
    and every owner, mailbox in @post.mailboxes {
      was = (old @post.mailboxes)[owner]
      if old event is :readdressed(changed, addresses, code) and changed == owner {
        mailbox.addresses == addresses and mailbox.code == code
      } else {
        mailbox.addresses == was.addresses and mailbox.code == was.code
      }
    }

  claim if old event is :disputed(_) | :cancelled(_, _) | :extension_decided {
    identical(@post, old @post)
  }

  // A reminder counts as sent from when it's tried, and until that very try is known to have
  // failed.
  claim every owner: Size {
    every round: Size {
      letter = Letter { owner, topic: :reminder(round) }
      had_gone = reminder_limits.has_gone(old @post, owner, round)
      has_gone = reminder_limits.has_gone(@post, owner, round)
      match old event {
        :attempted(attempt) if attempt.letter == letter => has_gone
        :delivery(id, :not_sent | :deferred(_) | :bounced(_), _)
          if (old @post.deliveries).get(letter)?.attempt.id == id => had_gone or not has_gone
        else => has_gone == had_gone
      }
    }
  }

  if event is not :attempted(_) | :delivery(_, _, _) | :disputed(_) { @revision += 1 }
  match take event {
    :answered(answer) => @add_answer(answer)
    :set_aside(file, reason) => {
      @filed.add(file)
      @set_aside.push((file, reason))
    }
    :disputed(dispute) => {
      @latest_dispute_by_home[dispute.home] = @disputes.size
      @disputes.push(dispute)
    }
    :round(round) => @rounds.push(round)
    :readdressed(owner, addresses, code) => {
      @post.readdress(owner, addresses, code)
      @query_post.readdress(owner, addresses, code)
    }
    :cancelled(owner, at) => if @is_open_at(at) { @cancel(owner) }
    :attempted(attempt) if attempt.letter.topic is :query(_) => @query_post.start(attempt)
    :attempted(attempt) => @post.start(attempt)
    :delivery(attempt, outcome, at) => @add_delivery(attempt, outcome, at)
    :extension_asked(extension) => @next_extension = extension
    :extension_decided => @decide_extension()
    :closed => @is_closed = true
  }
}

pub fn Vote.apply_all(edit self, take events: List<Event>) {
  claim Vote.apply.calls.size == (old events).size
  claim if (old events).is_empty() { identical(self, old self) }
  claim if (old events).all(event => event is not :readdressed(_, _, _)) {
    has_same_addresses(self, old self)
  }

  claim if reminder_limits.is_on_track(old self)
      and reminder_limits.may_follow(old self, old events) {
    reminder_limits.is_on_track(self)
  }

  spec all = events
  spec is_fair = reminder_limits.is_on_track(self) and reminder_limits.may_follow(self, events)
  for at, event in take events {
    invariant if is_fair {
      reminder_limits.is_on_track(self)
        and every later in at..all.size { reminder_limits.is_allowed(self, all[later]) }
    }

    spec before = self
    @apply(event)
    prove if is_fair { reminder_limits.is_on_track(self) } by {
      reminder_limits.stays_on_track(before, self, all[at])
    }
  }
}

// Begins the extension if any motion is short, and otherwise drops it.
fn Vote.decide_extension(edit self) {
  claim if (old self).begins_extension() {
    is_extension_of(self, old self)
  } else {
    identical(self, Vote { ..old self, next_extension: none })
  }

  claim @next_extension is none

  open = @open_motions()
  quorate = open.filter(motion => @has_quorum(motion))
  extension = @next_extension.take() else return
  if @is_closed or open.all(motion => quorate.has(motion)) { return }
  if extension.closing.at <= @closing.at { panic("an extension is checked before it's saved") }

  snapshot = Frozen.of(Snapshot { closing: @closing, answers: @answers, box: @box })
  for at, motion in quorate {
    invariant every other: Size {
      if quorate[..at].has(other) {
        @closed_motions.get(other) is some(kept) and identical(kept, snapshot)
      } else {
        identical(@closed_motions.get(other), (old @closed_motions).get(other))
      }
    }

    @closed_motions[motion] = snapshot
  }

  prove every motion: Size {
    quorate.has(motion) == (not (old @closed_motions).has(motion) and (old self).is_quorate(motion))
  }

  @closing = extension.closing
  @extensions += 1

  // The earlier rounds lapse, as if the last of them had picked nobody.
  earlier = @reminders.rounds.size
  if earlier > 0 { @rounds.push(Round { number: earlier - 1, owners: [] }) }
  @reminders.add(extension.reminders)
}

// This goes by who has voted, and not how.
fn Vote.has_quorum(self, motion: Size) -> Bool {
  claim result == @is_quorate(motion)

  ends = proxies.follow(count.has_voted(@box.ballots[motion]), @box.holders)
  stakes.short_by(@plan, motion, ends) <= 0
}

fn Vote.add_answer(edit self, take answer: Answer) {
  if @is_late(answer) {
    answer.content = :refused(refusal.late)
  } else if answer.content is :accepted(said) {
    @box.put_all(answer.owner, said, answer.dated)
    if answer.source is :email(_, from) {
      @post.heard_from(answer.owner, from)
      @query_post.heard_from(answer.owner, from)
    }
  }

  if answer.source is :email(file, _) { @filed.add(file) }
  @answers.push(answer)
}

fn Vote.cancel(edit self, owner: Size) {
  claim identical(self, Vote { ..old self, answers: @answers, box: @box })
  claim owner < @post.mailboxes.size
    and @answers == after_cancelling(old @answers, owner, @post.mailboxes[owner])

  addresses = @post.mailboxes[owner].addresses
  for edit answer in @answers {
    if answer.is_from_outside(owner, addresses) { answer.content = :refused(refusal.cancelled) }
  }

  // The box is filled afresh, so that whatever those replies replaced stands again.
  @box = box_of(@plan, @answers)
}

fn box_of(plan: Plan, answers: [Answer]) -> BallotBox {
  claim result.ballots.size == plan.motions.size and result.holders.size == plan.roll.owners.size
  claim every owner: Size {
    every subject: Subject {
      result.word(owner, subject) == last_word(answers, owner, subject)
    }
  }

  var box = BallotBox.new(plan.motions.size, plan.roll.owners.size)
  for answer in answers {
    if answer.content is :accepted(said) { box.put_all(answer.owner, said, answer.dated) }
  }

  box
}

fn Vote.add_delivery(edit self, attempt: Str, take outcome: Outcome, at: Moment) {
  letter = @post.letter_of(attempt) else return @query_post.finish(attempt, outcome, at)
  @post.finish(attempt, outcome, at)
  @query_post.keep_up_with(letter.owner, @post.mailboxes[letter.owner])
}

// Returns a count for each motion.
pub fn Vote.counts(self) -> List<Count> {
  claim result.size == @plan.motions.size
  claim every motion, counted in result {
    box = @box_for(motion)
    counted == count.count(@plan.roll.homes, box.ballots[motion], box.holders)
  }

  List.filled_by(@plan.motions.size, motion => {
    box = @box_for(motion)
    count.count(@plan.roll.homes, box.ballots[motion], box.holders)
  })
}
