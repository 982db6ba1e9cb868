// What has happened to each letter and each owner's addresses, and so when to try next.
import json { Json }
import ./roll { Owner }

// The numbers tell one letter from another on the same topic.
pub type Topic =
  | ballot(issue: Size)
  | receipt(answer: Size)
  | query(dispute: Size)
  | reminder(round: Size)
  | notice(extension: Size)

pub data Letter { owner: Size, topic: Topic }

// An attempt is saved before it's made. Its id goes in the mail, so that a bounce can be traced.
pub data Attempt { id: Text, letter: Letter, address: Text, at: Moment }
pub Attempt is Json

pub type Outcome =
  | accepted                // the relay has it
  | unknown                 // the relay may have it
  | not_sent                // the relay couldn't be used
  | deferred(reason: Text)  // the relay put off this letter
  | bounced(reason: Text)

pub Outcome is Json

// A letter's latest attempt. `setbacks` counts the deferrals and unknown outcomes before it. The
// wait for a retry runs from `ended`, since a stalled attempt can itself take ten minutes. `issue`
// is the mailbox's at the time.
pub data Delivery { attempt: Attempt, outcome: Outcome, ended: Moment, setbacks: Size, issue: Size }

// `code` is the secret that marks this owner's replies, and `issue` counts the codes before it.
// Each bounce moves `turn` on to the next address. `generation` counts the changes of address, so
// that several letters bouncing together move it only once.
pub data Mailbox {
  addresses: List<Text>,
  code: Text,
  issue: Size = 0,
  turn: Size = 0,
  generation: Size = 0,
  resting_until: Moment? = none,
}

// The pause before each further pass through an owner's addresses.
const rests: [Duration; 3] = [1h, 12h, 72h]

const first_retry = 5m
const deferrals_per_bounce = 6

pub spec fn Mailbox.has_address(self, address: Str) -> Bool {
  any own in @addresses { own.equals_no_case_ascii(address) }
}

// Returns none if there's no address left to try.
pub fn Mailbox.address(self) -> Str? {
  if @turn >= @addresses.size * (rests.size + 1) { return none }
  @addresses[@turn % @addresses.size]
}

fn Mailbox.move_on(edit self, now: Moment) {
  @turn += 1
  @generation += 1
  is_new_pass = @turn % @addresses.size == 0 and @address() is not none
  @resting_until = if is_new_pass { now + rests[@turn / @addresses.size - 1] } else { none }
}

data Sending { letter: Letter, generation: Size }

pub type Post {
  pub readonly mailboxes: List<Mailbox>,
  pub readonly deliveries: Map<Letter, Delivery> = Map(),
  pub readonly owner_by_code: Map<Text, Size> = Map(),
  attempts: Map<Text, Sending> = Map(),
}
  claim every letter, delivery in @deliveries {
    if @mailboxes.get(letter.owner) is some(mailbox) { delivery.issue <= mailbox.issue }
  }

pub fn Post.new(owners: [Owner], codes: [Text]) -> Post {
  claim result.deliveries.size == 0 and result.mailboxes.size == owners.size
  claim every index, mailbox in result.mailboxes {
    mailbox.addresses == owners[index].addresses and mailbox.code == codes[index]
  }

  var post = Post { mailboxes: [] }
  for index, owner in owners {
    post.mailboxes.push(Mailbox { addresses: owner.addresses, code: codes[index] })
    post.owner_by_code[codes[index]] = index
  }

  post
}

// The old code stops working, since it may have gone to the wrong person.
pub fn Post.readdress(edit self, owner: Size, take addresses: List<Text>, take code: Text) {
  // Whatever became of a letter at the old addresses, it can go to the new ones at once. Only a
  // reminder is never repeated.
  claim every topic: Topic {
    every now: Moment {
      if (old addresses).size > 0 and topic is not :reminder(_) {
        @is_due(Letter { owner, topic }, now)
      }
    }
  }

  // No ballot drops out of anyone's trace.
  claim every other in 0..@mailboxes.size {
    if (old self).ballots_tried(other) returns before and @ballots_tried(other) returns after {
      every delivery in before { after.has(delivery) }
    }
  }

  was = @mailboxes[owner]
  @owner_by_code[code] = owner
  @mailboxes[owner] = Mailbox {
    addresses,
    code,
    issue: was.issue + 1,
    generation: was.generation + 1,
  }
}

// An address that the owner writes from works, so it's the one to use from now on.
pub fn Post.heard_from(edit self, owner: Size, address: Str) {
  edit mailbox = @mailboxes[owner]
  turn = roll.find_address(mailbox.addresses, address) else return
  if mailbox.address() != mailbox.addresses[turn] { mailbox.generation += 1 }
  mailbox.turn = turn
  mailbox.resting_until = none
}

// Skips the addresses that `ahead` has already given up on.
pub fn Post.keep_up_with(edit self, owner: Size, ahead: Mailbox) {
  edit mailbox = @mailboxes[owner]
  if mailbox.turn >= ahead.turn { return }
  mailbox.turn = ahead.turn
  mailbox.generation += 1
  mailbox.resting_until = ahead.resting_until
}

pub fn Post.ballot(self, owner: Size) -> Letter {
  Letter { owner, topic: :ballot(@mailboxes[owner].issue) }
}

// Returns the latest try of each of an owner's ballots that has had one, oldest ballot first.
pub fn Post.ballots_tried(self, owner: Size) -> List<Delivery> {
  claim every issue in 0..=@mailboxes[owner].issue {
    if @deliveries.get(Letter { owner, topic: :ballot(issue) }) is some(delivery) {
      result.has(delivery)
    }
  }

  issues = List<Size>.filled_by(@mailboxes[owner].issue + 1, issue => issue)
  issues.filter_map(issue => @deliveries.get(Letter { owner, topic: :ballot(issue) }))
}

// Returns the letter that an attempt was for.
pub fn Post.letter_of(self, id: Str) -> Letter? { @attempts.get(id)?.letter }

pub fn Post.may_have_arrived(self, letter: Letter) -> Bool {
  @deliveries.get(letter)?.outcome is some(:accepted | :unknown)
}

// Returns whether to try a letter now, supposing that it's still wanted.
pub fn Post.is_due(self, letter: Letter, now: Moment) -> Bool {
  // Reminders are limited, so one that may have arrived is never repeated. For the other letters, a
  // second copy is better than none.
  claim if letter.topic is :reminder(_) and @may_have_arrived(letter) { not result }

  mailbox = @mailboxes[letter.owner]
  if mailbox.address() is none { return false }
  if mailbox.resting_until is some(end) and now < end { return false }
  delivery = @deliveries.get(letter) else return true
  if delivery.issue != mailbox.issue and letter.topic is not :reminder(_) { return true }
  match delivery.outcome {
    :accepted => false
    :unknown if letter.topic is :reminder(_) => false
    :unknown | :deferred(_) => now >= delivery.ended + first_retry * (1 << delivery.setbacks)
    :not_sent | :bounced(_) => true
  }
}

pub fn Post.start(edit self, take attempt: Attempt) {
  letter = attempt.letter
  mailbox = @mailboxes[letter.owner]
  setbacks = match @deliveries.get(letter) {
    some(earlier) if earlier.issue != mailbox.issue => 0
    none | some(Delivery { outcome: :accepted | :bounced(_), .. }) => 0
    some(Delivery { outcome: :not_sent, setbacks: before, .. }) => before
    some(Delivery { outcome: :unknown | :deferred(_), setbacks: before, .. }) => before + 1
  }

  @attempts[attempt.id] = Sending { letter, generation: mailbox.generation }
  @deliveries[letter] = Delivery {
    ended: attempt.at,
    attempt,
    outcome: :unknown,
    setbacks,
    issue: mailbox.issue,
  }
}

// Notes the relay's reply to an attempt, or a bounce that came back by mail.
pub fn Post.finish(edit self, id: Str, take outcome: Outcome, now: Moment) {
  // Only a new attempt can make a letter count as sent.
  claim every letter: Letter {
    if @may_have_arrived(letter) { (old self).may_have_arrived(letter) }
  }

  sending = @attempts.get(id) else panic("an attempt is saved before its outcome")
  edit delivery = @deliveries.get(sending.letter) else panic("an attempt has a delivery")
  if outcome is :deferred(reason) and delivery.setbacks + 1 >= deferrals_per_bounce {
    outcome = :bounced(copy reason)
  }

  edit mailbox = @mailboxes[sending.letter.owner]
  if outcome is :bounced(_) and sending.generation == mailbox.generation { mailbox.move_on(now) }

  // A bounce can come back before the relay's own reply has been saved.
  is_news =
    delivery.outcome is :unknown or (outcome is :bounced(_) and delivery.outcome is not :bounced(_))
  if delivery.attempt.id == id and is_news {
    delivery.outcome = outcome
    delivery.ended = now
  }
}
