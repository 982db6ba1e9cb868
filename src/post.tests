import ./samples { hour }

const ballot = Letter { owner: 0, topic: :ballot(0) }
const reminder = Letter { owner: 0, topic: :reminder(0) }

fn post_to(take addresses: List<Text>) -> Post {
  Post.new([Owner { id: "ann", name: "Ann", addresses }], ["code"])
}

// Returns the attempt's id.
fn Post.attempt(edit self, letter: Letter, outcome: Outcome, now: Moment) -> Text {
  id = "{@attempts.size}"
  @start(Attempt { id, letter, address: @mailboxes[0].address() else panic("it was due"), at: now })
  @finish(id, outcome, now)
  id
}

// Sends the ballot whenever it's due over ten days, and lists the minutes and addresses.
fn schedule(take post: Post, outcome: Outcome) -> List<(Int, Text)> {
  var tries = List<(Int, Text)>()
  for minute in 0..14_400 {
    now = hour(0) + 1m * minute
    while post.is_due(ballot, now) {
      tries.push((minute, copy (post.mailboxes[0].address() else "")))
      _ = post.attempt(ballot, outcome, now)
    }
  }

  tries
}

test "a bounce moves to the next address at once, and then all are retried three times" {
  expect schedule(post_to(["a", "b"]), :bounced("no")) == [0, 60, 780, 5100].flat_map(
    minute => List<(Int, Text)>.filled_by(2, at => (minute, copy ["a", "b"][at]))
  )
}

test "an address that keeps being deferred counts as bounced" {
  expect schedule(post_to(["a", "b"]), :deferred("later")).first_items(7)
    == [(0, "a"), (5, "a"), (15, "a"), (35, "a"), (75, "a"), (155, "a"), (155, "b")]
}

test "a letter is sent once, and not at all without an address" {
  expect schedule(post_to(["a"]), :accepted).size == 1
  expect schedule(post_to([]), :accepted).size == 0
}

test "after an unknown outcome a ballot is sent again, and a reminder isn't" {
  var post = post_to(["a"])
  _ = post.attempt(ballot, :unknown, hour(0))
  _ = post.attempt(reminder, :unknown, hour(0))
  expect post.is_due(ballot, hour(1)) and not post.is_due(reminder, hour(1))
}

test "letters that bounce together skip no address" {
  var post = post_to(["a", "b", "c"])
  first = post.attempt(ballot, :accepted, hour(0))
  second = post.attempt(reminder, :accepted, hour(0))
  for id in [first, second, first] { post.finish(id, :bounced("no"), hour(1)) }
  post.finish(first, :accepted, hour(1))
  expect post.mailboxes[0].address() == "b" and post.is_due(ballot, hour(1))
}

test "a late bounce from an old address doesn't count against a new one" {
  var post = post_to(["a"])
  id = post.attempt(ballot, :accepted, hour(0))
  post.readdress(0, ["b", "c"], "new")
  post.finish(id, :bounced("no"), hour(1))
  expect post.mailboxes[0].address() == "b" and post.is_due(post.ballot(0), hour(1))
}

test "letters go to the address that the owner last wrote from" {
  var post = post_to(["a", "b"])
  post.heard_from(0, "B")
  expect post.mailboxes[0].address() == "b"
}

test "only a new attempt can make a failed letter count as sent" {
  var post = post_to(["a"])
  id = post.attempt(reminder, each(Outcome.not_sent, Outcome.deferred("later")), hour(0))
  post.finish(id, :accepted, hour(1))
  expect not post.may_have_arrived(reminder)
}

test "a post that keeps up with another takes its pauses too, and never goes back" {
  var ahead = post_to(["a"]), behind = post_to(["a"])
  _ = ahead.attempt(ballot, :bounced("no"), hour(0))
  behind.keep_up_with(0, ahead.mailboxes[0])
  behind.keep_up_with(0, post_to(["a"]).mailboxes[0])
  expect not behind.is_due(ballot, hour(0)) and behind.is_due(ballot, hour(1))
}
