import time
import ./post { Attempt }
import ./sample_replies { answer_in, content_of, meaning, reply }
import ./samples { ann, hour, roof, sample_vote }
import ./letters

test "a reply with an owner's code, from their address, is their answer" {
  answer = answer_in(sample_vote(), reply("", "roof: no"))
  expect answer.owner == ann and answer.content == :accepted([:ballot(roof, :no)])
}

test "nobody else can answer for an owner" {
  var vote = sample_vote()
  raw = reply("", "roof: no")
  expect meaning(vote, raw.replace("c0", each("", "c", "c00")))
    == :set_aside("f", "its subject has no owner's code")
  expect answer_in(vote, raw.replace("ANN@", "bo@")).content
    == :refused(`it came from "bo@x.test", which isn't on the roll for this owner`)
  expect answer_in(vote, reply("From: bo@x.test\r\n", "roof: no")).content is :refused(_)

  vote.apply(:readdressed(ann, ["ann@x.test"], "ff"))
  expect answer_in(vote, raw).content == :refused("it replies to a ballot that has been replaced")
}

test "an address that only resembles the owner's isn't theirs" {
  label = "d".repeat(62)
  longest = "{"a".repeat(60)}@{label}.{label}.{label}.test"
  var vote = sample_vote()
  vote.apply(:readdressed(ann, ["ann@x.test", roll.parse_address(longest)], "c0"))
  raw = reply("", "roof: no")
  expect answer_in(vote, raw.replace("ANN@x.test", longest)).content is :accepted(_)

  from = each(
    "<{longest}.evil.test>",
    "<ann@x.test.evil.test>",
    "<joann@x.test>",
    `"ann@x.test" <eve@x.test>`,
    "<eve@x.test> (ann@x.test)",
    "<eve@x.test>, <ann@x.test>",
    "<ann@x.test>, <eve@x.test>",
    "<eve@x.test>\r\nReply-To: ann@x.test\r\nSender: ann@x.test",
    "<>",
  )
  expect answer_in(vote, raw.replace("Ann <ANN@x.test>", from)).content is :refused(_)
}

test "a date is believed only if it's between the opening and the arrival" {
  (written, dated) = each((3, 3), (-1, 5), (9000, 5))
  raw = reply("Date: {time.format_http(hour(written))}\r\n", "roof: no")
  expect answer_in(sample_vote(), raw).dated == hour(dated)
}

test "an automatic reply is ignored unless it has a vote, and a truncated one is refused" {
  automatic = reply("Auto-Submitted: auto-replied\r\n", "roof: no")
  expect meaning(sample_vote(), automatic) == :set_aside("f", "it's marked as automatic")
  expect meaning(sample_vote(), automatic.replace("roof: no", "I am away.")) is none
  cut_off = reply("Content-Type: multipart/mixed; boundary=b\r\n", "--b\r\n\r\nroof: no")
  expect answer_in(sample_vote(), cut_off).content == :refused("the email was damaged on its way")
}

test "a bounce is traced to its letter, and a delay is ignored" {
  var vote = sample_vote()
  vote.apply(:attempted(Attempt {
    id: "a1",
    letter: vote.post.ballot(ann),
    address: "",
    at: hour(0),
  }))

  bounce = samples.bounce_of("<quorum-letter-a1@elm.test>")
  expect meaning(vote, bounce) == :delivery("a1", :bounced("smtp; 550 no such user"), hour(5))
  expect meaning(vote, bounce.replace("failed", "delayed")) is none
  expect meaning(vote, bounce.replace("a1", "a2")) is some(:set_aside(_, _))

  old_form = "From: MAILER-DAEMON@x.test\nSubject: failure notice\n\nquorum-letter-a1"
  expect meaning(vote, old_form) == :delivery("a1", :bounced("failure notice"), hour(5))
}

test "damaged mail never stops the program" (is_bounce: Bool, position: u16, junk: List<u8>) {
  raw = if is_bounce { samples.bounce_of("") } else { reply("", "roof: no\r\nproxy: bo") }
  at = Int(position) % raw.size
  _ = interpret(sample_vote(), concat([raw.bytes[..at], junk, raw.bytes[at..]]), "f", hour(5))
}

type Person = Size where it < 6
type Known = ann | bo | cy | di | ed | flo | spare

test "after any changes of address, a proxy goes to the one owner who has the address" (
  changes: List<(Person, List<Known>)>,
  named: Known,
) {
  var vote = sample_vote()
  var current = vote.plan.roll.owners.map(owner => owner.addresses)
  for (owner, known) in changes {
    // Ann is replying, so she keeps her own address and code as well.
    current[owner] = known.map(each => "{each.name}@x.test")
    if owner == ann { current[ann].push("ann@x.test") }
    vote.apply(:readdressed(owner, current[owner], "c{owner}"))
  }

  address = "{named.name}@x.test"
  content = content_of(vote, "proxy: {address}")
  match [0, 1, 2, 3, 4, 5].filter(owner => current[owner].has(address)) {
    [holder] if holder != ann => expect content == :accepted([:proxy(Size(holder))])
    else => expect content is :refused(_)
  }
}

// Returns a vote with this title, in which Ann has been sent her ballot, and that ballot's subject.
fn with_ballot_sent(title: Str, name: Str = "Ann Lee") -> (Vote, Text) {
  var plan = samples.sample_plan()
  plan.title = title
  plan.roll.owners[ann].name = name
  var state = samples.vote_from(plan)
  attempt = Attempt { id: "a1", letter: state.post.ballot(ann), address: "ann@x.test", at: hour(0) }
  state.apply(:attempted(attempt))
  survey = letters.Survey { counts: state.counts(), prospects: [] }
  subject = copy letters.compose(state, survey, attempt).subject
  (state, subject)
}

fn old_bounce(from: Str, subject: Str) -> Text {
  "From: {from}\nSubject: {subject}\n\nMessage-ID: <quorum-letter-a1@elm.test>"
}

test "a title that resembles a code doesn't hide the code" {
  (state, subject) = with_ballot_sent("[vote-2027] Elm")
  expect meaning(state, "From: ann@x.test\nSubject: Re: {subject}\n\nroof: no")
    is some(:answered(_))
}

test "a title doesn't turn a bounce into a notice of delay" {
  (state, subject) = with_ballot_sent("Flood warning system")
  expect meaning(state, old_bounce("MAILER-DAEMON@x.test", "Undeliverable: {subject}"))
    is some(:delivery("a1", :bounced(_), _))
}

// Words that mean something to the reader of mail, and that a title or a name might have.
table Bait | text: Str {
  plain    | "Elm"
  prefix   | "[vote-"
  year     | "[vote-2027]"
  letter   | "quorum-letter-1"
  delay    | "Delaney"
  delayed  | "Delayed"
  warning  | "warning"
}

test "no title or name changes what a reply, a bounce or a delay means" (
  title: [Bait; 2],
  name: [Bait; 2],
) {
  (state, subject) =
    with_ballot_sent(title.map(each => each.text).join(" "), name.map(each => each.text).join(" "))
  expect answer_in(state, "From: ann@x.test\nSubject: Re: {subject}\n\nroof: no").content
    == :accepted([:ballot(roof, :no)])

  daemon = "MAILER-DAEMON@x.test"
  expect meaning(state, old_bounce(daemon, "Undeliverable: {subject}"))
    is some(:delivery("a1", :bounced(_), _))
  expect meaning(state, old_bounce(daemon, "Delivery delayed: {subject}")) is none
}

test "a postmaster's bounce in the older form is a bounce" {
  (state, subject) = with_ballot_sent("Elm")
  mark = each("", "Auto-Submitted: auto-replied\n")
  expect meaning(state, mark + old_bounce("postmaster@x.test", "Undeliverable: {subject}"))
    is some(:delivery("a1", :bounced(_), _))
}

test "mail from a server's address is a bounce, unless an owner has that address" {
  address = "{each("postmaster", "POSTMASTER", "mailer-daemon", "MAILER-DAEMON")}@x.test"
  from = each(address, "Mail System <{address}>")
  var (state, subject) = with_ballot_sent("Elm")
  heading = each("Delivery failure", "Undeliverable: {subject}")
  mark = each("", "Auto-Submitted: auto-generated\n", "Precedence: auto_reply\n")
  expect meaning(state, mark + old_bounce(from, heading)) is some(:delivery("a1", :bounced(_), _))

  state.apply(:readdressed(ann, [address], "c0"))
  raw = "From: {from}\nSubject: Re: {subject}\nIn-Reply-To: <quorum-letter-a1@elm.test>\n\nroof: no"
  expect answer_in(state, raw).content == :accepted([:ballot(roof, :no)])
}

table Mark    | header: Str {
  generated   | "Auto-Submitted: auto-generated"
  replied     | "AUTO-SUBMITTED: Auto-Replied; owner-email=ann@x.test"
  precedence  | "Precedence: auto_reply"
  x_autoreply | "X-Autoreply: yes"
}

// What's replaced in a good reply, and by what.
table Flaw      | good: Str  | bad: Str {
  prose         | "roof: no" | "I am away."
  garbled       | "roof: no" | "roof - no"
  wrong_address | "ANN@"     | "bo@"
  no_code       | "[vote-"   | "["
  old_code      | "ff]"      | "c0]"
  damaged       | "From:"    | "Content-Type: multipart/mixed; boundary=b\r\nFrom:"
}

test "automatic mail is set aside just when it would otherwise have counted" (
  mark: Mark,
  flaw: Flaw?,
  is_late: Bool,
) {
  var state = sample_vote(), raw = reply("", "roof: no").replace("c0]", "ff]")
  state.apply(:readdressed(ann, ["ann@x.test"], "ff"))
  if flaw is some(each) { raw = raw.replace(each.good, each.bad) }

  arrived = hour(if is_late { 300 } else { 299 })
  marked = interpret(state, "{mark.header}\r\n{raw}", "f", arrived)
  state.apply(interpret(state, raw, "f", arrived) else panic("it isn't automatic"))
  if state.box.ballots[roof][ann] is none {
    expect marked is none
  } else {
    expect marked == :set_aside("f", "it's marked as automatic")
  }
}

test "automatic mail that has only lines on closed motions is ignored" {
  var state = sample_vote()
  samples.enter(edit state, samples.ed, "budget yes", hour(1))
  samples.extend(edit state, samples.extension_to(400))
  marked = reply("Auto-Submitted: auto-generated\r\n", "budget: no")
  expect interpret(state, marked, "f", hour(301)) is none
  expect interpret(state, "{marked}roof: no", "f", hour(301)) is some(:set_aside(_, _))
}
