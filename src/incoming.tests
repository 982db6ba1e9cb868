import codec
import time
import unicode
import ./post { Attempt }
import ./samples { ann, hour, roof, sample_vote }
import ./count

fn reply(headers: Str, body: Str) -> Text {
  "From: Ann <ANN@x.test>\r\nSubject: Re: ballot\r\n [vote-c0]\r\n{headers}\r\n{body}\r\n"
}

fn meaning(vote: Vote, raw: Str) -> Event? { interpret(vote, raw, "f", hour(5)) }

fn answer_in(vote: Vote, raw: Str) -> Answer {
  some(:answered(answer)) = meaning(vote, raw) else panic("it isn't an answer")
  answer
}

test "a reply with an owner's code, from their address, is their answer" {
  answer = answer_in(sample_vote(), reply("", "roof: no"))
  expect answer.owner == ann and answer.content == :accepted([:ballot(roof, :no)])
}

test "nobody else can answer for an owner" {
  var vote = sample_vote()
  raw = reply("", "roof: no")
  expect meaning(vote, raw.replace("c0", each("", "c", "c00")))
    == :set_aside("f", "its subject has no owner's code")
  expect answer_in(vote, raw.replace("ANN@", "bo@")).content
    == :refused(`it came from "bo@x.test", which isn't on the roll for this owner`)
  expect answer_in(vote, reply("From: bo@x.test\r\n", "roof: no")).content is :refused(_)

  vote.apply(:readdressed(ann, ["ann@x.test"], "ff"))
  expect answer_in(vote, raw).content == :refused("it replies to a ballot that has been replaced")
}

test "an address that only resembles the owner's isn't theirs" {
  label = "d".repeat(62)
  longest = "{"a".repeat(60)}@{label}.{label}.{label}.test"
  var vote = sample_vote()
  vote.apply(:readdressed(ann, ["ann@x.test", roll.parse_address(longest)], "c0"))
  raw = reply("", "roof: no")
  expect answer_in(vote, raw.replace("ANN@x.test", longest)).content is :accepted(_)

  from = each(
    "<{longest}.evil.test>",
    "<ann@x.test.evil.test>",
    "<joann@x.test>",
    `"ann@x.test" <eve@x.test>`,
    "<eve@x.test> (ann@x.test)",
    "<eve@x.test>, <ann@x.test>",
    "<ann@x.test>, <eve@x.test>",
    "<eve@x.test>\r\nReply-To: ann@x.test\r\nSender: ann@x.test",
    "<>",
  )
  expect answer_in(vote, raw.replace("Ann <ANN@x.test>", from)).content is :refused(_)
}

test "a date is believed only if it's between the opening and the arrival" {
  (written, dated) = each((3, 3), (-1, 5), (9000, 5))
  raw = reply("Date: {time.format_http(hour(written))}\r\n", "roof: no")
  expect answer_in(sample_vote(), raw).dated == hour(dated)
}

test "an automatic reply is ignored unless it has a vote, and a truncated one is refused" {
  automatic = reply("Auto-Submitted: auto-replied\r\n", "roof: no")
  expect meaning(sample_vote(), automatic) == :set_aside("f", "it's marked as automatic")
  expect meaning(sample_vote(), automatic.replace("roof: no", "I am away.")) is none
  cut_off = reply("Content-Type: multipart/mixed; boundary=b\r\n", "--b\r\n\r\nroof: no")
  expect answer_in(sample_vote(), cut_off).content == :refused("the email was damaged on its way")
}

test "a bounce is traced to its letter, and a delay is ignored" {
  var vote = sample_vote()
  vote.apply(:attempted(Attempt {
    id: "a1",
    letter: vote.post.ballot(ann),
    address: "",
    at: hour(0),
  }))

  bounce = samples.bounce_of("<quorum-letter-a1@elm.test>")
  expect meaning(vote, bounce) == :delivery("a1", :bounced("smtp; 550 no such user"), hour(5))
  expect meaning(vote, bounce.replace("failed", "delayed")) is none
  expect meaning(vote, bounce.replace("a1", "a2")) is some(:set_aside(_, _))

  old_form = "From: MAILER-DAEMON@x.test\nSubject: failure notice\n\nquorum-letter-a1"
  expect meaning(vote, old_form) == :delivery("a1", :bounced("failure notice"), hour(5))
}

test "damaged mail never stops the program" (is_bounce: Bool, position: u16, junk: List<u8>) {
  raw = if is_bounce { samples.bounce_of("") } else { reply("", "roof: no\r\nproxy: bo") }
  at = Int(position) % raw.size
  _ = interpret(sample_vote(), concat([raw.bytes[..at], junk, raw.bytes[at..]]), "f", hour(5))
}

// The tests below build replies from parts, so they know what each line is without reading it.

table Front    | text: Str {
  nothing      | ""
  indent       | " \t\u{a0}"
  dash         | "- "
  bullet       | "•\u{a0}"
  ring         | "o\t"
  arrow        | "-> "
  tick         | "✔\u{fe0f}"
  stars        | "**"
  underscore   | "_"
  quotes       | "“"
  number       | "2. "
  bare_number  | "12 "
  tight_number | "1)"
  long_number  | "(101) "
  outline      | "* 2.1 *"
  letter       | "b) "
  subitem      | "1a. "
  roman        | "IV. "
  checkbox     | "- [x] "
}

table Gap    | text: Str {
  space      | " "
  colon      | ": "
  dash       | " - "
  hyphen     | "-"
  long_dash  | "—"
  equals     | "="
  underscore | "_ _"
  words      | " repairs: I say "
}

table Ending | text: Str {
  nothing    | ""
  period     | "."
  star       | "*"
  underscore | "_"
  reason     | ", on balance"
  colon      | " (note: see me)"
}

// The id that the second motion has. An id can look like a bullet, a list number or an answer.
table Id   | text: Str {
  word     | "roof"
  number   | "2"
  letter   | "b"
  dated    | "2027-roof"
  marked   | "_roof_"
  negative | "no-pets"
}

type Meant = ballot(count.Choice?) | proxy
data Attempted { front: Front, meant: Meant, gap: Gap, ending: Ending, is_upper: Bool }

fn Attempted.line(self, id: Str) -> Text {
  (key, value) = match @meant {
    :ballot(choice) => (id, choice?.name else "withdraw")
    :proxy => ("proxy", "Cy Park")
  }

  line = "{@front.text}{key}{@gap.text}{value}{@ending.text}"
  if @is_upper { line.upper_ascii() } else { line }
}

fn Attempted.instruction(self) -> instructions.Instruction {
  match @meant {
    :ballot(choice) => :ballot(roof, choice)
    :proxy => :proxy(samples.cy)
  }
}

table Prose         | text: Str {
  no_answer_word    | "Roof repairs can wait."
  longer_than_id    | "Roofers said no."
  id_and_digit      | "Roof2 has no leak"
  id_and_accent     | "Roofé said no"
  starts_of_words   | "Budget notes came yesterday, on withdrawals."
  ends_of_words     | "Roof of the casino hurts my eyes"
  accent            | "Budget for Noël"
  combining_accent  | "Budget for No\u{301}ra"
  id_comes_later    | "I vote no on the roof"
  answer_then_id    | "No roof for me"
  after_article     | "A roof is no small thing"
  after_postscript  | "P.S. Roof work is no fun"
  after_year        | "2027 budget has no slack"
  longer_than_proxy | "Proxying is too hard"
  proxy_comes_later | "My proxy can wait"
}

type Aside = prose(Front, Prose) | quoted(Attempted)

fn text_of(asides: [Aside]) -> Text {
  asides
    .map(aside => match aside {
      :prose(front, prose) => "{front.text}{prose.text}\n"
      :quoted(attempted) => "> {attempted.line("roof")}\n"
    })
    .join("")
}

fn vote_with_id(id: Str) -> Vote {
  var plan = samples.sample_plan()
  plan.motions[roof].id = id
  samples.vote_from(plan)
}

fn content_of(vote: Vote, body: Str) -> Content {
  answer_in(vote, reply("Content-Type: text/plain; charset=utf-8\r\n", body)).content
}

test "an answer, however it's written, is counted or refuses the whole reply" (
  id: Id,
  attempted: Attempted,
  is_first: Bool,
) {
  line = attempted.line(id.text)
  body = if is_first { "{line}\nbudget: yes" } else { "budget: yes\n{line}" }
  match content_of(vote_with_id(id.text), body) {
    :accepted(said) => {
      expect said.has(attempted.instruction()) and said.has(:ballot(samples.budget, :yes))
    }
    :refused(reason) => expect reason.contains(unicode.trim(line).replace("\t", " "))
  }
}

test "prose and quoted lines never cost a vote" (above: List<Aside>, below: List<Aside>) {
  expect content_of(sample_vote(), "{text_of(above)}roof: no\n{text_of(below)}")
    == :accepted([:ballot(roof, :no)])
}

fn content_of_html(body: Str) -> Content {
  answer_in(sample_vote(), reply("Content-Type: text/html\r\n", "<p>budget: yes</p>{body}")).content
}

test "an answer on a line of its own in HTML is counted or refuses the reply" {
  (before, after) = each(
    ("<table><tr><td>roof</td><td>", "</td></tr></table>"),
    ("<table><tr><th>roof<td>", "</table>Ann"),
    ("<h2>My vote</h2>roof ", "<h6>Ann</h6>"),
    ("<pre>Hello\r\nroof ", "\r\n&gt; roof: yes, no or abstain</pre>"),
    ("<pre>Hello</pre>roof\n", ""),
    ("<dl><dt>Hello<dd>roof ", "</dl>"),
    ("<ul><li>Hello</ul>roof ", ""),
    ("Hello<section>roof ", "</section>Ann"),
  )
  expect content_of_html("{before}no{after}")
    == :accepted([:ballot(samples.budget, :yes), :ballot(roof, :no)])
  expect content_of_html("{before}- no{after}") is :refused(_)
}

// Returns our letter to Ann, who has voted yes on the roof, with `mark` before each line.
fn quoted_letter(topic: post.Topic, mark: Str) -> Text {
  var vote = sample_vote()
  vote.apply(:answered(answer_in(vote, reply("", "roof: yes"))))
  letter = post.Letter { owner: ann, topic }
  attempt = Attempt { id: "a1", letter, address: "ann@x.test", at: hour(5) }
  mail = letters.compose(vote, letters.Survey { counts: vote.counts(), prospects: [] }, attempt)
  mail.text.lines().map(line => "{mark}{line}\n").join("")
}

test "the letter that an owner quotes never costs their vote" {
  topic = each(post.Topic.ballot(0), post.Topic.receipt(0), post.Topic.notice(0))
  quoted = quoted_letter(topic, each("", "> ", " >> ", "| ", "|", ": ", "# ", "» ", "Elm> "))
  expect content_of(sample_vote(), "roof: no\n\n{quoted}") == :accepted([:ballot(roof, :no)])
}

test "a quoted letter doesn't hide a doubtful line beside it" {
  quoted = quoted_letter(:receipt(0), "| ")
  (above, below) = each(("| roof | no |", ""), ("", "roof - no"), ("", "| roof: no"))
  :refused(reason) =
    content_of(sample_vote(), "budget: yes\n{above}\n{quoted}{below}") else panic("it was accepted")
  expect reason.starts_with("\"{above}{below}\"")
}

test "an owner's own lines aren't taken for a quotation" {
  both = Content.accepted([:ballot(samples.budget, :yes), :ballot(roof, :no)])
  between = each("\nFrom: Ann at 1 Elm\n", "\n-- a message for the board\n", "\nAnd\u{2028}")
  expect content_of(sample_vote(), "budget: yes{between}roof: no") == both

  // This is what the indent button of a phone or a browser writes.
  indent = `<blockquote style="margin: 0 0 0 40px; border: none; padding: 0px;">`
  expect content_of_html("{indent}roof: no</blockquote>") == both
}

// Prose that resembles the start of a quotation.
table Remark | text: Str {
  signature  | "From: Ann Lee, ann@x.test"
  memo       | "To: the board\nFrom: Ann Lee"
  dated      | "FROM: 1 Elm\nDate: Monday"
  heading    | "--- A message for the board ---"
  aside      | "-- my original message got lost"
  footer     | "-- \nThis message is private"
  subject    | "Subject: my vote"
  no_colon   | "Ann Lee <ann@x.test>"
  mid_colon  | "Ann <ann@x.test> says: hello"
  no_angles  | "Write to ann@x.test. My votes:"
  no_address | "See <https://x.test/@ann> and <@elm>:"
  unclosed   | "I <3 you all, says <ann@x.test:"
  no_code    | "On [vote-2027] and [vote-by-mail]:"
}

// A way to set out each of the owner's lines.
table Layout | is_html: Bool | before: Str                        | after: Str {
  plain      | false         | ""                                 | "\r\n"
  spaced     | false         | "  "                               | "\n\n"
  returns    | false         | ""                                 | "\r"
  soft_break | false         | ""                                 | "\u{b}"
  separator  | false         | ""                                 | "\u{2028}"
  paragraphs | false         | ""                                 | "\u{2029}"
  blocks     | true          | "<div>"                            | "</div>"
  indented   | true          | `<blockquote style="border:none">` | "</blockquote>"
}

// How mail programs begin an earlier message when they don't mark its lines.
table Heading | text: Str {
  none_at_all | ""
  outlook     | "From: Ann\nSent: Monday\nTo: Vote\nSubject: Re: ballot"
  wrapped     | "From: Ann [mailto:ann@x.test] On Behalf\nOf Ann\nSent: Monday\nTo: Vote"
  apple       | "Begin forwarded message:\n\nFrom: Bo\nSubject: Roof\nDate: Monday"
  original    | "-----Original Message-----"
  gmail       | "---------- Forwarded message ---------"
  samsung     | "-------- Original message --------From: Ann Date: Monday"
  french      | "-------- Message transféré --------"
}

test "all that an owner wrote counts, and nothing that they quoted" (
  remarks: [Remark?; 3],
  layout: Layout,
  heading: Heading,
) {
  var body = ""
  for at, answer in ["budget: yes", "roof: no", ""] {
    body.add(layout.write("{remarks[at]?.text else ""}\n{answer}"))
  }

  earlier = if heading is :none_at_all { "" } else { "{heading.text}\n\nroof: yes\nproxy: bo" }
  body.add(
    if layout.is_html {
      cited = `<blockquote type="cite" style="border: none">`
      "{cited}{layout.before}proxy: cy{layout.after}proxy: di</blockquote>"
        + earlier.replace("\n", "<br>")
    } else {
      "\n> Hello{layout.after.trim_chars(ascii_set("\r\n"))}proxy: cy\n{earlier}"
    }
  )

  expect layout.read(body) == :accepted([:ballot(samples.budget, :yes), :ballot(roof, :no)])
}

// Lines that say who wrote an earlier email.
table Credit | text: Str {
  english    | "On Saturday, January 9, 2027, Ann Lee <ann@x.test> wrote:"
  french     | "Le 9 janv. 2027, Ann <ann@x.test> a écrit\u{a0}: "
  bare       | "<ANN+vote@x.test>:"
  spaced     | "El sábado, Zoë (< zoë@x.test >) escribió:"
  linked     | "Am 09.01.2027 schrieb Ann <3 <ann@x.test<mailto:ann@x.test>>:"
  chinese    | "Ann <ann@x.test> 于2027年1月9日写道："
}

const coded_subject = "Re: [vote-2027] Elm: ballot for Ann Lee [vote-744cb9a9fb3d5583744e]"

// Headers that repeat the subject of an earlier email.
table Header | before: Str                                | after: Str {
  spanish    | "De: Ann\nEnviado: martes\nAsunto: "       | ""
  starred    | "*From:* Ann\n*Sent:* Monday\n*Subject:* " | "\n*To:* Vote"
  bare       | ""                                         | ""
  in_prose   | "Ann wrote in “"                           | "”:\n> Hello"
}

type Introduction = credit(Credit) | header(Header)

fn Introduction.text(self) -> Text {
  match self {
    :credit(credit) => credit.text
    :header(header) => "{header.before}{coded_subject}{header.after}"
  }
}

fn Layout.write(self, text: Str) -> Text {
  shown = if @is_html { text.replace("<", "&lt;").replace(">", "&gt;") } else { copy text }
  shown.lines().map(line => "{@before}{line}{@after}").join("")
}

fn Layout.read(self, body: Str) -> Content {
  media_type = if @is_html { "text/html" } else { "text/plain" }
  answer_in(sample_vote(), reply("Content-Type: {media_type}; charset=utf-8\r\n", body)).content
}

test "a reply means the same, whatever is in an unmarked quotation below it" (
  own: Attempted?,
  introduction: Introduction,
  earlier: List<Attempted>,
  letter_mark: Margin?,
  layout: Layout,
) {
  above = layout.write("budget: yes\n{own?.line("roof") else ""}\n")
  lines = earlier.map(each => "{each.line("roof")}\n").join("")
  letter = quoted_letter(:ballot(0), letter_mark?.text else "")
  below = layout.write("{introduction.text()}\n\n{lines}proxy: bo\n{letter}")
  expect layout.read(above + below) == layout.read(above)
}

test "words that have run into our letter aren't taken for a mark" {
  last = each("Ann", "roof: yes")
  earlier = "Ann <ann@x.test> wrote:\nroof: yes\n{last}{letters.marker}"
  expect content_of(sample_vote(), "roof: no\n{earlier}") == :accepted([:ballot(roof, :no)])
}

// What a mail program puts before each line that it quotes.
table Margin | text: Str {
  angle      | "> "
  deep       | " >>"
  bar        | "| "
  colon      | ": "
  guillemet  | "» "
  initials   | "Elm> "
}

test "an answer below a marked quotation counts, however that's introduced" (
  credit: Credit,
  inner: Introduction?,
  margin: Margin,
  layout: Layout,
) {
  header = (inner?.text() else "").lines().map(line => "{margin.text}{line}\n").join("")
  letter = quoted_letter(:ballot(0), margin.text)
  opening = layout.write("budget: yes\n{credit.text}\n\n")

  // Only a line feed ends a line that starts with ">".
  quotation = if layout.is_html { layout.write(header + letter) } else { "\n{header}{letter}" }
  both = Content.accepted([:ballot(samples.budget, :yes), :ballot(roof, :no)])
  for quoted in [quotation, layout.write("| Hello\n| {coded_subject}")] {
    expect layout.read(opening + quoted + layout.write("roof: no")) == both
  }

  if layout.is_html {
    block = "<div> <blockquote>{layout.write("{header}roof: yes")}</blockquote></div>"
    expect layout.read(opening + block + layout.write("roof: no")) == both
  }
}

type Sentence = answer(Attempted) | prose(Front, Prose) | credit(Credit) | empty

// A line as the owner sees it, and the places where their mail program may wrap it.
data Paragraph { sentence: Sentence, is_quoted: Bool, wraps: List<u8>, is_stuffed: Bool }

fn Paragraph.text(self) -> Text {
  match @sentence {
    :answer(attempted) => attempted.line("roof")
    :prose(front, prose) => "{front.text}{prose.text}"
    :credit(credit) => credit.text.trim()
    :empty => ""
  }
}

// Writes the paragraph as RFC 3676 says. With `delsp`, it can be wrapped inside a word.
fn Paragraph.flowed(self, delsp: Bool) -> Text {
  var lines: List<Text> = [""]
  for at, c in @text().char_list() {
    lines[lines.size - 1].push_char(c)
    if @wraps.any(wrap => wrap % 32 == at) and (delsp or c == ' ') {
      if delsp { lines[lines.size - 1].push(' ') }
      lines.push("")
    }
  }

  mark = if @is_quoted { ">" } else { "" }
  lines
    .map(line => {
      is_stuffed = @is_stuffed or line.starts_with(" ") or line.starts_with(">")
      "{mark}{if is_stuffed { " " } else { "" }}{line}\r\n"
    })
    .join("")
}

table Flow | delsp: Bool | parameters: Str {
  usual    | false       | "format=flowed"
  spelled  | false       | `Format="Flowed"; DelSp=No`
  deleting | true        | "delsp=yes; format=flowed"
  shouted  | true        | `FORMAT=FLOWED; DELSP="YES"`
}

test "a flowed reply means the same, wherever it's wrapped" (
  paragraphs: List<Paragraph>,
  flow: Flow,
  is_in_part: Bool,
) {
  seen = paragraphs.map(each => "{if each.is_quoted { "> " } else { "" }}{each.text()}\n").join("")
  sent = "budget: yes\r\n" + paragraphs.map(each => each.flowed(flow.delsp)).join("")
  header = "Content-Type: text/plain; charset=utf-8; {flow.parameters}\r\n"
  raw = if is_in_part {
    part = "{header}Content-Transfer-Encoding: base64\r\n\r\n{codec.base64(sent)}"
    reply("Content-Type: multipart/alternative; boundary=b\r\n", "--b\r\n{part}\r\n--b--")
  } else {
    reply(header, sent)
  }

  expect answer_in(sample_vote(), raw).content == content_of(sample_vote(), "budget: yes\n{seen}")
}

test "a stray space in flowed mail doesn't make our letter cost a vote" {
  above = each("roof: no ", "roof: no\nElm vote wrote: ")
  quoted = quoted_letter(:receipt(0), each("", "> ", "| "))
  raw = reply("Content-Type: text/plain; format=flowed\r\n", "{above}\n{quoted}")
  expect answer_in(sample_vote(), raw).content == :accepted([:ballot(roof, :no)])
}

type Person = Size where it < 6
type Known = ann | bo | cy | di | ed | flo | spare

test "after any changes of address, a proxy goes to the one owner who has the address" (
  changes: List<(Person, List<Known>)>,
  named: Known,
) {
  var vote = sample_vote()
  var current = vote.plan.roll.owners.map(owner => owner.addresses)
  for (owner, known) in changes {
    // Ann is replying, so she keeps her own address and code as well.
    current[owner] = known.map(each => "{each.name}@x.test")
    if owner == ann { current[ann].push("ann@x.test") }
    vote.apply(:readdressed(owner, current[owner], "c{owner}"))
  }

  address = "{named.name}@x.test"
  content = content_of(vote, "proxy: {address}")
  match [0, 1, 2, 3, 4, 5].filter(owner => current[owner].has(address)) {
    [holder] if holder != ann => expect content == :accepted([:proxy(Size(holder))])
    else => expect content is :refused(_)
  }
}

// Returns a vote with this title, in which Ann has been sent her ballot, and that ballot's subject.
fn with_ballot_sent(title: Str, name: Str = "Ann Lee") -> (Vote, Text) {
  var plan = samples.sample_plan()
  plan.title = title
  plan.roll.owners[ann].name = name
  var state = samples.vote_from(plan)
  attempt = Attempt { id: "a1", letter: state.post.ballot(ann), address: "ann@x.test", at: hour(0) }
  state.apply(:attempted(attempt))
  survey = letters.Survey { counts: state.counts(), prospects: [] }
  subject = copy letters.compose(state, survey, attempt).subject
  (state, subject)
}

fn old_bounce(from: Str, subject: Str) -> Text {
  "From: {from}\nSubject: {subject}\n\nMessage-ID: <quorum-letter-a1@elm.test>"
}

test "a title that resembles a code doesn't hide the code" {
  (state, subject) = with_ballot_sent("[vote-2027] Elm")
  expect meaning(state, "From: ann@x.test\nSubject: Re: {subject}\n\nroof: no")
    is some(:answered(_))
}

test "a title doesn't turn a bounce into a notice of delay" {
  (state, subject) = with_ballot_sent("Flood warning system")
  expect meaning(state, old_bounce("MAILER-DAEMON@x.test", "Undeliverable: {subject}"))
    is some(:delivery("a1", :bounced(_), _))
}

// Words that mean something to the reader of mail, and that a title or a name might have.
table Bait | text: Str {
  plain    | "Elm"
  prefix   | "[vote-"
  year     | "[vote-2027]"
  letter   | "quorum-letter-1"
  delay    | "Delaney"
  delayed  | "Delayed"
  warning  | "warning"
}

test "no title or name changes what a reply, a bounce or a delay means" (
  title: [Bait; 2],
  name: [Bait; 2],
) {
  (state, subject) =
    with_ballot_sent(title.map(each => each.text).join(" "), name.map(each => each.text).join(" "))
  expect answer_in(state, "From: ann@x.test\nSubject: Re: {subject}\n\nroof: no").content
    == :accepted([:ballot(roof, :no)])

  daemon = "MAILER-DAEMON@x.test"
  expect meaning(state, old_bounce(daemon, "Undeliverable: {subject}"))
    is some(:delivery("a1", :bounced(_), _))
  expect meaning(state, old_bounce(daemon, "Delivery delayed: {subject}")) is none
}

test "a postmaster's bounce in the older form is a bounce" {
  (state, subject) = with_ballot_sent("Elm")
  mark = each("", "Auto-Submitted: auto-replied\n")
  expect meaning(state, mark + old_bounce("postmaster@x.test", "Undeliverable: {subject}"))
    is some(:delivery("a1", :bounced(_), _))
}

test "mail from a server's address is a bounce, unless an owner has that address" {
  address = "{each("postmaster", "POSTMASTER", "mailer-daemon", "MAILER-DAEMON")}@x.test"
  from = each(address, "Mail System <{address}>")
  var (state, subject) = with_ballot_sent("Elm")
  heading = each("Delivery failure", "Undeliverable: {subject}")
  mark = each("", "Auto-Submitted: auto-generated\n", "Precedence: auto_reply\n")
  expect meaning(state, mark + old_bounce(from, heading)) is some(:delivery("a1", :bounced(_), _))

  state.apply(:readdressed(ann, [address], "c0"))
  raw = "From: {from}\nSubject: Re: {subject}\nIn-Reply-To: <quorum-letter-a1@elm.test>\n\nroof: no"
  expect answer_in(state, raw).content == :accepted([:ballot(roof, :no)])
}

table Mark    | header: Str {
  generated   | "Auto-Submitted: auto-generated"
  replied     | "AUTO-SUBMITTED: Auto-Replied; owner-email=ann@x.test"
  precedence  | "Precedence: auto_reply"
  x_autoreply | "X-Autoreply: yes"
}

// What's replaced in a good reply, and by what.
table Flaw      | good: Str  | bad: Str {
  prose         | "roof: no" | "I am away."
  garbled       | "roof: no" | "roof - no"
  wrong_address | "ANN@"     | "bo@"
  no_code       | "[vote-"   | "["
  old_code      | "ff]"      | "c0]"
  damaged       | "From:"    | "Content-Type: multipart/mixed; boundary=b\r\nFrom:"
}

test "automatic mail is set aside just when it would otherwise have counted" (
  mark: Mark,
  flaw: Flaw?,
  is_late: Bool,
) {
  var state = sample_vote(), raw = reply("", "roof: no").replace("c0]", "ff]")
  state.apply(:readdressed(ann, ["ann@x.test"], "ff"))
  if flaw is some(each) { raw = raw.replace(each.good, each.bad) }

  arrived = hour(if is_late { 300 } else { 299 })
  marked = interpret(state, "{mark.header}\r\n{raw}", "f", arrived)
  state.apply(interpret(state, raw, "f", arrived) else panic("it isn't automatic"))
  if state.box.ballots[roof][ann] is none {
    expect marked is none
  } else {
    expect marked == :set_aside("f", "it's marked as automatic")
  }
}

test "automatic mail that has only lines on closed motions is ignored" {
  var state = sample_vote()
  samples.enter(edit state, samples.ed, "budget yes", hour(1))
  samples.extend(edit state, samples.extension_to(400))
  marked = reply("Auto-Submitted: auto-generated\r\n", "budget: no")
  expect interpret(state, marked, "f", hour(301)) is none
  expect interpret(state, "{marked}roof: no", "f", hour(301)) is some(:set_aside(_, _))
}
