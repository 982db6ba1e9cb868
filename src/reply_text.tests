import ./post
import ./sample_replies {
  Attempted, Credit, Front, Prose, answer_in, content_of, content_of_html, lines_of, quoted_letter,
  reply,
}
import ./samples { roof, sample_vote }
import ./vote { Content }

test "an answer may be above, below or between quoted lines" {
  expect lines_of("text/plain", "a\n> {letters.marker}\nb\n >> roof: no\nc") == ["a", "b", "c"]
}

test "a line with another mark is kept, and says whether it's from our letter" {
  marked = lines_to_read("a\n| b\n» c\n» {letters.marker}\n> d\n» e\n| f")
  expect marked.map(line => line.quoting)
    == [:unquoted, :other_mark, :other_mark, :marked_letter, :marked_letter, :other_mark]
  run_on = lines_to_read("Ann\nAnn {letters.marker}\nb")
  expect run_on.map(line => line.quoting) == [:unquoted, :run_on_letter, :unquoted]
}

test "a quote with no marks runs to the end" {
  start = each("-----Original Message-----", "From: Ann\nSent: Monday\nTo: Vote", letters.marker)
  expect lines_of("text/plain", "roof: yes\n{start}\nroof: no") == ["roof: yes"]
}

type Aside = prose(Front, Prose) | quoted(Attempted)

fn text_of(asides: [Aside]) -> Text {
  asides
    .map(aside => match aside {
      :prose(front, prose) => "{front.text}{prose.text}\n"
      :quoted(attempted) => "> {attempted.line("roof")}\n"
    })
    .join("")
}

test "prose and quoted lines never cost a vote" (above: List<Aside>, below: List<Aside>) {
  expect content_of(sample_vote(), "{text_of(above)}roof: no\n{text_of(below)}")
    == :accepted([:ballot(roof, :no)])
}

test "the letter that an owner quotes never costs their vote" {
  topic = each(post.Topic.ballot(0), post.Topic.receipt(0), post.Topic.notice(0))
  quoted = quoted_letter(topic, each("", "> ", " >> ", "| ", "|", ": ", "# ", "» ", "Elm> "))
  expect content_of(sample_vote(), "roof: no\n\n{quoted}") == :accepted([:ballot(roof, :no)])
}

test "a quoted letter doesn't hide a doubtful line beside it" {
  quoted = quoted_letter(:receipt(0), "| ")
  (above, below) = each(("| roof | no |", ""), ("", "roof - no"), ("", "| roof: no"))
  :refused(reason) =
    content_of(sample_vote(), "budget: yes\n{above}\n{quoted}{below}") else panic("it was accepted")
  expect reason.starts_with("\"{above}{below}\"")
}

test "an owner's own lines aren't taken for a quotation" {
  both = Content.accepted([:ballot(samples.budget, :yes), :ballot(roof, :no)])
  between = each("\nFrom: Ann at 1 Elm\n", "\n-- a message for the board\n", "\nAnd\u{2028}")
  expect content_of(sample_vote(), "budget: yes{between}roof: no") == both

  // This is what the indent button of a phone or a browser writes.
  indent = `<blockquote style="margin: 0 0 0 40px; border: none; padding: 0px;">`
  expect content_of_html("{indent}roof: no</blockquote>") == both
}

// Prose that resembles the start of a quotation.
table Remark | text: Str {
  signature  | "From: Ann Lee, ann@x.test"
  memo       | "To: the board\nFrom: Ann Lee"
  dated      | "FROM: 1 Elm\nDate: Monday"
  heading    | "--- A message for the board ---"
  aside      | "-- my original message got lost"
  footer     | "-- \nThis message is private"
  subject    | "Subject: my vote"
  no_colon   | "Ann Lee <ann@x.test>"
  mid_colon  | "Ann <ann@x.test> says: hello"
  no_angles  | "Write to ann@x.test. My votes:"
  no_address | "See <https://x.test/@ann> and <@elm>:"
  unclosed   | "I <3 you all, says <ann@x.test:"
  no_code    | "On [vote-2027] and [vote-by-mail]:"
}

// A way to set out each of the owner's lines.
table Layout | is_html: Bool | before: Str                        | after: Str {
  plain      | false         | ""                                 | "\r\n"
  spaced     | false         | "  "                               | "\n\n"
  returns    | false         | ""                                 | "\r"
  soft_break | false         | ""                                 | "\u{b}"
  separator  | false         | ""                                 | "\u{2028}"
  paragraphs | false         | ""                                 | "\u{2029}"
  blocks     | true          | "<div>"                            | "</div>"
  indented   | true          | `<blockquote style="border:none">` | "</blockquote>"
}

// How mail programs begin an earlier message when they don't mark its lines.
table Heading | text: Str {
  none_at_all | ""
  outlook     | "From: Ann\nSent: Monday\nTo: Vote\nSubject: Re: ballot"
  wrapped     | "From: Ann [mailto:ann@x.test] On Behalf\nOf Ann\nSent: Monday\nTo: Vote"
  apple       | "Begin forwarded message:\n\nFrom: Bo\nSubject: Roof\nDate: Monday"
  original    | "-----Original Message-----"
  gmail       | "---------- Forwarded message ---------"
  samsung     | "-------- Original message --------From: Ann Date: Monday"
  french      | "-------- Message transféré --------"
}

test "all that an owner wrote counts, and nothing that they quoted" (
  remarks: [Remark?; 3],
  layout: Layout,
  heading: Heading,
) {
  var body = ""
  for at, answer in ["budget: yes", "roof: no", ""] {
    body.add(layout.write("{remarks[at]?.text else ""}\n{answer}"))
  }

  earlier = if heading is :none_at_all { "" } else { "{heading.text}\n\nroof: yes\nproxy: bo" }
  body.add(
    if layout.is_html {
      cited = `<blockquote type="cite" style="border: none">`
      "{cited}{layout.before}proxy: cy{layout.after}proxy: di</blockquote>"
        + earlier.replace("\n", "<br>")
    } else {
      "\n> Hello{layout.after.trim_chars(ascii_set("\r\n"))}proxy: cy\n{earlier}"
    }
  )

  expect layout.read(body) == :accepted([:ballot(samples.budget, :yes), :ballot(roof, :no)])
}

const coded_subject = "Re: [vote-2027] Elm: ballot for Ann Lee [vote-744cb9a9fb3d5583744e]"

// Headers that repeat the subject of an earlier email.
table Header | before: Str                                | after: Str {
  spanish    | "De: Ann\nEnviado: martes\nAsunto: "       | ""
  starred    | "*From:* Ann\n*Sent:* Monday\n*Subject:* " | "\n*To:* Vote"
  bare       | ""                                         | ""
  in_prose   | "Ann wrote in “"                           | "”:\n> Hello"
}

type Introduction = credit(Credit) | header(Header)

fn Introduction.text(self) -> Text {
  match self {
    :credit(credit) => credit.text
    :header(header) => "{header.before}{coded_subject}{header.after}"
  }
}

fn Layout.write(self, text: Str) -> Text {
  shown = if @is_html { text.replace("<", "&lt;").replace(">", "&gt;") } else { copy text }
  shown.lines().map(line => "{@before}{line}{@after}").join("")
}

fn Layout.read(self, body: Str) -> Content {
  media_type = if @is_html { "text/html" } else { "text/plain" }
  answer_in(sample_vote(), reply("Content-Type: {media_type}; charset=utf-8\r\n", body)).content
}

test "a reply means the same, whatever is in an unmarked quotation below it" (
  own: Attempted?,
  introduction: Introduction,
  earlier: List<Attempted>,
  letter_mark: Margin?,
  layout: Layout,
) {
  above = layout.write("budget: yes\n{own?.line("roof") else ""}\n")
  lines = earlier.map(each => "{each.line("roof")}\n").join("")
  letter = quoted_letter(:ballot(0), letter_mark?.text else "")
  below = layout.write("{introduction.text()}\n\n{lines}proxy: bo\n{letter}")
  expect layout.read(above + below) == layout.read(above)
}

test "words that have run into our letter aren't taken for a mark" {
  last = each("Ann", "roof: yes")
  earlier = "Ann <ann@x.test> wrote:\nroof: yes\n{last}{letters.marker}"
  expect content_of(sample_vote(), "roof: no\n{earlier}") == :accepted([:ballot(roof, :no)])
}

// What a mail program puts before each line that it quotes.
table Margin | text: Str {
  angle      | "> "
  deep       | " >>"
  bar        | "| "
  colon      | ": "
  guillemet  | "» "
  initials   | "Elm> "
}

test "an answer below a marked quotation counts, however that's introduced" (
  credit: Credit,
  inner: Introduction?,
  margin: Margin,
  layout: Layout,
) {
  header = (inner?.text() else "").lines().map(line => "{margin.text}{line}\n").join("")
  letter = quoted_letter(:ballot(0), margin.text)
  opening = layout.write("budget: yes\n{credit.text}\n\n")

  // Only a line feed ends a line that starts with ">".
  quotation = if layout.is_html { layout.write(header + letter) } else { "\n{header}{letter}" }
  both = Content.accepted([:ballot(samples.budget, :yes), :ballot(roof, :no)])
  for quoted in [quotation, layout.write("| Hello\n| {coded_subject}")] {
    expect layout.read(opening + quoted + layout.write("roof: no")) == both
  }

  if layout.is_html {
    block = "<div> <blockquote>{layout.write("{header}roof: yes")}</blockquote></div>"
    expect layout.read(opening + block + layout.write("roof: no")) == both
  }
}
