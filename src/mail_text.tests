import codec
import ./sample_replies {
  Attempted, Credit, Front, Prose, answer_in, content_of, content_of_html, lines_of, quoted_letter,
  reply,
}
import ./samples { roof, sample_vote }

test "a reply that has only HTML is read" {
  body = "<style>p \{}</style><div>roof:\n<s>no</s><b>yes</b></div>a<br>b<blockquote>c</blockquote>"
  expect lines_of("text/html", body) == ["roof: yes", "a", "b"]
}

test "a block quote with a bar beside it isn't an indent" {
  outlook = `<blockquote style="border:none;border-left:solid #ccc 1pt">`
  expect lines_of("text/html", "a{outlook}b</blockquote>c") == ["a", "c"]
}

test "the plain version is preferred, and decoded" {
  body = """
    --b
    Content-Transfer-Encoding: quoted-printable

    roof: y=
    es
    --b
    Content-Type: text/html

    other
    --b--
    """
  expect lines_of("multipart/alternative; boundary=b", body) == ["roof: yes"]
}

test "an answer on a line of its own in HTML is counted or refuses the reply" {
  (before, after) = each(
    ("<table><tr><td>roof</td><td>", "</td></tr></table>"),
    ("<table><tr><th>roof<td>", "</table>Ann"),
    ("<h2>My vote</h2>roof ", "<h6>Ann</h6>"),
    ("<pre>Hello\r\nroof ", "\r\n&gt; roof: yes, no or abstain</pre>"),
    ("<pre>Hello</pre>roof\n", ""),
    ("<dl><dt>Hello<dd>roof ", "</dl>"),
    ("<ul><li>Hello</ul>roof ", ""),
    ("Hello<section>roof ", "</section>Ann"),
  )
  expect content_of_html("{before}no{after}")
    == :accepted([:ballot(samples.budget, :yes), :ballot(roof, :no)])
  expect content_of_html("{before}- no{after}") is :refused(_)
}

const flowed = "text/plain; format=flowed"

test "a flowed line goes on in the next, even if both are answers" {
  expect lines_of(flowed, "budget: yes \nroof: no ") == ["budget: yes roof: no"]
  expect lines_of(flowed, "a \n b \n > c\n \nd \n\ne") == ["a b > c", "d", "e"]
  expect lines_of("{flowed}; delsp=yes", "a  \nb \nc") == ["a bc"]
}

test "a flowed line stops at a signature, and at either end of a quotation" {
  expect lines_of(flowed, "a \n-- \nb \n> c \nd") == ["a", "--", "b", "d"]
}

test "other mail's lines aren't joined" {
  media_type = each("text/plain", "text/plain; format=fixed", "text/plain; delsp=yes")
  expect lines_of(media_type, "a \nb") == ["a", "b"]
  expect lines_of("text/html; format=flowed", "<pre>a \nb</pre>") == ["a", "b"]
}

type Sentence = answer(Attempted) | prose(Front, Prose) | credit(Credit) | empty

// A line as the owner sees it, and the places where their mail program may wrap it.
data Paragraph { sentence: Sentence, is_quoted: Bool, wraps: List<u8>, is_stuffed: Bool }

fn Paragraph.text(self) -> Text {
  match @sentence {
    :answer(attempted) => attempted.line("roof")
    :prose(front, prose) => "{front.text}{prose.text}"
    :credit(credit) => credit.text.trim()
    :empty => ""
  }
}

// Writes the paragraph as RFC 3676 says. With `delsp`, it can be wrapped inside a word.
fn Paragraph.flowed(self, delsp: Bool) -> Text {
  var lines: List<Text> = [""]
  for at, c in @text().char_list() {
    lines[lines.size - 1].push_char(c)
    if @wraps.any(wrap => wrap % 32 == at) and (delsp or c == ' ') {
      if delsp { lines[lines.size - 1].push(' ') }
      lines.push("")
    }
  }

  mark = if @is_quoted { ">" } else { "" }
  lines
    .map(line => {
      is_stuffed = @is_stuffed or line.starts_with(" ") or line.starts_with(">")
      "{mark}{if is_stuffed { " " } else { "" }}{line}\r\n"
    })
    .join("")
}

table Flow | delsp: Bool | parameters: Str {
  usual    | false       | "format=flowed"
  spelled  | false       | `Format="Flowed"; DelSp=No`
  deleting | true        | "delsp=yes; format=flowed"
  shouted  | true        | `FORMAT=FLOWED; DELSP="YES"`
}

test "a flowed reply means the same, wherever it's wrapped" (
  paragraphs: List<Paragraph>,
  flow: Flow,
  is_in_part: Bool,
) {
  seen = paragraphs.map(each => "{if each.is_quoted { "> " } else { "" }}{each.text()}\n").join("")
  sent = "budget: yes\r\n" + paragraphs.map(each => each.flowed(flow.delsp)).join("")
  header = "Content-Type: text/plain; charset=utf-8; {flow.parameters}\r\n"
  raw = if is_in_part {
    part = "{header}Content-Transfer-Encoding: base64\r\n\r\n{codec.base64(sent)}"
    reply("Content-Type: multipart/alternative; boundary=b\r\n", "--b\r\n{part}\r\n--b--")
  } else {
    reply(header, sent)
  }

  expect answer_in(sample_vote(), raw).content == content_of(sample_vote(), "budget: yes\n{seen}")
}

test "a stray space in flowed mail doesn't make our letter cost a vote" {
  above = each("roof: no ", "roof: no\nElm vote wrote: ")
  quoted = quoted_letter(:receipt(0), each("", "> ", "| "))
  raw = reply("Content-Type: text/plain; format=flowed\r\n", "{above}\n{quoted}")
  expect answer_in(sample_vote(), raw).content == :accepted([:ballot(roof, :no)])
}
