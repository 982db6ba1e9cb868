// Separates what an owner wrote from the letters that their reply quotes.
import html
import smtp
import unicode
import extra/mime
import ./letters

// Returns the lines that the sender wrote, apart from blank ones.
pub fn own_lines(message: mime.Part) -> List<Text> {
  // `gaps` has the positions in `lines` at which quoted lines were left out.
  var lines = List<Text>(), gaps = Set<Size>()
  for part in message.body_parts("text/plain") {
    for line in shown_text(part).lines() {
      // A mail program puts just one mark before a line that has other breaks in it.
      pieces = if is_marked(line) { [line] } else { unicode.split_where(line, is_line_break) }
      for piece in pieces {
        trimmed = unicode.trim(piece)
        if is_marked(trimmed) {
          gaps.add(lines.size)
        } else if not trimmed.is_empty() {
          lines.push(trimmed)
        }
      }
    }
  }

  has_mark = find_other_marks(lines)
  for at, line in lines {
    is_next_marked = gaps.has(at + 1) or has_mark.has(at + 1)
    introduces =
      not has_mark.has(at) and (has_code(line) or (is_credit(line) and not is_next_marked))
    if introduces or starts_unmarked_quote(line, lines[at + 1..]) { return copy lines[..at] }
  }

  lines
}

fn shown_text(part: mime.Part) -> Text {
  text = part.text_lossy()
  if part.headers.content_type() == "text/html" { return html_to_lines(text) }
  if not has_parameter(part, "format", "flowed") { return text }
  unwrap(text, deletes_space: has_parameter(part, "delsp", "yes"))
}

fn has_parameter(part: mime.Part, name: Str, value: Str) -> Bool {
  part.headers.param_lossy("content-type", name) is some(given)
    and given.equals_no_case_ascii(value)
}

// In flowed text (RFC 3676), a line that ends with a space goes on in the next, and a space at the
// start of a line was put there by the sender.
fn unwrap(flowed: Str, deletes_space: Bool) -> Text {
  lines = flowed.lines()
  var text = ""
  for at, line in lines {
    words = line.trim_prefix(" ")
    goes_on =
      words.ends_with(" ") and can_join(line) and lines.get(at + 1) is some(next) and can_join(next)
    text.add(if goes_on and deletes_space { words.trim_suffix(" ") } else { words })
    if not goes_on { text.push('\n') }
  }

  text
}

// Quoted lines are skipped, so they needn't be joined to each other. The RFC would join our marker
// to a line with a stray space, but the letter would then be read as the owner's.
fn can_join(line: Str) -> Bool {
  line != "-- " and not line.starts_with(">") and not line.contains(letters.marker)
}

fn is_marked(line: Str) -> Bool { unicode.trim(line).starts_with(">") }

// Text that's pasted from a word processor may have these in place of a line feed.
fn is_line_break(c: Char) -> Bool { c is '\r' | '\u{b}' | '\u{2028}' | '\u{2029}' }

// Some mail programs quote with a mark other than ">", such as "|", which `own_lines` leaves in.
// Returns the positions of the lines that come after our marker, and have the same mark as it has.
pub fn find_quoted_letter(lines: [Text]) -> Set<Size> {
  var quoted = Set<Size>()
  (first, mark) = find_marker(lines) else return quoted
  for index in first..lines.size {
    if lines[index].starts_with(mark) { quoted.add(index) }
  }

  quoted
}

// Returns the position of our letter's first line, and whatever has been put before it.
fn find_marker(lines: [Text]) -> (Size, Str)? {
  first = try lines.find_where(line => line.ends_with(letters.marker))
  (first, unicode.trim(lines[first].trim_suffix(letters.marker)))
}

// Returns the positions of the lines that start with "|", or with the mark that our letter has.
fn find_other_marks(lines: [Text]) -> Set<Size> {
  // A sentence or a name before our marker has only run into it.
  mark = find_marker(lines)?.1 else ""
  is_mark = mark.words().count() == 1 and not mark.chars.all(c => unicode.is_letter(c))
  var marked = Set<Size>()
  for index, line in lines {
    if line.starts_with("|") or (is_mark and line.starts_with(mark)) { marked.add(index) }
  }

  marked
}

// Some mail programs put the earlier message below the reply, with no ">" before its lines. All
// that follows is skipped, so this mustn't be anything that an owner is likely to write.
fn starts_unmarked_quote(line: Str, following: [Text]) -> Bool {
  lower = line.lower_ascii()
  if lower.starts_with("from:") {
    // Two more fields have to come next, though the From line may have been wrapped.
    are_fields = following.first_items(3).map(each => is_header_field(each))
    return are_fields is [true, true, ..] | [false, true, true]
  }

  if lower.starts_with("--") {
    return quote_titles.has(lower.trim_chars("-").cut_text("--").0.trim())
  }

  line.starts_with(letters.marker)
}

// This is a line such as "On Monday, Ann Lee <ann@example.com> wrote:", in any language.
fn is_credit(line: Str) -> Bool {
  (_, some(rest)) = line.cut('<') else return false
  (line.ends_with(":") or line.ends_with("：")) and rest.split('<').any(piece => {
    piece.cut('>') is (inside, some(_))
      and smtp.Address.parse_international(inside.trim().trim_prefix("mailto:")) is not none
  })
}

// Anyone's code will do, but a title such as "[vote-2027]" is too short to be one.
fn has_code(line: Str) -> Bool {
  line.split_text(letters.code_prefix).list()[1..].any(rest => {
    digits = rest.skip(0, letters.hex_digits)
    digits == 2 * letters.token_bytes and rest.get(digits) == ']'
  })
}

// These stand between dashes.
const quote_titles: List<Text> = [
  "original message",
  "forwarded message",
  "reply message",
  "message original",
  "message transféré",
]

fn is_header_field(line: Str) -> Bool {
  (name, some(_)) = line.cut(':') else return false
  name.lower_ascii() is "sent" | "date" | "to" | "cc" | "subject"
}

// Leaves out text that's struck out or isn't shown. A block quote becomes a line of just ">".
fn html_to_lines(source: Str) -> Text {
  var text = "", hidden_depth = 0, is_preformatted = false
  for token in html.tokenizer(source) {
    match token {
      :start(tag) => {
        if tag.name == "blockquote" and hidden_depth == 0 and not is_indent(tag) { text.add("\n>") }

        // Inside what's hidden, an indent is counted too, since its end tag is like a quote's.
        if is_hidden(tag.name) and (hidden_depth > 0 or not is_indent(tag)) { hidden_depth += 1 }
        if breaks_line(tag.name) { text.push('\n') }
        if tag.name is "td" | "th" { text.push(' ') }
        if tag.name == "pre" { is_preformatted = true }
      }
      :end(name) => {
        if is_hidden(name) and hidden_depth > 0 { hidden_depth -= 1 }
        if breaks_line(name) { text.push('\n') }
        if name == "pre" { is_preformatted = false }
      }
      :text(words) => if hidden_depth == 0 {
        text.add(words.replace("\r", "").replace("\n", if is_preformatted { "\n" } else { " " }))
      }
      :comment(_) => {}
    }
  }

  text
}

fn is_hidden(tag: Str) -> Bool {
  tag is "blockquote" | "style" | "script" | "title" | "s" | "strike" | "del"
}

// An editor's indent button makes a block quote with no bar beside it.
fn is_indent(tag: html.Tag) -> Bool {
  style = (tag.get("style") else "").replace(" ", "").lower_ascii()
  tag.name == "blockquote"
    and tag.get("type") is none
    and style.contains("border:none")
    and not style.contains("border-left")
}

fn breaks_line(tag: Str) -> Bool {
  tag is "br" | "p" | "div" | "li" | "tr" | "hr" | "blockquote" | "pre"
    or tag is "h1" | "h2" | "h3" | "h4" | "h5" | "h6"
    or tag is "table" | "caption" | "ul" | "ol" | "dl" | "dt" | "dd"
    or tag is "section" | "article" | "header" | "footer" | "address" | "center"
}
