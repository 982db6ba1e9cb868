// Separates what an owner wrote from the letters that their reply quotes.
import smtp
import unicode
import ./letters
import ./tokens

// What the start of a line says about whether it's quoted.
pub table Quoting | has_mark: Bool | is_our_letter: Bool {
  unquoted        | false          | false
  angle           | true           | false  // ">"
  other_mark      | true           | false  // "|", or the mark that our letter has
  marked_letter   | true           | true   // our letter's mark, from its first line on
  run_on_letter   | false          | true   // the same, for words that have run into that line
}

pub data Line { text: Str, quoting: Quoting = :unquoted }

// Returns the lines to read for answers, which leaves out blank ones and sure quotations. A mark
// other than ">" may be the owner's own, as in a table, so those lines stay, and say how they're
// marked.
pub fn lines_to_read(body: Str) -> List<Line> {
  var lines = split_lines(body)
  note_other_marks(edit lines)
  if find_unmarked_quotation(lines) is some(start) { lines.truncate(start) }
  lines.retain(line => line.quoting is not :angle)
  lines
}

// Most of a reply may be quoted, so only the first of a run of lines with ">" is kept.
fn split_lines(body: Str) -> List<Line> {
  var lines = List<Line>()
  for line in body.lines() {
    // A mail program puts just one mark before a line that has other breaks in it.
    if has_angle(line) {
      add_line(edit lines, line)
    } else {
      for piece in unicode.split_where(line, is_line_break) { add_line(edit lines, piece) }
    }
  }

  lines
}

fn add_line(edit lines: List<Line>, line: Str) {
  from line

  text = unicode.trim(line)
  if text.starts_with(">") {
    if lines.last()?.quoting is not some(:angle) { lines.push(Line { text, quoting: :angle }) }
  } else if not text.is_empty() {
    lines.push(Line { text })
  }
}

fn has_angle(line: Str) -> Bool { unicode.trim(line).starts_with(">") }

// Text that's pasted from a word processor may have these in place of a line feed.
fn is_line_break(c: Char) -> Bool { c is '\r' | '\u{b}' | '\u{2028}' | '\u{2029}' }

// Some mail programs quote with a mark other than ">", which shows before our letter's first line.
fn note_other_marks(edit lines: List<Line>) {
  letter = find_our_letter(lines)
  for at, edit line in lines {
    if line.quoting is :angle { continue }
    has_bar = line.text.starts_with("|")
    if has_bar { line.quoting = :other_mark }
    if letter is some(ours) and line.text.starts_with(ours.prefix) {
      has_mark = has_bar or ours.is_prefix_a_mark
      if at >= ours.start {
        line.quoting = if has_mark { :marked_letter } else { :run_on_letter }
      } else if has_mark {
        line.quoting = :other_mark
      }
    }
  }
}

// `start` is the position of our letter's first line, and `prefix` is what has been put before it.
data OurLetter { start: Size, prefix: Text, is_prefix_a_mark: Bool }

fn find_our_letter(lines: [Line]) -> OurLetter? {
  start =
    try lines.find_where(line => line.quoting is not :angle and line.text.ends_with(letters.marker))
  prefix = unicode.trim(lines[start].text.trim_suffix(letters.marker))

  // A sentence or a name before our marker has only run into it.
  is_prefix_a_mark = prefix.words().count() == 1 and not prefix.chars.all(c => unicode.is_letter(c))
  OurLetter { start, prefix, is_prefix_a_mark }
}

// Some mail programs put the earlier message below the reply, with no mark before its lines. All
// that follows is skipped, so this mustn't find anything that an owner is likely to write.
fn find_unmarked_quotation(lines: [Line]) -> Size? {
  for at, line in lines {
    following = lines[at + 1..]
    if introduces_quotation(line, following) or begins_message(line.text, following) { return at }
  }

  none
}

fn introduces_quotation(line: Line, following: [Line]) -> Bool {
  if line.quoting.has_mark { return false }
  is_next_marked = following.first() is some(next) and next.quoting.has_mark
  tokens.has_code(line.text) or (is_credit(line.text) and not is_next_marked)
}

// This is a forwarded header, or our letter's first line.
fn begins_message(line: Str, following: [Line]) -> Bool {
  lower = line.lower_ascii()
  if lower.starts_with("from:") { return has_more_fields(following) }
  if lower.starts_with("--") {
    return quote_titles.has(lower.trim_chars("-").cut_text("--").0.trim())
  }

  line.starts_with(letters.marker)
}

// Two more fields have to come after a From line, though that may have been wrapped.
fn has_more_fields(following: [Line]) -> Bool {
  var are_fields = List<Bool>()
  for line in following {
    if line.quoting is not :angle { are_fields.push(is_header_field(line.text)) }
    if are_fields.size == 3 { break }
  }

  are_fields is [true, true, ..] | [false, true, true]
}

// This is a line such as "On Monday, Ann Lee <ann@example.com> wrote:", in any language.
fn is_credit(line: Str) -> Bool {
  (_, some(rest)) = line.cut('<') else return false
  (line.ends_with(":") or line.ends_with("：")) and rest.split('<').any(piece => {
    piece.cut('>') is (inside, some(_))
      and smtp.Address.parse_international(inside.trim().trim_prefix("mailto:")) is not none
  })
}

// These stand between dashes.
const quote_titles: List<Text> = [
  "original message",
  "forwarded message",
  "reply message",
  "message original",
  "message transféré",
]

fn is_header_field(line: Str) -> Bool {
  (name, some(_)) = line.cut(':') else return false
  name.lower_ascii() is "sent" | "date" | "to" | "cc" | "subject"
}
