// Separates what an owner wrote from the letters that their reply quotes.
import smtp
import unicode
import extra/mime
import ./letters
import ./mail_text
import ./tokens

// Returns the lines that the sender wrote, apart from blank ones.
pub fn own_lines(message: mime.Part) -> List<Text> {
  // `gaps` has the positions in `lines` at which quoted lines were left out.
  var lines = List<Text>(), gaps = Set<Size>()
  for line in mail_text.body_of(message).lines() {
    // A mail program puts just one mark before a line that has other breaks in it.
    pieces = if is_marked(line) { [line] } else { unicode.split_where(line, is_line_break) }
    for piece in pieces {
      trimmed = unicode.trim(piece)
      if is_marked(trimmed) {
        gaps.add(lines.size)
      } else if not trimmed.is_empty() {
        lines.push(trimmed)
      }
    }
  }

  has_mark = find_other_marks(lines)
  for at, line in lines {
    is_next_marked = gaps.has(at + 1) or has_mark.has(at + 1)
    introduces =
      not has_mark.has(at) and (tokens.has_code(line) or (is_credit(line) and not is_next_marked))
    if introduces or starts_unmarked_quote(line, lines[at + 1..]) { return copy lines[..at] }
  }

  lines
}

fn is_marked(line: Str) -> Bool { unicode.trim(line).starts_with(">") }

// Text that's pasted from a word processor may have these in place of a line feed.
fn is_line_break(c: Char) -> Bool { c is '\r' | '\u{b}' | '\u{2028}' | '\u{2029}' }

// Some mail programs quote with a mark other than ">", such as "|", which `own_lines` leaves in.
// Returns the positions of the lines that come after our marker, and have the same mark as it has.
pub fn find_quoted_letter(lines: [Text]) -> Set<Size> {
  var quoted = Set<Size>()
  (first, mark) = find_marker(lines) else return quoted
  for index in first..lines.size {
    if lines[index].starts_with(mark) { quoted.add(index) }
  }

  quoted
}

// Returns the position of our letter's first line, and whatever has been put before it.
fn find_marker(lines: [Text]) -> (Size, Str)? {
  first = try lines.find_where(line => line.ends_with(letters.marker))
  (first, unicode.trim(lines[first].trim_suffix(letters.marker)))
}

// Returns the positions of the lines that start with "|", or with the mark that our letter has.
fn find_other_marks(lines: [Text]) -> Set<Size> {
  // A sentence or a name before our marker has only run into it.
  mark = find_marker(lines)?.1 else ""
  is_mark = mark.words().count() == 1 and not mark.chars.all(c => unicode.is_letter(c))
  var marked = Set<Size>()
  for index, line in lines {
    if line.starts_with("|") or (is_mark and line.starts_with(mark)) { marked.add(index) }
  }

  marked
}

// Some mail programs put the earlier message below the reply, with no ">" before its lines. All
// that follows is skipped, so this mustn't be anything that an owner is likely to write.
fn starts_unmarked_quote(line: Str, following: [Text]) -> Bool {
  lower = line.lower_ascii()
  if lower.starts_with("from:") {
    // Two more fields have to come next, though the From line may have been wrapped.
    are_fields = following.first_items(3).map(each => is_header_field(each))
    return are_fields is [true, true, ..] | [false, true, true]
  }

  if lower.starts_with("--") {
    return quote_titles.has(lower.trim_chars("-").cut_text("--").0.trim())
  }

  line.starts_with(letters.marker)
}

// This is a line such as "On Monday, Ann Lee <ann@example.com> wrote:", in any language.
fn is_credit(line: Str) -> Bool {
  (_, some(rest)) = line.cut('<') else return false
  (line.ends_with(":") or line.ends_with("：")) and rest.split('<').any(piece => {
    piece.cut('>') is (inside, some(_))
      and smtp.Address.parse_international(inside.trim().trim_prefix("mailto:")) is not none
  })
}

// These stand between dashes.
const quote_titles: List<Text> = [
  "original message",
  "forwarded message",
  "reply message",
  "message original",
  "message transféré",
]

fn is_header_field(line: Str) -> Bool {
  (name, some(_)) = line.cut(':') else return false
  name.lower_ascii() is "sent" | "date" | "to" | "cc" | "subject"
}
