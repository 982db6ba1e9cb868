// Separates what an owner wrote from the letters that their reply quotes.
import html
import unicode
import extra/mime
import ./letters

// Returns the lines that the sender wrote.
pub fn own_lines(message: mime.Part) -> List<Text> {
  var lines = List<Text>()
  for part in message.body_parts("text/plain") {
    text = part.text_lossy()
    plain = if part.headers.content_type() == "text/html" { html_to_lines(text) } else { text }
    for line in plain.lines() {
      trimmed = unicode.trim(line)
      if trimmed.starts_with(">") { continue }
      if starts_unmarked_quote(trimmed) { return lines }
      lines.push(trimmed)
    }
  }

  lines
}

// Some mail programs quote with a mark other than ">", such as "|", which `own_lines` leaves in.
// Returns the positions of the lines that come after our marker, and have the same mark as it has.
pub fn find_quoted_letter(lines: [Text]) -> Set<Size> {
  var quoted = Set<Size>()
  first = lines.find_where(line => line.ends_with(letters.marker)) else return quoted
  mark = unicode.trim(lines[first].trim_suffix(letters.marker))
  for index in first..lines.size {
    if lines[index].starts_with(mark) { quoted.add(index) }
  }

  quoted
}

// Some mail programs put the earlier message below the reply, with no ">" before its lines.
fn starts_unmarked_quote(line: Str) -> Bool {
  lower = line.lower_ascii()
  line.starts_with(letters.marker)
    or lower.starts_with("from:")
    or (lower.starts_with("--") and lower.contains(" message"))
}

// Leaves out block quotes, and text that's struck out or isn't shown.
fn html_to_lines(source: Str) -> Text {
  var text = "", hidden_depth = 0, is_preformatted = false
  for token in html.tokenizer(source) {
    match token {
      :start(tag) => {
        if is_hidden(tag.name) { hidden_depth += 1 }
        if breaks_line(tag.name) { text.push('\n') }
        if tag.name is "td" | "th" { text.push(' ') }
        if tag.name == "pre" { is_preformatted = true }
      }
      :end(name) => {
        if is_hidden(name) and hidden_depth > 0 { hidden_depth -= 1 }
        if breaks_line(name) { text.push('\n') }
        if name == "pre" { is_preformatted = false }
      }
      :text(words) => if hidden_depth == 0 {
        text.add(words.replace("\r", "").replace("\n", if is_preformatted { "\n" } else { " " }))
      }
      :comment(_) => {}
    }
  }

  text
}

fn is_hidden(tag: Str) -> Bool {
  tag is "blockquote" | "style" | "script" | "title" | "s" | "strike" | "del"
}

fn breaks_line(tag: Str) -> Bool {
  tag is "br" | "p" | "div" | "li" | "tr" | "hr" | "blockquote" | "pre"
    or tag is "h1" | "h2" | "h3" | "h4" | "h5" | "h6"
    or tag is "table" | "caption" | "ul" | "ol" | "dl" | "dt" | "dd"
    or tag is "section" | "article" | "header" | "footer" | "address" | "center"
}
