// Decodes an email's body into the plain lines that a mail program would show.
import html
import extra/mime
import ./letters

// The plain version is preferred, if the email has one.
pub fn body_of(message: mime.Part) -> Text {
  message.body_parts("text/plain").map(part => shown_text(part)).join("\n")
}

fn shown_text(part: mime.Part) -> Text {
  text = part.text_lossy()
  if part.headers.content_type() == "text/html" { return html_to_lines(text) }
  if not has_parameter(part, "format", "flowed") { return text }
  unwrap(text, deletes_space: has_parameter(part, "delsp", "yes"))
}

fn has_parameter(part: mime.Part, name: Str, value: Str) -> Bool {
  part.headers.param_lossy("content-type", name) is some(given)
    and given.equals_no_case_ascii(value)
}

// In flowed text (RFC 3676), a line that ends with a space goes on in the next, and a space at the
// start of a line was put there by the sender.
fn unwrap(flowed: Str, deletes_space: Bool) -> Text {
  lines = flowed.lines()
  var text = ""
  for at, line in lines {
    words = line.trim_prefix(" ")
    goes_on =
      words.ends_with(" ") and can_join(line) and lines.get(at + 1) is some(next) and can_join(next)
    text.add(if goes_on and deletes_space { words.trim_suffix(" ") } else { words })
    if not goes_on { text.push('\n') }
  }

  text
}

// Quoted lines are skipped, so they needn't be joined to each other. The RFC would join our marker
// to a line with a stray space, but the letter would then be read as the owner's.
fn can_join(line: Str) -> Bool {
  line != "-- " and not line.starts_with(">") and not line.contains(letters.marker)
}

// Leaves out text that's struck out or isn't shown. A block quote becomes a line of just ">".
fn html_to_lines(source: Str) -> Text {
  var text = "", hidden_depth = 0, is_preformatted = false
  for token in html.tokenizer(source) {
    match token {
      :start(tag) => {
        if tag.name == "blockquote" and hidden_depth == 0 and not is_indent(tag) { text.add("\n>") }

        // Inside what's hidden, an indent is counted too, since its end tag is like a quote's.
        if is_hidden(tag.name) and (hidden_depth > 0 or not is_indent(tag)) { hidden_depth += 1 }
        if breaks_line(tag.name) { text.push('\n') }
        if tag.name is "td" | "th" { text.push(' ') }
        if tag.name == "pre" { is_preformatted = true }
      }
      :end(name) => {
        if is_hidden(name) and hidden_depth > 0 { hidden_depth -= 1 }
        if breaks_line(name) { text.push('\n') }
        if name == "pre" { is_preformatted = false }
      }
      :text(words) => if hidden_depth == 0 {
        text.add(words.replace("\r", "").replace("\n", if is_preformatted { "\n" } else { " " }))
      }
      :comment(_) => {}
    }
  }

  text
}

fn is_hidden(tag: Str) -> Bool {
  tag is "blockquote" | "style" | "script" | "title" | "s" | "strike" | "del"
}

// An editor's indent button makes a block quote with no bar beside it.
fn is_indent(tag: html.Tag) -> Bool {
  style = (tag.get("style") else "").replace(" ", "").lower_ascii()
  tag.name == "blockquote"
    and tag.get("type") is none
    and style.contains("border:none")
    and not style.contains("border-left")
}

fn breaks_line(tag: Str) -> Bool {
  tag is "br" | "p" | "div" | "li" | "tr" | "hr" | "blockquote" | "pre"
    or tag is "h1" | "h2" | "h3" | "h4" | "h5" | "h6"
    or tag is "table" | "caption" | "ul" | "ol" | "dl" | "dt" | "dd"
    or tag is "section" | "article" | "header" | "footer" | "address" | "center"
}
