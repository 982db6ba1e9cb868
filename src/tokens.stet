// Makes, writes and finds the secrets that mail carries: an owner's code in a subject, and an
// attempt's id in the headers.
import codec

pub const code_prefix = "[vote-"
const attempt_prefix = "quorum-letter-"

// A token is this many bytes, written in hexadecimal.
const token_bytes = 10
const hex_digits = ascii_set("0123456789abcdef")

// Returns a token that nobody can guess.
pub fn new() -> Text { codec.hex(Random.bytes(token_bytes)) }

pub fn show_code(code: Str) -> Text { "{code_prefix}{code}]" }

pub fn show_attempt(id: Str) -> Text { "{attempt_prefix}{id}" }

// Returns whatever might be a code, for the caller to look up. A title or a name may resemble one.
pub fn codes_in(subject: Str) -> List<Text> {
  claim every code in result { subject.contains(code_prefix + code) }

  scan(code_prefix, subject).map(found => found.digits)
}

// Like `codes_in`, for the ids of attempts.
pub fn attempts_in(raw: [u8]) -> List<Text> { scan(attempt_prefix, raw).map(found => found.digits) }

// Anyone's code will do, but a title such as "[vote-2027]" is too short to be one.
pub fn has_code(line: Str) -> Bool {
  scan(code_prefix, line).any(found => found.digits.size == 2 * token_bytes and found.next == ']')
}

// The hexadecimal digits that follow a prefix, and the byte that follows them.
data Found { digits: Text, next: u8? }

fn scan(prefix: Str, text: [u8]) -> List<Found> {
  claim every each in result { text.contains(prefix + each.digits) }

  var found = List<Found>(), rest = text
  while rest.cut_bytes(prefix).1 is some(after) {
    invariant rest.size <= text.size and rest == text[text.size - rest.size..]
    invariant every each in found { text.contains(prefix + each.digits) }

    end = after.skip(0, hex_digits)
    if after[..end].utf8() is some(digits) { found.push(Found { digits, next: after.get(end) }) }
    rest = after
  }

  found
}
