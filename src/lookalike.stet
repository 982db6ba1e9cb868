// Spots a line that was probably meant as an answer, without guessing at what it means.
import unicode
import ./plan { Motion }

// Behind any bullet, list number or marks, such a line begins with "proxy", or else begins with a
// motion's id and later has an answer. Each has to be a whole word.
pub fn looks_like_answer(motions: [Motion], line: Str) -> Bool {
  text = unicode.nfc(line).lower_ascii()
  last_answer = find_last_answer(text)

  // An id such as "2" or "_roof" can itself look like a list number or a mark, so it's looked for
  // after each of them.
  var rest: Str = text, has_had_letter = false
  while not rest.is_empty() {
    if starts_with_word(rest, "proxy") { return true }
    if last_answer is some(answer) {
      gap = answer - (text.size - rest.size)
      if motions.any(each => each.id.size <= gap and starts_with_word(rest, each.id)) {
        return true
      }
    }

    (token, after) = split_token(rest)
    if not starts_with_mark(token) and not is_list_number(token, after) {
      // Only one letter is passed over, since "P.S." isn't a list number.
      if has_had_letter or not is_list_letter(token, after) { return false }
      has_had_letter = true
    }

    rest = after
  }

  false
}

// Returns where the last yes, no, abstain or withdraw starts.
fn find_last_answer(text: Str) -> Int? {
  var rest = text, found: Int? = none
  while not rest.is_empty() {
    (token, after) = split_token(rest)
    if token is "yes" | "no" | "abstain" | "withdraw" { found = text.size - rest.size }
    rest = after
  }

  found
}

// Splits off the first word, or else the first character.
fn split_token(text: Str) -> (Str, Str) {
  (word, rest) = unicode.split_prefix_where(text, is_word_char)
  if not word.is_empty() { return (word, rest) }
  (_, size) = text.bytes.decode_char(0) else panic("the text isn't empty")
  (text[..size], text[size..])
}

fn is_word_char(c: Char) -> Bool { unicode.is_letter(c) or unicode.is_digit(c) }

fn starts_with_mark(text: Str) -> Bool {
  text.bytes.decode_char(0) is some((c, _)) and not is_word_char(c)
}

fn starts_with_word(text: Str, word: Str) -> Bool {
  text.strip_prefix(word) is some(rest) and (rest.is_empty() or starts_with_mark(rest))
}

const digits = ascii_set("0123456789")

// A long number with no stop after it is prose, as in "2027 budget".
fn is_list_number(token: Str, after: Str) -> Bool {
  token.bytes.all(byte => digits.has(byte)) and (token.size <= 2 or starts_with_stop(after))
}

// These are as in "b)", "1a." and "iv.". Some mail programs write a bullet as "o".
fn is_list_letter(token: Str, after: Str) -> Bool {
  letters = token.trim_chars(digits)
  is_label = letters.size == 1 or letters.bytes.all(byte => byte is 'i' | 'v' | 'x')
  token == "o" or (is_label and starts_with_stop(after))
}

fn starts_with_stop(text: Str) -> Bool { text.get(0) is some('.' | ')' | ']') }
