// Why an answer isn't counted. Each reason follows "because" in a letter or a trace.
//
// The journal keeps only a refusal's words, so its kind and the lines that it quotes are read back
// from them. Saved votes have these words too, so don't change them, or even their punctuation.
import unicode
import ./instructions { printable }

pub const cancelled = "the secretary cancelled it"
pub const old_code = "it replies to a ballot that has been replaced"
pub const late = "it arrived after closing"
pub const damaged = "the email was damaged on its way"
pub const own_proxy = "a proxy has to name another owner"

const wrong_address_prefix = "it came from "
const no_answer_prefix = "it has no line such as "

pub fn wrong_address(from: Str) -> Text {
  "{wrong_address_prefix}\"{from}\", which isn't on the roll for this owner"
}

pub fn no_answer(motion_id: Str) -> Text { "{no_answer_prefix}\"{motion_id}: abstain\"" }

// What's wrong with one line. The words follow the line, and mustn't have a quotation mark.
pub table Fault | words: Str {
  lookalike     | "looks like an answer, but isn't written as one"
  prose         | "isn't a ballot or a proxy"
  no_motion     | "doesn't name a motion"
  no_choice     | "isn't just yes, no, abstain or withdraw"
  no_owner      | "doesn't name an owner"
  many_owners   | "could be more than one owner"
}

pub fn bad_line(line: Str, fault: Fault) -> Text { "{quote(line)} {fault.words}" }

// `quoted_lines` tells the two lines apart by the `" and "` between them, and the sealing needs to
// see each.
pub fn conflict(earlier: Str, line: Str) -> Text { "it says both \"{earlier}\" and {quote(line)}" }

// The line is repeated in letters and reports, so it's kept short and printable. The sealing finds
// it by these quotation marks, so without them the results so far would show a choice.
fn quote(line: Str) -> Text { "\"{printable(unicode.trim(line).first_bytes(80))}\"" }

pub type Kind = cancelled | old_code | wrong_address | no_answer | other

pub fn kind_of(reason: Str) -> Kind {
  if reason == cancelled { return :cancelled }
  if reason == old_code { return :old_code }
  if reason.starts_with(wrong_address_prefix) { return :wrong_address }
  if reason.starts_with(no_answer_prefix) { :no_answer } else { :other }
}

// Returns the owner's lines that a refusal quotes. They may have quotation marks of their own.
pub fn quoted_lines(reason: Str) -> List<Str> {
  // These two quote an address and an example.
  if kind_of(reason) is :wrong_address | :no_answer { return [] }
  (_, some(rest)) = reason.cut('"') else return []
  rest.cut_last('"').0.split_text(`" and "`)
}
