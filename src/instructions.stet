// What an owner can say, in a reply or on paper: lines such as "roof: yes" and "proxy: ann".
import json { Json }
import ./count { Choice }
import ./lookalike { looks_like_answer }
import ./plan { Plan }
import ./refusal
import ./reply_text { Line }
import ./roll { Invalid }
import ./vote { Vote }

// A none withdraws the ballot, or ends the proxy.
pub type Instruction = ballot(motion: Size, choice: Choice?) | proxy(holder: Size?)
pub Instruction is Json

// What an instruction is about. A later one on the same subject replaces it.
pub type Subject = motion(Size) | proxy

pub fn Subject.id(self, plan: Plan) -> Text {
  if self is :motion(motion) { plan.motions[motion].id } else { "proxy" }
}

pub fn Instruction.subject(self) -> Subject {
  match self {
    :ballot(motion, _) => :motion(motion)
    :proxy(_) => :proxy
  }
}

pub fn Instruction.describe(self, plan: Plan) -> Text {
  match self {
    :ballot(motion, choice) => "{plan.motions[motion].id}: {choice?.name else "withdraw"}"
    :proxy(some(holder)) => "proxy: {plan.roll.owners[holder].id}"
    :proxy(none) => "proxy: none"
  }
}

// Reads the lines that `owner` wrote, and skips their prose. If any line looks like an instruction
// and isn't one, none of them counts, since we'd be guessing at what the owner meant. Many
// lines of our own letter look like instructions, so that alone isn't held against them.
pub fn parse(vote: Vote, owner: Size, lines: [Line]) -> List<Instruction> {
  // No line that is an answer, or looks like one, is passed over, and no answer is made up.
  claim if succeeds {
    every line in lines {
      parse_line(vote, owner, line.text) returns said and match said {
        some(instruction) => result.has(instruction)
        none => line.quoting.is_our_letter or not looks_like_answer(vote.plan.motions, line.text)
      }
    }
  }

  claim if succeeds {
    every at, instruction in result {
      (any line in lines {
        parse_line(vote, owner, line.text) returns some(said) and said == instruction
      }) and every earlier in 0..at { result[earlier].subject() != instruction.subject() }
    }
  }

  var found = List<Instruction>()
  for line in lines {
    text = line.text
    instruction = parse_line(vote, owner, text) else {
      if line.quoting.is_our_letter or not looks_like_answer(vote.plan.motions, text) { continue }
      fail bad_line(text, :lookalike)
    }

    if found.has(instruction) { continue }
    if found.first_where(other => other.subject() == instruction.subject()) is some(other) {
      fail Invalid { message: refusal.conflict(other.describe(vote.plan), text) }
    }

    found.push(instruction)
  }

  if found.is_empty() {
    example = vote.plan.motions[vote.open_motions()[0]]
    fail Invalid { message: refusal.no_answer(example.id) }
  }

  found
}

// Like `parse`, for what the secretary types, which has no prose to skip.
pub fn parse_paper(vote: Vote, owner: Size, lines: [Text]) -> List<Instruction> {
  for line in lines {
    if parse_line(vote, owner, line) is none { fail bad_line(line, :prose) }
  }

  parse(vote, owner, lines.map(line => Line { text: line }))
}

fn parse_line(vote: Vote, owner: Size, line: Str) -> Instruction? {
  words = line.replace("\u{a0}", " ").lower_ascii()
  (before, after) = words.cut(':')
  if after is some(rest) {
    return parse_pair(vote, owner, before.trim(), rest.trim(), line)
  }

  // Without a colon, only a line such as "roof yes" is plain enough.
  [key, value] = words.words().list() else return none
  if key != "proxy" and not vote.plan.motions.any(motion => motion.id == key) { return none }
  parse_pair(vote, owner, key, value, line)
}

fn parse_pair(vote: Vote, owner: Size, key: Str, value: Str, line: Str) -> Instruction? {
  if key == "proxy" { return :proxy(parse_holder(vote, owner, value, line)) }

  word = without_period(value)
  choice = Choice.from_name(word)
  is_answer = choice is not none or word == "withdraw"
  motion = vote.plan.motions.find_where(each => each.id == key) else {
    if is_answer { fail bad_line(line, :no_motion) }
    return none
  }

  if not is_answer { fail bad_line(line, :no_choice) }
  :ballot(motion, choice)
}

fn parse_holder(vote: Vote, owner: Size, value: Str, line: Str) -> Size? {
  if without_period(value) == "none" { return none }

  // The period may be part of the name, as in "Al Day Jr.".
  var holders = vote.find_owners(value)
  if holders.is_empty() { holders = vote.find_owners(without_period(value)) }
  match holders {
    [] => fail bad_line(line, :no_owner)
    [holder] if holder == owner => fail Invalid { message: refusal.own_proxy }
    [holder] => holder
    else => fail bad_line(line, :many_owners)
  }
}

fn bad_line(line: Str, fault: refusal.Fault) -> Invalid {
  Invalid { message: refusal.bad_line(line, fault) }
}

fn without_period(text: Str) -> Str { text.trim_suffix(".").trim_suffix("!") }

pub fn printable(text: Str) -> Text {
  var shown = ""
  for c in text.chars {
    shown.push_char(if c is '\n' | '\t' or c.is_unsafe_to_print() { ' ' } else { c })
  }

  shown
}
