// Shows what owners said, without giving away a choice on a motion that has no result yet.
import ./count { Choice }
import ./instructions { Instruction }
import ./refusal
import ./vote { Vote }

pub fn show_line(vote: Vote, line: Instruction) -> Text {
  if line is :ballot(motion, some(_)) and not vote.has_result(motion) {
    return "{vote.plan.motions[motion].id}: (sealed)"
  }

  line.describe(vote.plan)
}

pub proof fn choice_is_hidden(vote: Vote, motion: Size, one: Choice, other: Choice) {
  require not vote.is_closed and not vote.closed_motions.has(motion)
  claim show_line(vote, :ballot(motion, one)) == show_line(vote, :ballot(motion, other))
}

// A refusal may quote the owner, and a line that we couldn't read may be about any motion.
pub fn show_reason(vote: Vote, reason: Str) -> Text {
  if vote.is_closed or refusal.quoted_lines(reason).all(line => is_harmless(vote, line)) {
    return reason
  }

  "of a line that's sealed until the vote closes"
}

// A line such as "budget: maybe" or "budget - no" has no room to speak of another motion.
fn is_harmless(vote: Vote, line: Str) -> Bool {
  text = line.lower_ascii().replace(":", " ").replace(" - ", " ")
  [subject, word] = text.words().list() else return false
  word.trim_suffix(".").bytes.all(byte => byte.is_letter())
    and (subject == "proxy"
      or vote.closed_motions.any((motion, _) => vote.plan.motions[motion].id == subject))
}
