// Shows what owners said, without giving away a choice on a motion that has no result yet.
import ./instructions { Instruction, no_answer_prefix }
import ./vote { Vote, wrong_address_prefix }

pub fn show_line(vote: Vote, line: Instruction) -> Text {
  if line is :ballot(motion, some(_)) and not vote.has_result(motion) {
    return "{vote.plan.motions[motion].id}: (sealed)"
  }

  line.describe(vote.plan)
}

// A refusal may quote the owner, and a line that we couldn't read may be about any motion.
pub fn show_reason(vote: Vote, reason: Str) -> Text {
  if vote.is_closed or not quotes_owner(reason) { return reason }
  "of a line that's sealed until the vote closes"
}

fn quotes_owner(reason: Str) -> Bool {
  reason.has('"')
    and not reason.starts_with(wrong_address_prefix)
    and not reason.starts_with(no_answer_prefix)
}
