// What the secretary reads.
import unicode
import ./count { Count }
import ./vote { Vote }

// Shows who has taken part, and not which way they've voted.
pub fn status(vote: Vote) -> Text {
  plan = vote.plan
  state = if vote.is_closed { "closed" } else { "closes" }
  "{plan.title}: {state} at {plan.show_time(plan.closes)}\n\n{participation(vote, vote.counts())}"
}

fn participation(vote: Vote, counts: [Count]) -> Text {
  total = vote.plan.roll.total_weight()
  var rows: List<List<Text>> = [["Motion", "Taking part", "Needed", ""]]
  for index, motion in vote.plan.motions {
    taking_part = counts[index].tally.taking_part()
    needed = motion.quorum.needed(total)
    verdict = if taking_part < needed {
      "short by {needed - taking_part}"
    } else {
      "has its quorum"
    }

    rows.push([motion.id, "{taking_part} of {total}", "{needed}", verdict])
  }

  unicode.format_table(rows, [:left, :right, :right])
}
