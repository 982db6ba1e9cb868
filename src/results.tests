import ./instructions
import ./samples { ann, bo, cy, di, ed, hour, sample_vote }

fn vote_with(answers: [(Size, Str)]) -> Vote {
  var state = sample_vote()
  for (owner, line) in answers {
    content = vote.Content.accepted(instructions.parse(state.plan, owner, [line]))
    state.apply(:answered(Answer {
      owner,
      source: :paper,
      arrived: hour(2),
      dated: hour(1),
      content,
    }))
  }

  state
}

test "the summary points out a quorum that rests on a disputed home" {
  expect summary(vote_with([(ann, "budget yes"), (bo, "budget no"), (cy, "budget yes")])) == """
    Spring vote: closed at 2027-03-13T12:00:00Z, total weight 20

    Motion  Outcome    Taking part  Needed  Yes  No  Abstain  Disputed  Absent
    budget  PASSED               5       5    3   0        0         2      15
    roof    NO QUORUM            0      12    0   0        0         0      20

    budget - Adopt the budget.
      To pass it needed 2 yes, of the 3 cast yes or no.
      Its quorum rests on homes whose owners disagreed.
    roof - Replace the roof.

    """
}

test "a home's trace shows each owner's voice and all that they sent" {
  text = with_traces(vote_with([
    (ann, "roof yes"),
    (ann, "roof no"),
    (ann, "proxy flo"),
    (bo, "proxy cy"),
    (cy, "proxy di"),
    (di, "proxy cy"),
    (di, "roof no"),
  ]))
  when = "[dated 2027-03-01T01:00:00Z, arrived 2027-03-01T02:00:00Z, on paper]"
  expect text.contains("""
    1 Elm (weight 2)
      budget: ABSENT
        Ann Lee (ann): no vote, as proxy ann > flo wasn't used
        Bo Lee (bo): no vote, as proxy bo > cy > di > cy runs in a circle
      roof: NO
        Ann Lee (ann): no, by own ballot, overriding a proxy to flo
        Bo Lee (bo): no, by proxy bo > cy > di
      Ann Lee (ann): no ballot emailed, 0 reminders
        roof: yes {when}
        roof: no {when}
        proxy: flo {when}
      Bo Lee (bo): no ballot emailed, 0 reminders
        proxy: cy {when}
    """)
}

test "a home that never answered has a trace too" {
  expect with_traces(vote_with([(ed, "roof yes")])).ends_with("""
    5 Elm (weight 6)
      budget: ABSENT
        Flo Gray (flo): no vote
      roof: ABSENT
        Flo Gray (flo): no vote
      Flo Gray (flo): no ballot emailed, 0 reminders

    """)
}
