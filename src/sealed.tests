import ./samples { ann, ed, enter, extend, extension_to, hour, sample_vote }

// The budget has closed, and the roof is open.
fn extended_vote() -> Vote {
  var state = sample_vote()
  enter(edit state, ed, "budget yes", hour(1))
  extend(edit state, extension_to(400))
  state
}

// Returns why a reply of Ann's is refused.
fn refusal_of(state: Vote, text: Str) -> Text {
  _ = samples.parse(state, ann, text) catch e { return e.message }
  panic("the reply is accepted")
}

test "a refusal that may give away a choice is sealed until the vote closes" {
  var state = extended_vote()
  reason = refusal_of(
    state,
    each(
      "roof - no",
      "roof: against",
      "rof: yes",
      "roof: yes\nroof: no",
      "budget: yes, roof: no",
      "budget: no, and the same for the other",
      "proxy: ed, who's against the new shingles",
      "proxy ed roof yes",
      "budget: roof=no",
      `budget: no" and "roof: yes`,
      `budget: no" roof yes "`,
      "budget-and-roof: no",
    ),
  )
  expect show_reason(state, reason) == "of a line that's sealed until the vote closes"
  state.apply(:closed)
  expect show_reason(state, reason) == reason
}

test "a refusal that's plainly about a closed motion or a proxy is shown" {
  state = extended_vote()
  for text in ["budget: maybe", "Budget - No.", "budget: yes\nbudget no", "proxy: zed"] {
    reason = refusal_of(state, text)
    expect show_reason(state, reason) == reason
  }
}

test "a refusal that doesn't quote the owner is shown" {
  state = extended_vote()
  for reason in [
    refusal_of(state, "Thanks!"),
    refusal_of(state, "proxy: ann"),
    `it came from "eve@x.test", which isn't on the roll for this owner`,
    refusal.cancelled,
    refusal.old_code,
  ] {
    expect show_reason(state, reason) == reason
  }
}
