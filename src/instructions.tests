import ./samples { ann, budget, cy, roof, sample_plan, sample_vote }

fn from_ann(text: Str) -> List<Instruction> { samples.parse(sample_vote(), ann, text) }

fn refusal_of(text: Str) -> Text {
  _ = from_ann(text) catch e { return e.message }
  "accepted"
}

test "instructions are found among prose" {
  expect from_ann(
    "Hi Pat,\n\n Budget : YES.\nroof\u{a0}withdraw\nroof looks bad\nPhone: 555\nOh no"
  ) == [:ballot(budget, :yes), :ballot(roof, none)]
}

test "a proxy's holder is named by id, name or address" {
  expect from_ann("proxy: {each("cy", "Cy Park.", "CY@x.test")}") == [:proxy(cy)]
  expect from_ann("proxy: None") == [:proxy(none)]
}

test "saying the same thing twice is harmless" {
  expect from_ann("roof: no\nroof: no") == [:ballot(roof, :no)]
}

test "one doubtful line refuses the whole answer" {
  expect refusal_of("roof: no\nbudget: yes if cheaper")
    == `"budget: yes if cheaper" isn't just yes, no, abstain or withdraw`
  expect refusal_of("roof: no\nbugdet: yes") == `"bugdet: yes" doesn't name a motion`
  expect refusal_of("roof: no\nroof: yes") == `it says both "roof: no" and "roof: yes"`
  expect refusal_of("proxy: Zed\u{1b}") == `"proxy: Zed " doesn't name an owner`
  expect refusal_of("proxy: ann") == "a proxy has to name another owner"
  expect refusal_of("roof: no\n“proxy=Cy Park.")
    == `"“proxy=Cy Park." looks like an answer, but isn't written as one`
  expect refusal_of("I vote yes") == `it has no line such as "budget: abstain"`
}

test "a name that two owners share isn't guessed at" {
  var twins = sample_plan()
  twins.roll.owners[samples.bo].name = "Cy Park"
  expect samples.parse(samples.vote_from(twins), ann, "proxy: Cy Park") fails Invalid { .. }
}
