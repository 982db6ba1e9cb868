import ./samples { hour, sample_plan }

fn parse_with(before: Str, after: Str) -> Plan {
  source = samples.plan_file(hour(0), 300h).replace(before, after)
  Plan.parse(source, Roll.parse(samples.roll_file), hour(0))
}

fn refusal(before: Str, after: Str) -> Text {
  _ = parse_with(before, after) catch e { return e.message }
  "accepted"
}

test "each motion has its own thresholds" {
  [budget, roof] = sample_plan().motions else panic("there are two")
  expect budget.outcome(Tally { yes: 4, absent: 16 }) == :no_quorum
  expect budget.outcome(Tally { yes: 1, abstain: 2, disputed: 2, absent: 15 }) == :passed
  expect budget.outcome(Tally { yes: 3, no: 3, absent: 14 }) == :failed
  expect roof.outcome(Tally { yes: 11, absent: 9 }) == :no_quorum
  expect roof.outcome(Tally { yes: 8, no: 4, absent: 8 }) == :passed
  expect roof.outcome(Tally { yes: 7, no: 5, absent: 8 }) == :failed
  expect roof.outcome(Tally { abstain: 20 }) == :failed
}

test "times are shown in the closing time's offset" {
  parsed = parse_with("{hour(300)}", "2027-04-01T17:00:00-05:00")
  expect parsed.show_time(hour(6) + 20ms) == "2027-03-01T01:00:00-05:00"
}

test "a plan that can't work is refused" {
  expect refusal("{hour(300)}", "{hour(0)}") == "the closing time has passed"
  expect refusal("{hour(300)}", "2027-04-01").starts_with("closes must be a time")
  expect refusal("{hour(200)}", "{hour(300)}").starts_with("each round of reminders must be")
  expect refusal(`"roof"`, `"Budget"`) == "two motions have the same id"
  expect refusal(`"roof"`, `"proxy"`) == `a motion can't have the id "proxy"`
  expect refusal("25%", "21") == `"21" is more than the roll's total weight of 20`
  expect refusal("25%", "most").starts_with(`"most" isn't a threshold`)
  expect refusal("approval", "aproval").contains("aproval")
}
