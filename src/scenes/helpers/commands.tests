// Runs the secretary's commands on the vote in the folder v, and moves time on.
import server/scenarios { read_file, run_command, wait, write_file }
import /src/samples

pub fn now() -> Moment { Moment.from_ms(scenarios.checkpoint().at) }

pub fn wait_past(moment: Moment) { wait(moment + 5s - now()) }

pub fn shown(moment: Moment) -> Text { samples.sample_plan().show_time(moment) }

pub fn succeed(command: Str) -> Text {
  ran = run_command(command)
  expect (ran.exit_code, ran.stderr) == (0, "")
  ran.stdout
}

pub fn refusal(command: Str) -> Text {
  ran = run_command(command)
  expect ran.exit_code == 1
  ran.stderr.trim().trim_prefix("quorum: ")
}

// Returns a command's output, with one space between its words.
pub fn squeezed(command: Str) -> Text {
  succeed(command).lines().map(line => "{line.words().list().join(" ")}\n").join("")
}

pub fn run_once() { _ = succeed("run v --once") }

// Returns the weight that's taking part in each motion.
pub fn turnout() -> List<Text> {
  succeed("status v").lines().filter_map(line => match line.words().list() {
    [_, weight, "of", "20", ..] => copy weight
    else => none
  })
}

// Closes the vote, and returns the answers in its traces.
pub fn answers_at_closing() -> List<Text> {
  wait(31h)
  run_once()
  succeed("results v")
    .lines()
    .filter(line => line.contains(" [dated "))
    .map(line => copy line.cut_text(" [dated ").0.trim())
}

pub fn results_after(closes: Moment) -> Text {
  wait_past(closes)
  run_once()
  expect read_file("v/results.txt") == succeed("results v")
  squeezed("results v")
}

pub const new_ballot = "Cy Park will get a new ballot. Earlier letters can no longer be answered.\n"

pub const unreached = "Owners that email isn't reaching"

// A single round of reminders, of which an owner gets at most one.
pub data OneRound { at: Moment, total: Int }

// Returns the fields that a plan and an extension share.
pub fn schedule(closes: Moment, round: OneRound?) -> Text {
  closing = "\"closes\": \"{closes}\""
  OneRound { at, total } = round else return closing
  "{closing}, \"reminders\": \{\"total\": {total}, \"per_owner\": 1, \"rounds\": [\"{at}\"]}"
}

// Returns the command that asks for this extension.
pub fn extend_by(file: Str) -> Text {
  write_file("more.json", file)
  "extend v --plan more.json"
}

pub fn extend_to(closes: Moment, round: OneRound? = none) -> Text {
  extend_by("\{{schedule(closes, round)}}")
}
