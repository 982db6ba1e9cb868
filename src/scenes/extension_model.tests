// Checks generated votes, with up to two extensions, against a plain model.
import server/scenarios { run_command, wait }
import /src/count
import ./helpers/commands {
  extend_to, now, refusal, results_after, run_once, shown, squeezed, succeed, wait_past,
}
import ./helpers/emails { reply }
import ./helpers/votes { with_extension }

type Voter = ann | bo | cy | di
type Line = budget(count.Choice?) | roof(count.Choice?) | both(count.Choice) | proxy(Voter?)

type Move = email(Voter, Line) | paper(Voter, Line) | cancel(Voter) | run | results

// What happens before one closing time, and whether the secretary then asks for another.
data Period { moves: Moves, is_extended: Bool }
type Moves = List<Move> where it.size <= 5

fn Line.words(self) -> List<Text> {
  match self {
    :budget(choice) => ["budget:{choice?.name else "withdraw"}"]
    :roof(choice) => ["roof:{choice?.name else "withdraw"}"]
    :both(choice) => ["budget:{choice.name}", "roof:{choice.name}"]
    :proxy(holder) => ["proxy:{holder?.name else "none"}"]
  }
}

data Said { voter: Voter, line: Line, is_email: Bool }

fn model_voice(log: [Said], voter: Voter, id: Str) -> count.Choice? {
  var at = voter
  for _ in Voter.all {
    var ballot: count.Choice? = none, holder: Voter? = none
    for said in log.filter(each => each.voter == at) {
      match said.line {
        :budget(choice) => if id == "budget" { ballot = choice }
        :roof(choice) => if id == "roof" { ballot = choice }
        :both(choice) => ballot = choice
        :proxy(named) => holder = named
      }
    }

    if ballot is not none { return ballot }
    at = try holder
  }

  none
}

const elm_homes: List<(Int, List<Voter>)> = [(2, [:ann, :bo]), (3, [:cy]), (4, [:di])]

// Returns the weight that's yes, no, abstaining, disputed and absent.
fn model_tally(log: [Said], id: Str) -> List<Int> {
  var weights = List.filled(5, 0)
  for (weight, voters) in elm_homes {
    column = match Set.of(voters.filter_map(voter => model_voice(log, voter, id))).keys() {
      [:yes] => 0
      [:no] => 1
      [:abstain] => 2
      [] => 4
      else => 3
    }

    weights[column] += weight
  }

  weights
}

// `closed` has the tally and the closing time of each motion that the model has closed.
fn check_results_so_far(closed: Map<Text, (List<Int>, Moment)>, closes: Moment) {
  if closed.is_empty() {
    expect refusal("results v").starts_with("there are no results until")
    return
  }

  lines = squeezed("results v").lines()
  for id in ["budget", "roof"] {
    if closed.get(id) is some((tally, at)) {
      row = lines.first_where(line => line.starts_with("{id} ")) else ""
      expect row.ends_with(" {tally.map(weight => "{weight}").join(" ")}")
      expect lines.has("Voting on it closed at {shown(at)}.")
    } else {
      expect lines[1] == "Still to come: {id}, closing at {shown(closes)}."
      rest = lines[2..].join("\n").replace("{id}: (sealed)", "").replace("{id}: withdraw", "")
      expect not rest.contains(id)
    }
  }
}

test "each motion is counted as it stood when it closed, whenever the inbox is read" (
  first: Moves,
  later: [Period; 2],
) with scenarios {
  with_extension(false, times => {
    var open: List<(Text, Int)> = [("budget", 3), ("roof", 6)], log = List<Said>()
    var closed = Map<Text, (List<Int>, Moment)>(), closes = times.a
    var hosts = Map<Voter, Text>()
    for index, period in [Period { moves: first, is_extended: true }, later[0], later[1]] {
      for move in period.moves {
        wait(1s)
        match move {
          :email(voter, :proxy(holder)) | :paper(voter, :proxy(holder)) if holder == voter => {}
          :email(voter, line) => {
            address = "{voter.name}@{hosts.get(voter) else "x"}.test"
            reply(address, line.words().join("\n"))
            log.push(Said { voter, line, is_email: true })
          }
          :paper(voter, line) => {
            counts = line.words().any(word => not closed.has(word.cut(':').0))
            ran = run_command("record v {voter.name} {line.words().join(" ")}")
            expect ran.exit_code == if counts { 0 } else { 1 }
            log.push(Said { voter, line, is_email: false })
          }
          :cancel(voter) => {
            host = "h{now().seconds()}"
            _ = succeed("address v {voter.name} {voter.name}@{host}.test --cancel")
            run_once()
            hosts[voter] = host
            log.retain(said => said.voter != voter or not said.is_email)
          }
          :run => run_once()
          :results => check_results_so_far(closed, closes)
        }
      }

      goes_on = period.is_extended and index < 2
      if goes_on and index > 0 { _ = succeed(extend_to(closes + 10m)) }
      wait_past(closes)
      for (id, needed) in open {
        tally = model_tally(log, id)
        if not goes_on or 9 - tally[4] >= needed { closed[id] = (tally, closes) }
      }

      open.retain(((id, _)) => not closed.has(id))
      if open.is_empty() { break }
      closes += 10m
    }

    expect refusal("record v di roof:no") == "the vote has closed"
    lines = results_after(now()).lines()
    for id, (tally, at) in closed {
      row = lines.first_where(line => line.starts_with("{id} ")) else ""
      expect row.ends_with(" {tally.map(weight => "{weight}").join(" ")}")
      text = lines.find_where(line => line.starts_with("{id} - ")) else panic("it's listed")
      expect (lines[text + 1] == "Voting on it closed at {shown(at)}.") == (closes != times.a)
    }
  })
}
