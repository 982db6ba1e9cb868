// These tests run the real main on a simulated machine. What they share is in scenes/helpers/.
import tasks
import time
import server/scenarios {
  check_all_or_nothing, read_file, run_command, set_peer, start_command, wait, write_file,
}
import ./count
import ./front_relay
import ./journals
import ./samples
import ./scenes/helpers/commands {
  extend_by, extend_to, now, refusal, results_after, run_once, shown, squeezed, succeed, wait_past,
}
import ./scenes/helpers/emails {
  answer, answer_from, asks_only_about_roof, bounce, deliver, deliver_stamped, each_has_had,
  last_letter, letters_to, reply,
}
import ./scenes/helpers/votes {
  open_command, with_dated_journal, with_extension, with_journal, with_vote,
}

// The sample's roll and plan are there to be opened, and the relay takes every letter.
pub fn with_files(scene: fn()) {
  settings: [Str] = ["SMTP={scenarios.mail_relay_address("smtp")}"]
  scenarios.run(
    main,
    autostart: false,
    settings: settings,
    files: [("roll.csv", samples.roll_file)],
    () => {
      write_file("plan.json", samples.plan_file(now(), 30h))
      scene()
    },
  )
}

test "mistakes are refused, and change nothing" with scenarios {
  with_vote(() => {
    before = read_file("v/journal")
    expect refusal(open_command).ends_with("already has a vote")
    expect refusal("status w").ends_with("has no vote")
    expect refusal("record v zed roof:yes") == `no owner is called "zed"`
    expect refusal("record v flo roof:yes budget")
      == `nothing was recorded, because "budget" isn't a ballot or a proxy`
    expect refusal("record v flo roof:yes --signed 2999-01-01T00:00:00Z")
      == "--signed is in the future"
    expect run_command("open w --plan missing --roll roll.csv").exit_code == 2
    wait(30h)
    expect refusal("record v flo roof:yes") == "the vote has closed"
    expect read_file("v/journal") == before
  })
}

test "the status lists what needs the secretary" with scenarios {
  with_vote(() => {
    run_once()
    reply("ann@x.test", "proxy: bo")
    reply("bo@x.test", "proxy: ann")
    reply("ed@x.test", "what's this?")
    bounce("di@x.test")
    deliver("Subject: hello\n\nroof: yes")
    run_once()
    status = succeed("status v")
    expect status.contains("circle:\n  Ann Lee (ann)\n  Bo Lee (bo)\n")
    expect status.contains("(di): the last try was to di@x.test: smtp; 550 no such user")
    expect status.contains("(flo): has no address, and needs paper")
    expect status.contains("wasn't counted:\n  Ed Wu (ed): filed/")
    expect status.contains(".eml: its subject has no owner's code")
  })
}

// The relay misbehaves as `FrontRelay` is told to, so the scene's file has to provide that port.
pub fn with_front_relay(scene: fn()) {
  _ = scenarios.mail_relay_address("smtp")
  settings: [Str] = ["SMTP={front_relay.address}"]
  scenarios.run(main, autostart: false, settings: settings, beside: front_relay.serve, scene)
}

test "a vote that's under way can be extended, and asking again replaces that" with scenarios {
  with_journal(journals.under_way, () => {
    for (closes, rest) in [
      (
        "2040-03-15T17:00:00-04:00",
        `, "reminders": {"total": 1, "per_owner": 1, "rounds": ["2040-03-10T09:00:00-05:00"]}`,
      ),
      ("2040-03-08T12:00:00-05:00", ""),
    ] {
      line = "Motions that are short at 2040-03-01T17:00:00-05:00 stay open until {closes}."
      expect succeed(extend_by("\{\"closes\": \"{closes}\"{rest}}")) == "{line}\n"
      expect succeed("status v") == """
        Elm vote: closes at 2040-03-01T17:00:00-05:00
        {line}

        Motion  Taking part  Needed
        budget       3 of 9       3  has its quorum
        roof         3 of 9       6  short by 3

        Reminders sent: 0 of 3

        """
    }
  })
}

test "a bad extension is refused, and changes nothing" with scenarios {
  with_journal(journals.under_way, () => {
    _ = succeed(extend_by(`{"closes": "2040-03-15T17:00:00-04:00"}`))
    before = read_file("v/journal")
    later = `"closes": "2040-03-08T12:00:00-05:00"`
    limits = `"reminders": {"total": 1, "per_owner": 1`
    for (fields, words) in [
      (`"closes": "2040-03-01T22:00:00Z"`, "must be after 2040-03-01T17:00:00-05:00"),
      (`"closes": "2040-03-08"`, "closes must be a time"),
      (`"closes": "9999-12-31T23:59:59-05:00"`, "closes must be a time"),
      ("{later}, {limits}, \"rounds\": [\"2040-03-01T17:00:00-05:00\"]}", "each round"),
      ("{later}, {limits}, \"rounds\": [\"2040-03-08T17:00:00Z\"]}", "each round"),
      ("{later}, {limits.replace("1", "{Size.largest()}")}, \"rounds\": []}", "more reminders"),
      (
        later + `, "motions": [{"id": "roof", "text": "Replace the roof.", "quorum": "25%"}]`,
        "isn't allowed here",
      ),
      ("", "closes"),
    ] {
      expect refusal(extend_by("\{{fields}}")).contains(words)
    }

    expect read_file("v/journal") == before
  })
}

test "a vote can't be extended once its closing time has passed" with scenarios {
  with_journal(journals.past_closing, () => {
    scenarios.move_clock((time.parse("2027-01-09T12:01:57Z") else panic("that's a time")) - now())
    before = read_file("v/journal")
    expect refusal(extend_by(`{"closes": "2040-03-15T17:00:00-04:00"}`)) == "the vote has closed"
    expect read_file("v/journal") == before
  })
}

test "a proxy that's changed in an extension counts only on the open motions" with scenarios {
  with_extension(false, times => {
    answer("cy", "budget: yes")
    answer("ann", "proxy: cy")
    wait_past(times.a)
    if each(true, false) { run_once() }
    answer("cy", "roof: no")
    answer("di", "proxy: cy")
    answer("ann", "proxy: none")
    text = results_after(times.b)
    expect text.contains("budget PASSED 5 3 5 0 0 0 4\nroof FAILED 7 6 0 7 0 0 2\n")
    expect text.contains("budget: YES\nAnn Lee (ann): yes, by proxy ann > cy\n")
  })
}

test "an extension doesn't wait for a run" with scenarios {
  with_extension(false, times => {
    answer("cy", "budget: yes\nroof: yes")
    wait_past(times.a)
    if each(true, false) {
      answer("di", "budget: no\nroof: no")
    } else {
      expect succeed("record v di roof:no budget:no")
        == "Recorded for Di Ross.\nNot counted, as voting has closed on: budget.\n"
    }

    text = results_after(times.b)
    expect text.contains("budget PASSED 3 3 3 0 0 0 6\nroof FAILED 7 6 3 4 0 0 2\n")
    expect text.count(" [dated ") == 2 and letters_to("", "voting extended").is_empty()
  })
}

test "if no motion is short, the vote closes as if no extension had been asked for" with scenarios {
  with_extension(false, times => {
    for id in ["cy", "di"] { answer(id, "budget: yes\nroof: yes") }
    wait_past(times.a)
    answer("di", "roof: no")
    before = read_file("v/journal")
    for command in ["record v ann roof:no", "address v ann", extend_to(times.c)] {
      expect refusal(command) == "the vote has closed"
    }

    expect not succeed("status v").contains("stay open") and read_file("v/journal") == before

    text = results_after(now())
    expect text.starts_with("Elm vote: closed at {shown(times.a)}, ")
    expect text.contains("budget PASSED 7 3 7 0 0 0 2\nroof PASSED 7 6 7 0 0 0 2\n")
    expect not text.contains("Voting on it closed at")
    expect last_letter("di@x.test").body.contains("because it arrived after closing")
    expect letters_to("", "voting extended").is_empty()
  })
}

test "the status shows an extension that no run has begun, and a refusal saves nothing"
    with scenarios {
  with_extension(false, times => {
    answer("cy", "budget: yes\nroof: yes")
    wait_past(times.a)
    before = read_file("v/journal")
    status = squeezed("status v")
    expect status.starts_with("Elm vote: closes at {shown(times.b)}\n\n")
    expect status.contains("budget 3 of 9 3 closed at {shown(times.a)}\nroof 3 of 9 6 short by 3\n")
    expect refusal(extend_to(times.b)).ends_with("must be after {shown(times.b)}")
    expect refusal("record v ann budget:no").starts_with("the vote has closed")
    expect read_file("v/journal") == before
  })
}

test "mail that's slow to appear has three seconds, and then can't change a closed motion"
    with scenarios {
  with_extension(false, times => {
    answer("cy", "budget: yes")
    wait(times.a + 500ms - now())
    process = start_command(each("run v --once", "record v ann roof:no"))
    wait(1s)
    deliver_stamped(answer_from("di", "budget: no"), 0s - 1m)
    expect process.wait_for_exit(1m) == 0
    run_once()
    deliver_stamped(answer_from("di", "budget: withdraw\nroof: no"), 0s - 1m)
    text = results_after(times.b)
    expect text.contains("budget FAILED 7 3 3 4 0 0 2\n")
    expect text.contains("budget: withdraw (too late); roof: no")
  })
}

test "a run that's going carries on to the last closing" with scenarios {
  with_extension(false, times => {
    process = start_command("run v")
    answer("cy", "budget: yes")
    wait(times.a - now())
    answer("di", "budget: no\nroof: no")
    wait(times.b - 1s - now())
    _ = succeed(extend_to(times.c))
    wait_past(times.b)
    expect read_file("v/results.txt") is none
    answer("cy", "roof: yes")
    wait(times.c - now())
    expect process.wait_for_exit(10s) == 0
    expect process.stdout().starts_with("Elm vote: closed at {shown(times.c)}, ")
    expect squeezed("results v")
      .contains("budget PASSED 3 3 3 0 0 0 6\nroof FAILED 7 6 3 4 0 0 2\n")
  })
}

test "the roof stays open when it falls short, and the budget closes" with scenarios {
  with_extension(false, times => {
    answer("cy", "budget: yes\nroof: yes")
    run_once()
    expect not letters_to("", "").any(letter => letter.body.contains(shown(times.b)))

    wait_past(times.a)
    run_once()
    sent = letters_to("", "").size
    run_once()
    expect each_has_had("voting extended") == [1, 1, 1, 1] and letters_to("", "").size == sent
    expect letters_to("", "voting extended").all(letter => asks_only_about_roof(letter, times.b))
    expect last_letter("cy@x.test").body.contains("where you stand:\n  roof - you voted yes\n")
    status = squeezed("status v")
    expect status.starts_with("Elm vote: closes at {shown(times.b)}\n\n")
    expect status.contains("budget 3 of 9 3 closed at {shown(times.a)}\nroof 3 of 9 6 short by 3\n")
    expect squeezed("results v").contains("Absent\nbudget PASSED 3 3 3 0 0 0 6\n\n")

    answer("di", "budget: no\nroof: yes")
    answer("ann", "budget: no")
    run_once()
    expect last_letter("di@x.test").body
      .contains("\nNot counted, as voting has closed on: budget.\n")
    expect last_letter("ann@x.test").body.contains("because it arrived after closing.")
    expect last_letter("ann@x.test").body.contains("Voting on budget closed at {shown(times.a)}.")
    expect refusal("record v ann budget:no").starts_with("the vote has closed")

    text = results_after(times.b)
    expect text.starts_with("Elm vote: closed at {shown(times.b)}, ")
    expect text.contains("budget PASSED 3 3 3 0 0 0 6\nroof PASSED 7 6 7 0 0 0 2\n")
    expect text.contains("the budget.\nVoting on it closed at {shown(times.a)}.\n")
    expect text.contains("the roof.\nVoting on it closed at {shown(times.b)}.\n")
    expect text.contains("\nbudget: no (too late); roof: yes [")
  })
}

test "a vote can be extended twice, and a motion's closing causes no query" with scenarios {
  with_extension(false, times => {
    answer("ann", "budget: yes\nroof: yes")
    answer("bo", "budget: no\nroof: no")
    run_once()
    expect each_has_had("question") == [1, 1, 0, 0]
    wait_past(times.a)
    run_once()
    expect squeezed("status v").contains("budget 2 of 9 3 short by 1\nroof 2 of 9 6 short by 4\n")

    answer("cy", "budget: yes\nroof: yes")
    expect succeed(extend_to(times.c))
      == "Motions that are short at {shown(times.b)} stay open until {shown(times.c)}.\n"
    wait_past(times.b)
    run_once()
    status = squeezed("status v")
    expect status.contains("budget 5 of 9 3 closed at {shown(times.b)}\nroof 5 of 9 6 short by 1\n")
    expect status.contains("disagree:\n1 Elm, on roof\n")
    expect each_has_had("voting extended") == [2, 2, 2, 2]
    expect each_has_had("question") == [1, 1, 0, 0]

    answer("ann", "budget: no\nroof: no")
    text = results_after(times.c)
    expect text.contains("budget PASSED 5 3 3 0 0 2 4\nroof NO QUORUM 5 6 3 2 0 0 4\n")
    expect text.contains("the budget.\nVoting on it closed at {shown(times.b)}.\n")
    expect text.contains("the roof.\nVoting on it closed at {shown(times.c)}.\n")
  })
}

test "a query that's still waiting leaves out a motion that has closed" with scenarios {
  with_extension(false, times => {
    on_roof = each("yes", "no")
    answer("cy", "budget: yes")
    answer("ann", "budget: yes\nroof: yes")
    answer("bo", "budget: no\nroof: {on_roof}")
    run_once()
    wait_past(times.a)

    // A corrected address is sent any query that's still open.
    _ = succeed("address v bo bo@new.test")
    run_once()
    queries = letters_to("bo@new.test", "question")
    expect queries.size == if on_roof == "no" { 1 } else { 0 }
    expect queries.all(letter => asks_only_about_roof(letter, times.b))
    expect letters_to("ann@x.test", "question").size == 1
  })
}

test "a notice is retried like a ballot, and can be answered" with scenarios {
  with_extension(false, times => {
    _ = succeed("address v di di@old.test di@new.test")
    answer("cy", "budget: yes")
    run_once()
    wait_past(times.a)
    set_peer("smtp", :down)
    expect run_command("run v --once").exit_code == 3
    set_peer("smtp", :ok)
    run_once()
    bounce("di@old.test")
    run_once()
    expect letters_to("di@new.test", "voting extended").size == 1

    reply("di@new.test", "roof: no")
    reply("bo@x.test", "Thanks!")
    run_once()
    expect squeezed("status v").contains("roof 4 of 9 6 short by 2\n\nReminders sent: 0 of 0")
    expect last_letter("bo@x.test").body.contains(`no line such as "roof: abstain"`)
  })
}

test "a receipt names a line that was passed over in an answer that it overtook, once"
    with scenarios {
  with_extension(false, times => {
    answer("cy", "budget: yes")
    wait_past(times.a)
    answer("di", "budget: no\nroof: no")
    for is_told in [true, false] {
      answer("di", "roof: yes")
      run_once()
      receipt = letters_to("di@x.test", "receipt").last() else panic("there's a receipt")
      expect receipt.body.contains("Not counted, as voting has closed on: budget.") == is_told
    }
  })
}

test "malformed and conflicting lines on a closed motion still refuse a reply" with scenarios {
  with_extension(false, times => {
    answer("cy", "budget: yes")
    wait_past(times.a)
    answer("di", "roof: no\n{each("budget - no", "budget: maybe", "budget: yes\nbudget: no")}")
    run_once()
    expect letters_to("di@x.test", "NOT counted").size == 1
    expect squeezed("status v").contains("roof 0 of 9")
  })
}

test "no receipt says that voting has closed while the extension is being decided" with scenarios {
  with_extension(false, times => {
    _ = start_command("run v")
    wait(times.a - 100ms * each(1, 8, 15) - now())
    _ = succeed("record v cy budget:yes")
    wait(10s)
    expect letters_to("cy@x.test", "receipt").size == 1
    expect not letters_to("", "").any(letter => letter.body.contains("Voting has closed."))
  })
}

test "an extension's round spends its own reminders and those left over" with scenarios {
  with_extension(true, times => {
    answer("cy", "budget: yes\nroof: yes")
    wait_past(times.a - 5m)
    run_once()
    expect each_has_had("reminder") == [1, 0, 0, 1]
    expect succeed("status v").contains("Reminders sent: 2 of 3")

    wait_past(times.b - 5m)
    run_once()
    expect each_has_had("reminder") == [1, 1, 0, 2]
    expect letters_to("", "reminder")[2..].all(letter => asks_only_about_roof(letter, times.b))
    expect succeed("status v").contains("Reminders sent: 4 of 4")
  })
}

type Voter = ann | bo | cy | di
type Line = budget(count.Choice?) | roof(count.Choice?) | both(count.Choice) | proxy(Voter?)

type Move = email(Voter, Line) | paper(Voter, Line) | cancel(Voter) | run | results

// What happens before one closing time, and whether the secretary then asks for another.
data Period { moves: Moves, is_extended: Bool }
type Moves = List<Move> where it.size <= 5

fn Line.words(self) -> List<Text> {
  match self {
    :budget(choice) => ["budget:{choice?.name else "withdraw"}"]
    :roof(choice) => ["roof:{choice?.name else "withdraw"}"]
    :both(choice) => ["budget:{choice.name}", "roof:{choice.name}"]
    :proxy(holder) => ["proxy:{holder?.name else "none"}"]
  }
}

data Said { voter: Voter, line: Line, is_email: Bool }

fn model_voice(log: [Said], voter: Voter, id: Str) -> count.Choice? {
  var at = voter
  for _ in Voter.all {
    var ballot: count.Choice? = none, holder: Voter? = none
    for said in log.filter(each => each.voter == at) {
      match said.line {
        :budget(choice) => if id == "budget" { ballot = choice }
        :roof(choice) => if id == "roof" { ballot = choice }
        :both(choice) => ballot = choice
        :proxy(named) => holder = named
      }
    }

    if ballot is not none { return ballot }
    at = try holder
  }

  none
}

const elm_homes: List<(Int, List<Voter>)> = [(2, [:ann, :bo]), (3, [:cy]), (4, [:di])]

// Returns the weight that's yes, no, abstaining, disputed and absent.
fn model_tally(log: [Said], id: Str) -> List<Int> {
  var weights = List.filled(5, 0)
  for (weight, voters) in elm_homes {
    column = match Set.of(voters.filter_map(voter => model_voice(log, voter, id))).keys() {
      [:yes] => 0
      [:no] => 1
      [:abstain] => 2
      [] => 4
      else => 3
    }

    weights[column] += weight
  }

  weights
}

// `closed` has the tally and the closing time of each motion that the model has closed.
fn check_results_so_far(closed: Map<Text, (List<Int>, Moment)>, closes: Moment) {
  if closed.is_empty() {
    expect refusal("results v").starts_with("there are no results until")
    return
  }

  lines = squeezed("results v").lines()
  for id in ["budget", "roof"] {
    if closed.get(id) is some((tally, at)) {
      row = lines.first_where(line => line.starts_with("{id} ")) else ""
      expect row.ends_with(" {tally.map(weight => "{weight}").join(" ")}")
      expect lines.has("Voting on it closed at {shown(at)}.")
    } else {
      expect lines[1] == "Still to come: {id}, closing at {shown(closes)}."
      rest = lines[2..].join("\n").replace("{id}: (sealed)", "").replace("{id}: withdraw", "")
      expect not rest.contains(id)
    }
  }
}

test "each motion is counted as it stood when it closed, whenever the inbox is read" (
  first: Moves,
  later: [Period; 2],
) with scenarios {
  with_extension(false, times => {
    var open: List<(Text, Int)> = [("budget", 3), ("roof", 6)], log = List<Said>()
    var closed = Map<Text, (List<Int>, Moment)>(), closes = times.a
    var hosts = Map<Voter, Text>()
    for index, period in [Period { moves: first, is_extended: true }, later[0], later[1]] {
      for move in period.moves {
        wait(1s)
        match move {
          :email(voter, :proxy(holder)) | :paper(voter, :proxy(holder)) if holder == voter => {}
          :email(voter, line) => {
            address = "{voter.name}@{hosts.get(voter) else "x"}.test"
            reply(address, line.words().join("\n"))
            log.push(Said { voter, line, is_email: true })
          }
          :paper(voter, line) => {
            counts = line.words().any(word => not closed.has(word.cut(':').0))
            ran = run_command("record v {voter.name} {line.words().join(" ")}")
            expect ran.exit_code == if counts { 0 } else { 1 }
            log.push(Said { voter, line, is_email: false })
          }
          :cancel(voter) => {
            host = "h{now().seconds()}"
            _ = succeed("address v {voter.name} {voter.name}@{host}.test --cancel")
            run_once()
            hosts[voter] = host
            log.retain(said => said.voter != voter or not said.is_email)
          }
          :run => run_once()
          :results => check_results_so_far(closed, closes)
        }
      }

      goes_on = period.is_extended and index < 2
      if goes_on and index > 0 { _ = succeed(extend_to(closes + 10m)) }
      wait_past(closes)
      for (id, needed) in open {
        tally = model_tally(log, id)
        if not goes_on or 9 - tally[4] >= needed { closed[id] = (tally, closes) }
      }

      open.retain(((id, _)) => not closed.has(id))
      if open.is_empty() { break }
      closes += 10m
    }

    expect refusal("record v di roof:no") == "the vote has closed"
    lines = results_after(now()).lines()
    for id, (tally, at) in closed {
      row = lines.first_where(line => line.starts_with("{id} ")) else ""
      expect row.ends_with(" {tally.map(weight => "{weight}").join(" ")}")
      text = lines.find_where(line => line.starts_with("{id} - ")) else panic("it's listed")
      expect (lines[text + 1] == "Voting on it closed at {shown(at)}.") == (closes != times.a)
    }
  })
}

test "several commands can reach the closing time at once" with scenarios {
  with_extension(false, times => {
    answer("cy", "budget: yes\nroof: yes")
    answer("bo", "roof: abstain")
    wait(times.a + each(0s - 10ms, 0s, 2995ms, 5s) - now())
    head_start = 4ms * each(0..6)
    _ = tasks.all(
      () => succeed("run v --once"),
      () => {
        _ = tasks.sleep(head_start)
        succeed("record v di roof:no proxy:none")
      },
      () => succeed("address v ann ann@new.test --cancel"),
      () => succeed("status v"),
    )

    wait(5s)
    status = squeezed("status v")
    expect status.contains("budget 3 of 9 3 ") and status.contains("roof 9 of 9 6 ")
    text = results_after(times.b)
    expect text.contains("budget PASSED 3 3 3 0 0 0 6\nroof FAILED 9 6 3 4 2 0 0\n")
    expect text.count(" [dated ") == 3
  })
}

test "the first paper in an extension is saved with the decision, or neither is" with scenarios {
  with_extension(false, times => {
    answer("cy", "budget: yes")
    wait_past(times.a)
    check_all_or_nothing("record v di budget:no roof:no", reads: ["status v"])
  })
}

test "whatever fails as an extension begins, the count is right and all are told" with scenarios {
  with_extension(false, times => {
    _ = succeed(extend_to(times.a + 9h))
    answer("cy", "budget: yes\nroof: yes")
    wait_past(times.a)
    answer("di", "budget: no\nroof: no")
    _ = simulate(() => run_command("run v --once"))
    wait(1h)
    expect run_command("run v --once").exit_code == 0
    expect each_has_had("voting extended").all(notices => notices > 0)
    text = results_after(times.a + 9h)
    expect text.contains("budget PASSED 3 3 3 0 0 0 6\nroof FAILED 7 6 3 4 0 0 2\n")
    expect text.count(" [dated ") == 2
  })
}

test "results that have been shown stand, whatever then happens in the inbox" with scenarios {
  with_extension(false, times => {
    write_file("v/inbox/new/cy", answer_from("cy", "budget: yes\nroof: yes"))
    wait_past(times.a)
    sent = letters_to("", "").size
    first = squeezed("results v")
    row = "\nbudget PASSED 3 3 3 0 0 0 6\n"
    expect first.starts_with("Elm vote: results so far, ") and first.contains(row)
    expect first.contains("\nbudget: yes; roof: (sealed) [")
    expect letters_to("", "").size == sent and read_file("v/results.txt") is none

    match each(0..3) {
      0 => deliver_stamped(answer_from("di", "budget: no"), 0s - 1m)
      1 => deliver_stamped(answer_from("cy", "budget: withdraw"), 0s - 1m)
      else => write_file("v/inbox/new/cy", "")
    }

    expect squeezed("results v") == first
    expect results_after(times.b).contains(row)
  })
}

test "results are refused, and save nothing, until an extension leaves a motion closed"
    with scenarios {
  with_extension(false, times => {
    (text, asked, closes) = each(
      ("budget: yes", times.a - 1s, times.a),
      ("proxy: ann", times.a + 5s, times.b),
      ("budget: yes\nroof: yes", times.a + 5s, times.a),
    )
    for id in ["cy", "di"] { answer(id, text) }
    before = read_file("v/journal")
    wait(asked - now())
    expect refusal("results v")
      == "there are no results until `run` closes the vote, after {shown(closes)}"
    expect read_file("v/journal") == before
  })
}

test "results at the closing time wait for mail that's slow to appear" with scenarios {
  with_extension(false, times => {
    answer("cy", "budget: yes")
    wait(times.a + 500ms - now())
    process = start_command("results v")
    wait(1s)
    deliver_stamped(answer_from("di", "budget: no"), 0s - 1m)
    expect process.wait_for_exit(1m) == 0 and process.stdout().contains("budget  FAILED")
    expect results_after(times.b).contains("budget FAILED 7 3 3 4 0 0 2\n")
  })
}

test "asking for results doesn't cost the last motion its extension" with scenarios {
  with_extension(false, times => {
    answer("cy", "budget: yes\nroof: yes")
    wait_past(times.a)
    answer("di", "roof: no")
    _ = succeed(extend_to(times.c))
    wait_past(times.b)
    before = read_file("v/journal")
    text = squeezed("results v")
    expect text.contains("\nStill to come: roof, closing at {shown(times.b)}.\n")
    expect text.contains("\nroof: (sealed) [") and read_file("v/journal") == before

    deliver_stamped(answer_from("di", "roof: withdraw"), 0s - 1m)
    run_once()
    expect squeezed("results v").contains("\nStill to come: roof, closing at {shown(times.c)}.\n")
  })
}

test "the results so far seal refused and cancelled replies, and list what was set aside"
    with scenarios {
  with_extension(false, times => {
    answer("cy", "budget: yes\nroof: no")
    answer("di", "budget: yes\nroof - no")
    deliver("From: eve@x.test\nSubject: roof: no\n\nroof: no\n")
    wait_past(times.a)
    _ = succeed("address v cy cy@new.test --cancel")
    text = squeezed("results v")
    expect text.contains("\nbudget: yes; roof: (sealed), counted only on budget, because the ")
    expect text.contains("\nnot counted, because of a line that's sealed until the vote closes [")
    expect text.contains("\nDi Ross (di): ballot sent to di@x.test, 0 reminders\n")
    expect text.contains("\nMail that was set aside:\nfiled/") and text.count("roof") == 2

    last = results_after(times.b)
    expect last.contains(`because "roof - no" looks like`) and not last.contains("sealed")
  })
}

test "the results so far give a closed motion, and leave the status as it was" with scenarios {
  with_dated_journal(journals.one_closed, () => {
    expect succeed("results v") == """
      Elm vote: results so far, total weight 9
      Still to come: roof, closing at 2040-03-15T17:00:00-04:00.

      Motion  Outcome  Taking part  Needed  Yes  No  Abstain  Disputed  Absent
      budget  PASSED             5       3    5   0        0         0       4

      budget - Adopt the budget.
        Voting on it closed at 2027-01-09T12:38:57Z.
        To pass it needed 3 yes, of the 5 cast yes or no.

      1 Elm (weight 2)
        budget: YES
          Ann Lee (ann): yes, by proxy ann > cy
          Bo Lee (bo): no vote
        Ann Lee (ann): no ballot emailed, 0 reminders
          proxy: cy [dated 2027-01-09T12:38:54Z, arrived 2027-01-09T12:38:54Z, on paper]
        Bo Lee (bo): no ballot emailed, 0 reminders

      2 Elm (weight 3)
        budget: YES
          Cy Park (cy): yes, by own ballot
        Cy Park (cy): no ballot emailed, 0 reminders
          budget: yes [dated 2027-01-09T12:38:54Z, arrived 2027-01-09T12:38:54Z, on paper]

      3 Elm (weight 4)
        budget: ABSENT
          Di Ross (di): no vote
        Di Ross (di): no ballot emailed, 0 reminders
          budget: no (too late); proxy: cy [dated 2027-01-09T12:38:57Z, arrived 2027-01-09T12:38:57Z, on paper]

      """
    expect succeed("status v") == """
      Elm vote: closes at 2040-03-15T17:00:00-04:00

      Motion  Taking part  Needed
      budget       5 of 9       3  closed at 2027-01-09T12:38:57Z
      roof         0 of 9       6  short by 6

      Reminders sent: 0 of 0

      """
  })
}

test "the results so far give each closed motion its own time" with scenarios {
  with_dated_journal(journals.extended_twice, () => {
    expect succeed("results v") == """
      Elm vote: results so far, total weight 9
      Still to come: roof, closing at 2040-03-15T17:00:00-04:00.

      Motion  Outcome  Taking part  Needed  Yes  No  Abstain  Disputed  Absent
      budget  FAILED             5       3    0   0        3         2       4
      pool    FAILED             7       5    3   4        0         0       2

      budget - Adopt the budget.
        Voting on it closed at 2027-01-09T12:38:57Z.
        To pass it needed 1 yes, of the 0 cast yes or no.
      pool - Close the pool.
        Voting on it closed at 2027-01-09T12:39:04Z.
        To pass it needed 4 yes, of the 7 cast yes or no.

      1 Elm (weight 2)
        budget: DISPUTED
          Ann Lee (ann): yes, by own ballot
          Bo Lee (bo): no, by own ballot
        pool: ABSENT
          Ann Lee (ann): no vote
          Bo Lee (bo): no vote
        Ann Lee (ann): no ballot emailed, 0 reminders
          budget: yes [dated 2027-01-09T12:38:54Z, arrived 2027-01-09T12:38:54Z, on paper]
        Bo Lee (bo): no ballot emailed, 0 reminders
          budget: no [dated 2027-01-09T12:38:54Z, arrived 2027-01-09T12:38:54Z, on paper]

      2 Elm (weight 3)
        budget: ABSTAIN
          Cy Park (cy): abstain, by own ballot
        pool: YES
          Cy Park (cy): yes, by own ballot
        Cy Park (cy): no ballot emailed, 0 reminders
          budget: abstain [dated 2027-01-09T12:38:54Z, arrived 2027-01-09T12:38:54Z, on paper]
          pool: yes [dated 2027-01-09T12:38:57Z, arrived 2027-01-09T12:38:57Z, on paper]

      3 Elm (weight 4)
        budget: ABSENT
          Di Ross (di): no vote
        pool: NO
          Di Ross (di): no, by own ballot
        Di Ross (di): no ballot emailed, 0 reminders
          pool: no [dated 2027-01-09T12:38:54Z, arrived 2027-01-09T12:38:54Z, on paper]

      """
  })
}

test "the results so far don't wait for a run" with scenarios {
  with_dated_journal(journals.undecided, () => {
    expect succeed("results v") == """
      Elm vote: results so far, total weight 9
      Still to come: roof, pool, closing at 2040-03-15T17:00:00-04:00.

      Motion  Outcome  Taking part  Needed  Yes  No  Abstain  Disputed  Absent
      budget  FAILED             4       3    0   4        0         0       5

      budget - Adopt the budget.
        Voting on it closed at 2027-01-09T12:38:57Z.
        To pass it needed 3 yes, of the 4 cast yes or no.

      1 Elm (weight 2)
        budget: ABSENT
          Ann Lee (ann): no vote
          Bo Lee (bo): no vote
        Ann Lee (ann): no ballot emailed, 0 reminders
        Bo Lee (bo): no ballot emailed, 0 reminders

      2 Elm (weight 3)
        budget: ABSENT
          Cy Park (cy): no vote
        Cy Park (cy): no ballot emailed, 0 reminders

      3 Elm (weight 4)
        budget: NO
          Di Ross (di): no, by own ballot
        Di Ross (di): no ballot emailed, 0 reminders
          budget: yes [dated 2027-01-09T12:38:54Z, arrived 2027-01-09T12:38:54Z, on paper]
          budget: no [dated 2027-01-09T12:38:54Z, arrived 2027-01-09T12:38:54Z, on paper]

      """
  })
}

test "a motion is still to come after its time, until a run closes the vote" with scenarios {
  with_dated_journal(journals.past_last_closing, () => {
    expect succeed("results v") == """
      Elm vote: results so far, total weight 9
      Still to come: roof, closing at 2027-01-09T12:39:04Z.

      Motion  Outcome  Taking part  Needed  Yes  No  Abstain  Disputed  Absent
      budget  PASSED             3       3    3   0        0         0       6

      budget - Adopt the budget.
        Voting on it closed at 2027-01-09T12:38:57Z.
        To pass it needed 2 yes, of the 3 cast yes or no.

      1 Elm (weight 2)
        budget: ABSENT
          Ann Lee (ann): no vote
          Bo Lee (bo): no vote
        Ann Lee (ann): no ballot emailed, 0 reminders
          proxy: di [dated 2027-01-09T12:38:57Z, arrived 2027-01-09T12:38:57Z, on paper]
        Bo Lee (bo): no ballot emailed, 0 reminders

      2 Elm (weight 3)
        budget: YES
          Cy Park (cy): yes, by own ballot
        Cy Park (cy): no ballot emailed, 0 reminders
          budget: yes [dated 2027-01-09T12:38:54Z, arrived 2027-01-09T12:38:54Z, on paper]

      3 Elm (weight 4)
        budget: ABSENT
          Di Ross (di): no vote
        Di Ross (di): no ballot emailed, 0 reminders

      """
  })
}

test "the final results of an extended vote show every answer" with scenarios {
  with_dated_journal(journals.closed_by_run, () => {
    expect succeed("results v") == """
      Elm vote: closed at 2027-01-09T12:39:04Z, total weight 9

      Motion  Outcome  Taking part  Needed  Yes  No  Abstain  Disputed  Absent
      budget  PASSED             3       3    3   0        0         0       6
      roof    PASSED             7       6    4   3        0         0       2

      budget - Adopt the budget.
        Voting on it closed at 2027-01-09T12:38:57Z.
        To pass it needed 2 yes, of the 3 cast yes or no.
      roof - Replace the roof.
        Voting on it closed at 2027-01-09T12:39:04Z.
        To pass it needed 4 yes, of the 7 cast yes or no.

      1 Elm (weight 2)
        budget: ABSENT
          Ann Lee (ann): no vote
          Bo Lee (bo): no vote
        roof: ABSENT
          Ann Lee (ann): no vote
          Bo Lee (bo): no vote
        Ann Lee (ann): no ballot emailed, 0 reminders
        Bo Lee (bo): no ballot emailed, 0 reminders

      2 Elm (weight 3)
        budget: YES
          Cy Park (cy): yes, by own ballot
        roof: NO
          Cy Park (cy): no, by own ballot
        Cy Park (cy): no ballot emailed, 0 reminders
          budget: yes [dated 2027-01-09T12:38:54Z, arrived 2027-01-09T12:38:54Z, on paper]
          roof: no [dated 2027-01-09T12:39:00Z, arrived 2027-01-09T12:39:00Z, on paper]

      3 Elm (weight 4)
        budget: ABSENT
          Di Ross (di): no vote
        roof: YES
          Di Ross (di): yes, by own ballot
        Di Ross (di): no ballot emailed, 0 reminders
          budget: no (too late); roof: yes [dated 2027-01-09T12:38:57Z, arrived 2027-01-09T12:38:57Z, on paper]

      """
  })
}

test "an extension that has closed no motion gives no results" with scenarios {
  lines = each(journals.none_closed, journals.not_yet_extended)
  with_dated_journal(lines, () => {
    ran = run_command("results v")
    expect ran.exit_code == 1 and ran.stdout == "" and ran.stderr.contains("no results until")
  })
}

test "results that are asked for beside other commands agree with the final ones" with scenarios {
  with_extension(false, times => {
    answer("cy", "budget: yes")
    wait(times.a + each(0s, 2995ms, 5s) - now())
    late = answer_from("di", "budget: no\nroof: no")
    head_start = 4ms * each(0..6)
    (first, second, _, _) = tasks.all(
      () => squeezed("results v"),
      () => {
        _ = tasks.sleep(head_start)
        squeezed("results v")
      },
      () => {
        _ = tasks.sleep(12ms)
        succeed("run v --once")
      },
      () => {
        _ = tasks.sleep(8ms)
        deliver_stamped(late, 0s - 1m)
      },
    )

    row = results_after(times.b).lines()[3]
    expect row.starts_with("budget ") and first.lines()[4] == row and second.lines()[4] == row
  })
}

test "whatever fails, results that were printed stand" with scenarios {
  with_extension(false, times => {
    _ = succeed(extend_to(times.a + 9h))
    answer("cy", "budget: yes")
    wait_past(times.a)
    ran = simulate(() => run_command("results v"))
    wait(1h)
    deliver_stamped(answer_from("di", "budget: no"), 0s - 2h)
    expect letters_to("", "").size == 4

    // A crash may have torn the record of the decision.
    next = run_command("run v --once")
    expect next.exit_code == 0
    expect next.stderr is "" | "dropping an unfinished record from the end of the journal\n"
    text = results_after(times.a + 9h)
    if ran.stdout.contains("PASSED") { expect text.contains("budget PASSED 3 3 3 0 0 0 6\n") }
    expect ran.exit_code != 0 or ran.stdout.contains("PASSED")
  })
}

test "a trace keeps an owner's earlier ballots after their address changes" with scenarios {
  with_dated_journal(journals.readdressed, () => {
    expect succeed("results v") == """
      Elm vote: results so far, total weight 10
      Still to come: roof, closing at 2040-03-15T17:00:00-04:00.

      Motion  Outcome  Taking part  Needed  Yes  No  Abstain  Disputed  Absent
      budget  PASSED             3       3    3   0        0         0       7

      budget - Adopt the budget.
        Voting on it closed at 2027-01-06T17:00:00-05:00.
        To pass it needed 2 yes, of the 3 cast yes or no.

      1 Elm (weight 2)
        budget: ABSENT
          Ann Lee (ann): no vote
        Ann Lee (ann): ballot bounced from ann@typo.example.com, then ballot sent to ann@example.com, 0 reminders

      2 Elm (weight 3)
        budget: YES
          Cy Park (cy): yes, by own ballot
        Cy Park (cy): ballot sent to cy@example.com, 0 reminders
          budget: yes [dated 2027-01-05T11:00:00-05:00, arrived 2027-01-05T11:00:00-05:00, filed/fcd7eedd44017324be4e.eml]

      3 Elm (weight 4)
        budget: ABSENT
          Di Ross (di): no vote
        Di Ross (di): ballot bounced from di@gone.example.com, then ballot sent to di@example.com (after budget closed), 0 reminders

      4 Elm (weight 1)
        budget: ABSENT
          Ed Wu (ed): no vote
        Ed Wu (ed): no ballot emailed, 0 reminders

      """
  })
}
