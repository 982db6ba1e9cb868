// These tests run the real main on a simulated machine.
import server/scenarios {
  Checkpoint, CommandResult, OutgoingCall, set_peer, check_all_or_nothing, check_concurrent,
  read_file, run_command, wait, write_file,
}
import ./samples

fn now() -> Moment { Moment.from_ms(scenarios.checkpoint().at) }

fn succeed(command: Str) -> Text {
  ran = run_command(command)
  expect (ran.exit_code, ran.stderr) == (0, "")
  ran.stdout
}

fn refusal(command: Str) -> Text {
  ran = run_command(command)
  expect ran.exit_code == 1
  ran.stderr.trim().trim_prefix("quorum: ")
}

const open_command = "open v --plan plan.json --roll roll.csv"

fn with_files(scene: fn()) {
  settings: [Str] = ["SMTP={scenarios.mail_relay_address("smtp")}"]
  scenarios.run(
    main,
    autostart: false,
    settings: settings,
    files: [("roll.csv", samples.roll_file)],
    () => {
      write_file("plan.json", samples.plan_file(now(), 30h))
      scene()
    },
  )
}

// The sample vote is open in the folder v. It reminds after 10 and 20 hours, and closes after 30.
fn with_vote(scene: fn()) {
  with_files(() => {
    expect succeed(open_command) == "Opened Spring vote, for 5 homes.\n"
    scene()
  })
}

// Returns the weight that's taking part in each motion.
fn turnout() -> List<Text> {
  succeed("status v").lines().filter_map(line => match line.words().list() {
    [_, weight, "of", "20", ..] => copy weight
    else => none
  })
}

test "paper ballots and proxies show in the status" with scenarios {
  with_vote(() => {
    expect succeed("record v flo budget:no proxy:ed") == "Recorded for Flo Gray.\n"
    _ = succeed("record v ed roof:yes")
    expect succeed("status v").contains("""
      Motion  Taking part  Needed
      budget      6 of 20       5  has its quorum
      roof       11 of 20      12  short by 1
      """)
  })
}

test "a paper that was signed earlier doesn't replace a later one" with scenarios {
  with_vote(() => {
    signed = now()
    wait(1h)
    _ = succeed("record v flo budget:no")
    _ = succeed("record v flo budget:withdraw --signed {signed}")
    expect turnout() == ["6", "0"]
  })
}

test "mistakes are refused, and change nothing" with scenarios {
  with_vote(() => {
    before = read_file("v/journal")
    expect refusal(open_command).ends_with("already has a vote")
    expect refusal("status w").ends_with("has no vote")
    expect refusal("record v zed roof:yes") == `no owner is called "zed"`
    expect refusal("record v flo roof:yes budget")
      == `nothing was recorded, because "budget" isn't a ballot or a proxy`
    expect refusal("record v flo roof:yes --signed 2999-01-01T00:00:00Z")
      == "--signed is in the future"
    expect run_command("open w --plan missing --roll roll.csv").exit_code == 2
    wait(30h)
    expect refusal("record v flo roof:yes") == "the vote has closed"
    expect read_file("v/journal") == before
  })
}

test "a torn last record is dropped, and earlier damage is refused" with scenarios {
  with_vote(() => {
    _ = succeed("record v flo roof:yes")
    write_file("v/journal", "{read_file("v/journal") else ""}12345678 [\n\u{0}\u{0}")
    expect run_command("record v ed roof:no").exit_code == 0
    expect turnout() == ["0", "11"]

    write_file("v/journal", (read_file("v/journal") else "").replace(`"yes"`, `"no"`))
    expect refusal("status v").starts_with("the journal is damaged at byte")
  })
}

test "a paper ballot is saved whole or not at all" with scenarios {
  with_vote(() => check_all_or_nothing("record v flo budget:no roof:yes", reads: ["status v"]))
}

test "two people can enter ballots at once" with scenarios {
  with_vote(() => {
    check_concurrent("record v flo roof:yes", "record v ed roof:no", reads: ["status v"])
  })
}

// Returns the letters to an address whose subject has these words.
fn letters_to(address: Str, heading: Str) -> List<OutgoingCall> {
  Checkpoint {}.outgoing_calls("MAIL {address}")
    .filter(mail => mail.header("subject").contains(heading))
}

test "each owner with an address gets one ballot" with scenarios {
  with_vote(() => {
    _ = succeed("run v")
    _ = succeed("run v")
    for address in ["ann@x.test", "bo@x.test", "cy@old.test", "di@x.test", "ed@x.test"] {
      expect letters_to(address, "ballot").size == 1
    }

    expect letters_to("", "").size == 5
    expect letters_to("ed@x.test", "")[0].contains("4 Elm (voting weight 5)")
  })
}

test "ballots wait for a relay that's down" with scenarios {
  with_vote(() => {
    set_peer("smtp", :down)
    expect run_command("run v").exit_code == 3
    set_peer("smtp", :ok)
    _ = succeed("run v")
    expect letters_to("", "ballot").size == 5 and letters_to("cy@old.test", "").size == 1
  })
}

test "a corrected address gets a ballot" with scenarios {
  with_vote(() => {
    _ = succeed("run v")
    expect refusal("address v flo flo") == `"flo" isn't an email address`
    _ = succeed("address v flo flo@x.test")
    _ = succeed("run v")
    expect letters_to("flo@x.test", "ballot").size == 1
  })
}
