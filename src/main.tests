// Runs the real main on a simulated machine. The scenes here are about the commands in general.
// Each other subject has a file in scenes/, and what they share is in scenes/helpers/.
import server/scenarios { read_file, run_command, wait, write_file }
import ./front_relay
import ./samples
import ./scenes/helpers/commands { now, refusal, run_once, succeed }
import ./scenes/helpers/emails { bounce, deliver, reply }
import ./scenes/helpers/votes { open_command, with_vote }

// The sample's roll and plan are there to be opened, and the relay takes every letter.
pub fn with_files(scene: fn()) {
  settings: [Str] = ["SMTP={scenarios.mail_relay_address("smtp")}"]
  scenarios.run(
    main,
    autostart: false,
    settings: settings,
    files: [("roll.csv", samples.roll_file)],
    () => {
      write_file("plan.json", samples.plan_file(now(), 30h))
      scene()
    },
  )
}

// The relay misbehaves as `FrontRelay` is told to, so the scene's file has to provide that port.
pub fn with_front_relay(scene: fn()) {
  _ = scenarios.mail_relay_address("smtp")
  settings: [Str] = ["SMTP={front_relay.address}"]
  scenarios.run(main, autostart: false, settings: settings, beside: front_relay.serve, scene)
}

test "a roll that gives a home two weights is refused, however it's spelled" with scenarios {
  with_files(() => {
    write_file(
      "roll.csv",
      """
        home,weight,owner,name,email
        12 Elm,2,ann,Ann Lee,ann@example.com
        12  elm,3,bo,Bo Lee,bo@example.com

        """,
    )
    expect refusal(open_command).ends_with("line 3: 12  elm has another weight on an earlier line")
    expect read_file("v/journal") is none
  })
}

test "mistakes are refused, and change nothing" with scenarios {
  with_vote(() => {
    before = read_file("v/journal")
    expect refusal(open_command).ends_with("already has a vote")
    expect refusal("status w").ends_with("has no vote")
    expect refusal("record v zed roof:yes") == `no owner is called "zed"`
    expect refusal("record v flo roof:yes budget")
      == `nothing was recorded, because "budget" isn't a ballot or a proxy`
    expect refusal("record v flo roof:yes --signed 2999-01-01T00:00:00Z")
      == "--signed is in the future"
    expect run_command("open w --plan missing --roll roll.csv").exit_code == 2
    wait(30h)
    expect refusal("record v flo roof:yes") == "the vote has closed"
    expect read_file("v/journal") == before
  })
}

test "the status lists what needs the secretary" with scenarios {
  with_vote(() => {
    run_once()
    reply("ann@x.test", "proxy: bo")
    reply("bo@x.test", "proxy: ann")
    reply("ed@x.test", "what's this?")
    bounce("di@x.test")
    deliver("Subject: hello\n\nroof: yes")
    run_once()
    status = succeed("status v")
    expect status.contains("circle:\n  Ann Lee (ann)\n  Bo Lee (bo)\n")
    expect status.contains("(di): the last try was to di@x.test: smtp; 550 no such user")
    expect status.contains("(flo): has no address, and needs paper")
    expect status.contains("wasn't counted:\n  Ed Wu (ed): filed/")
    expect status.contains(".eml: its subject has no owner's code")
  })
}
