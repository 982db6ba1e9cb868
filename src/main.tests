// These tests run the real main on a simulated machine. What they share is in scenes/helpers/.
import tasks
import server/scenarios { read_file, run_command, start_command, wait, write_file }
import ./front_relay
import ./journals
import ./samples
import ./scenes/helpers/commands {
  extend_to, now, refusal, results_after, run_once, shown, squeezed, succeed, wait_past,
}
import ./scenes/helpers/emails {
  answer, answer_from, bounce, deliver, deliver_stamped, letters_to, reply,
}
import ./scenes/helpers/votes { open_command, with_dated_journal, with_extension, with_vote }

// The sample's roll and plan are there to be opened, and the relay takes every letter.
pub fn with_files(scene: fn()) {
  settings: [Str] = ["SMTP={scenarios.mail_relay_address("smtp")}"]
  scenarios.run(
    main,
    autostart: false,
    settings: settings,
    files: [("roll.csv", samples.roll_file)],
    () => {
      write_file("plan.json", samples.plan_file(now(), 30h))
      scene()
    },
  )
}

test "mistakes are refused, and change nothing" with scenarios {
  with_vote(() => {
    before = read_file("v/journal")
    expect refusal(open_command).ends_with("already has a vote")
    expect refusal("status w").ends_with("has no vote")
    expect refusal("record v zed roof:yes") == `no owner is called "zed"`
    expect refusal("record v flo roof:yes budget")
      == `nothing was recorded, because "budget" isn't a ballot or a proxy`
    expect refusal("record v flo roof:yes --signed 2999-01-01T00:00:00Z")
      == "--signed is in the future"
    expect run_command("open w --plan missing --roll roll.csv").exit_code == 2
    wait(30h)
    expect refusal("record v flo roof:yes") == "the vote has closed"
    expect read_file("v/journal") == before
  })
}

test "the status lists what needs the secretary" with scenarios {
  with_vote(() => {
    run_once()
    reply("ann@x.test", "proxy: bo")
    reply("bo@x.test", "proxy: ann")
    reply("ed@x.test", "what's this?")
    bounce("di@x.test")
    deliver("Subject: hello\n\nroof: yes")
    run_once()
    status = succeed("status v")
    expect status.contains("circle:\n  Ann Lee (ann)\n  Bo Lee (bo)\n")
    expect status.contains("(di): the last try was to di@x.test: smtp; 550 no such user")
    expect status.contains("(flo): has no address, and needs paper")
    expect status.contains("wasn't counted:\n  Ed Wu (ed): filed/")
    expect status.contains(".eml: its subject has no owner's code")
  })
}

// The relay misbehaves as `FrontRelay` is told to, so the scene's file has to provide that port.
pub fn with_front_relay(scene: fn()) {
  _ = scenarios.mail_relay_address("smtp")
  settings: [Str] = ["SMTP={front_relay.address}"]
  scenarios.run(main, autostart: false, settings: settings, beside: front_relay.serve, scene)
}

test "results that have been shown stand, whatever then happens in the inbox" with scenarios {
  with_extension(false, times => {
    write_file("v/inbox/new/cy", answer_from("cy", "budget: yes\nroof: yes"))
    wait_past(times.a)
    sent = letters_to("", "").size
    first = squeezed("results v")
    row = "\nbudget PASSED 3 3 3 0 0 0 6\n"
    expect first.starts_with("Elm vote: results so far, ") and first.contains(row)
    expect first.contains("\nbudget: yes; roof: (sealed) [")
    expect letters_to("", "").size == sent and read_file("v/results.txt") is none

    match each(0..3) {
      0 => deliver_stamped(answer_from("di", "budget: no"), 0s - 1m)
      1 => deliver_stamped(answer_from("cy", "budget: withdraw"), 0s - 1m)
      else => write_file("v/inbox/new/cy", "")
    }

    expect squeezed("results v") == first
    expect results_after(times.b).contains(row)
  })
}

test "results are refused, and save nothing, until an extension leaves a motion closed"
    with scenarios {
  with_extension(false, times => {
    (text, asked, closes) = each(
      ("budget: yes", times.a - 1s, times.a),
      ("proxy: ann", times.a + 5s, times.b),
      ("budget: yes\nroof: yes", times.a + 5s, times.a),
    )
    for id in ["cy", "di"] { answer(id, text) }
    before = read_file("v/journal")
    wait(asked - now())
    expect refusal("results v")
      == "there are no results until `run` closes the vote, after {shown(closes)}"
    expect read_file("v/journal") == before
  })
}

test "results at the closing time wait for mail that's slow to appear" with scenarios {
  with_extension(false, times => {
    answer("cy", "budget: yes")
    wait(times.a + 500ms - now())
    process = start_command("results v")
    wait(1s)
    deliver_stamped(answer_from("di", "budget: no"), 0s - 1m)
    expect process.wait_for_exit(1m) == 0 and process.stdout().contains("budget  FAILED")
    expect results_after(times.b).contains("budget FAILED 7 3 3 4 0 0 2\n")
  })
}

test "asking for results doesn't cost the last motion its extension" with scenarios {
  with_extension(false, times => {
    answer("cy", "budget: yes\nroof: yes")
    wait_past(times.a)
    answer("di", "roof: no")
    _ = succeed(extend_to(times.c))
    wait_past(times.b)
    before = read_file("v/journal")
    text = squeezed("results v")
    expect text.contains("\nStill to come: roof, closing at {shown(times.b)}.\n")
    expect text.contains("\nroof: (sealed) [") and read_file("v/journal") == before

    deliver_stamped(answer_from("di", "roof: withdraw"), 0s - 1m)
    run_once()
    expect squeezed("results v").contains("\nStill to come: roof, closing at {shown(times.c)}.\n")
  })
}

test "the results so far seal refused and cancelled replies, and list what was set aside"
    with scenarios {
  with_extension(false, times => {
    answer("cy", "budget: yes\nroof: no")
    answer("di", "budget: yes\nroof - no")
    deliver("From: eve@x.test\nSubject: roof: no\n\nroof: no\n")
    wait_past(times.a)
    _ = succeed("address v cy cy@new.test --cancel")
    text = squeezed("results v")
    expect text.contains("\nbudget: yes; roof: (sealed), counted only on budget, because the ")
    expect text.contains("\nnot counted, because of a line that's sealed until the vote closes [")
    expect text.contains("\nDi Ross (di): ballot sent to di@x.test, 0 reminders\n")
    expect text.contains("\nMail that was set aside:\nfiled/") and text.count("roof") == 2

    last = results_after(times.b)
    expect last.contains(`because "roof - no" looks like`) and not last.contains("sealed")
  })
}

test "the results so far give a closed motion, and leave the status as it was" with scenarios {
  with_dated_journal(journals.one_closed, () => {
    expect succeed("results v") == """
      Elm vote: results so far, total weight 9
      Still to come: roof, closing at 2040-03-15T17:00:00-04:00.

      Motion  Outcome  Taking part  Needed  Yes  No  Abstain  Disputed  Absent
      budget  PASSED             5       3    5   0        0         0       4

      budget - Adopt the budget.
        Voting on it closed at 2027-01-09T12:38:57Z.
        To pass it needed 3 yes, of the 5 cast yes or no.

      1 Elm (weight 2)
        budget: YES
          Ann Lee (ann): yes, by proxy ann > cy
          Bo Lee (bo): no vote
        Ann Lee (ann): no ballot emailed, 0 reminders
          proxy: cy [dated 2027-01-09T12:38:54Z, arrived 2027-01-09T12:38:54Z, on paper]
        Bo Lee (bo): no ballot emailed, 0 reminders

      2 Elm (weight 3)
        budget: YES
          Cy Park (cy): yes, by own ballot
        Cy Park (cy): no ballot emailed, 0 reminders
          budget: yes [dated 2027-01-09T12:38:54Z, arrived 2027-01-09T12:38:54Z, on paper]

      3 Elm (weight 4)
        budget: ABSENT
          Di Ross (di): no vote
        Di Ross (di): no ballot emailed, 0 reminders
          budget: no (too late); proxy: cy [dated 2027-01-09T12:38:57Z, arrived 2027-01-09T12:38:57Z, on paper]

      """
    expect succeed("status v") == """
      Elm vote: closes at 2040-03-15T17:00:00-04:00

      Motion  Taking part  Needed
      budget       5 of 9       3  closed at 2027-01-09T12:38:57Z
      roof         0 of 9       6  short by 6

      Reminders sent: 0 of 0

      """
  })
}

test "the results so far give each closed motion its own time" with scenarios {
  with_dated_journal(journals.extended_twice, () => {
    expect succeed("results v") == """
      Elm vote: results so far, total weight 9
      Still to come: roof, closing at 2040-03-15T17:00:00-04:00.

      Motion  Outcome  Taking part  Needed  Yes  No  Abstain  Disputed  Absent
      budget  FAILED             5       3    0   0        3         2       4
      pool    FAILED             7       5    3   4        0         0       2

      budget - Adopt the budget.
        Voting on it closed at 2027-01-09T12:38:57Z.
        To pass it needed 1 yes, of the 0 cast yes or no.
      pool - Close the pool.
        Voting on it closed at 2027-01-09T12:39:04Z.
        To pass it needed 4 yes, of the 7 cast yes or no.

      1 Elm (weight 2)
        budget: DISPUTED
          Ann Lee (ann): yes, by own ballot
          Bo Lee (bo): no, by own ballot
        pool: ABSENT
          Ann Lee (ann): no vote
          Bo Lee (bo): no vote
        Ann Lee (ann): no ballot emailed, 0 reminders
          budget: yes [dated 2027-01-09T12:38:54Z, arrived 2027-01-09T12:38:54Z, on paper]
        Bo Lee (bo): no ballot emailed, 0 reminders
          budget: no [dated 2027-01-09T12:38:54Z, arrived 2027-01-09T12:38:54Z, on paper]

      2 Elm (weight 3)
        budget: ABSTAIN
          Cy Park (cy): abstain, by own ballot
        pool: YES
          Cy Park (cy): yes, by own ballot
        Cy Park (cy): no ballot emailed, 0 reminders
          budget: abstain [dated 2027-01-09T12:38:54Z, arrived 2027-01-09T12:38:54Z, on paper]
          pool: yes [dated 2027-01-09T12:38:57Z, arrived 2027-01-09T12:38:57Z, on paper]

      3 Elm (weight 4)
        budget: ABSENT
          Di Ross (di): no vote
        pool: NO
          Di Ross (di): no, by own ballot
        Di Ross (di): no ballot emailed, 0 reminders
          pool: no [dated 2027-01-09T12:38:54Z, arrived 2027-01-09T12:38:54Z, on paper]

      """
  })
}

test "the results so far don't wait for a run" with scenarios {
  with_dated_journal(journals.undecided, () => {
    expect succeed("results v") == """
      Elm vote: results so far, total weight 9
      Still to come: roof, pool, closing at 2040-03-15T17:00:00-04:00.

      Motion  Outcome  Taking part  Needed  Yes  No  Abstain  Disputed  Absent
      budget  FAILED             4       3    0   4        0         0       5

      budget - Adopt the budget.
        Voting on it closed at 2027-01-09T12:38:57Z.
        To pass it needed 3 yes, of the 4 cast yes or no.

      1 Elm (weight 2)
        budget: ABSENT
          Ann Lee (ann): no vote
          Bo Lee (bo): no vote
        Ann Lee (ann): no ballot emailed, 0 reminders
        Bo Lee (bo): no ballot emailed, 0 reminders

      2 Elm (weight 3)
        budget: ABSENT
          Cy Park (cy): no vote
        Cy Park (cy): no ballot emailed, 0 reminders

      3 Elm (weight 4)
        budget: NO
          Di Ross (di): no, by own ballot
        Di Ross (di): no ballot emailed, 0 reminders
          budget: yes [dated 2027-01-09T12:38:54Z, arrived 2027-01-09T12:38:54Z, on paper]
          budget: no [dated 2027-01-09T12:38:54Z, arrived 2027-01-09T12:38:54Z, on paper]

      """
  })
}

test "a motion is still to come after its time, until a run closes the vote" with scenarios {
  with_dated_journal(journals.past_last_closing, () => {
    expect succeed("results v") == """
      Elm vote: results so far, total weight 9
      Still to come: roof, closing at 2027-01-09T12:39:04Z.

      Motion  Outcome  Taking part  Needed  Yes  No  Abstain  Disputed  Absent
      budget  PASSED             3       3    3   0        0         0       6

      budget - Adopt the budget.
        Voting on it closed at 2027-01-09T12:38:57Z.
        To pass it needed 2 yes, of the 3 cast yes or no.

      1 Elm (weight 2)
        budget: ABSENT
          Ann Lee (ann): no vote
          Bo Lee (bo): no vote
        Ann Lee (ann): no ballot emailed, 0 reminders
          proxy: di [dated 2027-01-09T12:38:57Z, arrived 2027-01-09T12:38:57Z, on paper]
        Bo Lee (bo): no ballot emailed, 0 reminders

      2 Elm (weight 3)
        budget: YES
          Cy Park (cy): yes, by own ballot
        Cy Park (cy): no ballot emailed, 0 reminders
          budget: yes [dated 2027-01-09T12:38:54Z, arrived 2027-01-09T12:38:54Z, on paper]

      3 Elm (weight 4)
        budget: ABSENT
          Di Ross (di): no vote
        Di Ross (di): no ballot emailed, 0 reminders

      """
  })
}

test "the final results of an extended vote show every answer" with scenarios {
  with_dated_journal(journals.closed_by_run, () => {
    expect succeed("results v") == """
      Elm vote: closed at 2027-01-09T12:39:04Z, total weight 9

      Motion  Outcome  Taking part  Needed  Yes  No  Abstain  Disputed  Absent
      budget  PASSED             3       3    3   0        0         0       6
      roof    PASSED             7       6    4   3        0         0       2

      budget - Adopt the budget.
        Voting on it closed at 2027-01-09T12:38:57Z.
        To pass it needed 2 yes, of the 3 cast yes or no.
      roof - Replace the roof.
        Voting on it closed at 2027-01-09T12:39:04Z.
        To pass it needed 4 yes, of the 7 cast yes or no.

      1 Elm (weight 2)
        budget: ABSENT
          Ann Lee (ann): no vote
          Bo Lee (bo): no vote
        roof: ABSENT
          Ann Lee (ann): no vote
          Bo Lee (bo): no vote
        Ann Lee (ann): no ballot emailed, 0 reminders
        Bo Lee (bo): no ballot emailed, 0 reminders

      2 Elm (weight 3)
        budget: YES
          Cy Park (cy): yes, by own ballot
        roof: NO
          Cy Park (cy): no, by own ballot
        Cy Park (cy): no ballot emailed, 0 reminders
          budget: yes [dated 2027-01-09T12:38:54Z, arrived 2027-01-09T12:38:54Z, on paper]
          roof: no [dated 2027-01-09T12:39:00Z, arrived 2027-01-09T12:39:00Z, on paper]

      3 Elm (weight 4)
        budget: ABSENT
          Di Ross (di): no vote
        roof: YES
          Di Ross (di): yes, by own ballot
        Di Ross (di): no ballot emailed, 0 reminders
          budget: no (too late); roof: yes [dated 2027-01-09T12:38:57Z, arrived 2027-01-09T12:38:57Z, on paper]

      """
  })
}

test "an extension that has closed no motion gives no results" with scenarios {
  lines = each(journals.none_closed, journals.not_yet_extended)
  with_dated_journal(lines, () => {
    ran = run_command("results v")
    expect ran.exit_code == 1 and ran.stdout == "" and ran.stderr.contains("no results until")
  })
}

test "results that are asked for beside other commands agree with the final ones" with scenarios {
  with_extension(false, times => {
    answer("cy", "budget: yes")
    wait(times.a + each(0s, 2995ms, 5s) - now())
    late = answer_from("di", "budget: no\nroof: no")
    head_start = 4ms * each(0..6)
    (first, second, _, _) = tasks.all(
      () => squeezed("results v"),
      () => {
        _ = tasks.sleep(head_start)
        squeezed("results v")
      },
      () => {
        _ = tasks.sleep(12ms)
        succeed("run v --once")
      },
      () => {
        _ = tasks.sleep(8ms)
        deliver_stamped(late, 0s - 1m)
      },
    )

    row = results_after(times.b).lines()[3]
    expect row.starts_with("budget ") and first.lines()[4] == row and second.lines()[4] == row
  })
}

test "whatever fails, results that were printed stand" with scenarios {
  with_extension(false, times => {
    _ = succeed(extend_to(times.a + 9h))
    answer("cy", "budget: yes")
    wait_past(times.a)
    ran = simulate(() => run_command("results v"))
    wait(1h)
    deliver_stamped(answer_from("di", "budget: no"), 0s - 2h)
    expect letters_to("", "").size == 4

    // A crash may have torn the record of the decision.
    next = run_command("run v --once")
    expect next.exit_code == 0
    expect next.stderr is "" | "dropping an unfinished record from the end of the journal\n"
    text = results_after(times.a + 9h)
    if ran.stdout.contains("PASSED") { expect text.contains("budget PASSED 3 3 3 0 0 0 6\n") }
    expect ran.exit_code != 0 or ran.stdout.contains("PASSED")
  })
}

test "a trace keeps an owner's earlier ballots after their address changes" with scenarios {
  with_dated_journal(journals.readdressed, () => {
    expect succeed("results v") == """
      Elm vote: results so far, total weight 10
      Still to come: roof, closing at 2040-03-15T17:00:00-04:00.

      Motion  Outcome  Taking part  Needed  Yes  No  Abstain  Disputed  Absent
      budget  PASSED             3       3    3   0        0         0       7

      budget - Adopt the budget.
        Voting on it closed at 2027-01-06T17:00:00-05:00.
        To pass it needed 2 yes, of the 3 cast yes or no.

      1 Elm (weight 2)
        budget: ABSENT
          Ann Lee (ann): no vote
        Ann Lee (ann): ballot bounced from ann@typo.example.com, then ballot sent to ann@example.com, 0 reminders

      2 Elm (weight 3)
        budget: YES
          Cy Park (cy): yes, by own ballot
        Cy Park (cy): ballot sent to cy@example.com, 0 reminders
          budget: yes [dated 2027-01-05T11:00:00-05:00, arrived 2027-01-05T11:00:00-05:00, filed/fcd7eedd44017324be4e.eml]

      3 Elm (weight 4)
        budget: ABSENT
          Di Ross (di): no vote
        Di Ross (di): ballot bounced from di@gone.example.com, then ballot sent to di@example.com (after budget closed), 0 reminders

      4 Elm (weight 1)
        budget: ABSENT
          Ed Wu (ed): no vote
        Ed Wu (ed): no ballot emailed, 0 reminders

      """
  })
}
