// Asking for an extension, and deciding at the closing time which motions stay open.
import tasks
import time
import server/scenarios { check_all_or_nothing, read_file, run_command, start_command, wait }
import /src/journals
import ./helpers/commands {
  extend_by, extend_to, now, refusal, results_after, run_once, shown, squeezed, succeed, wait_past,
}
import ./helpers/emails {
  answer, answer_from, deliver_stamped, each_has_had, last_letter, letters_to,
}
import ./helpers/votes { with_extension, with_journal }

test "a vote that's under way can be extended, and asking again replaces that" with scenarios {
  with_journal(journals.under_way, () => {
    for (closes, rest) in [
      (
        "2040-03-15T17:00:00-04:00",
        `, "reminders": {"total": 1, "per_owner": 1, "rounds": ["2040-03-10T09:00:00-05:00"]}`,
      ),
      ("2040-03-08T12:00:00-05:00", ""),
    ] {
      line = "Motions that are short at 2040-03-01T17:00:00-05:00 stay open until {closes}."
      expect succeed(extend_by("\{\"closes\": \"{closes}\"{rest}}")) == "{line}\n"
      expect succeed("status v") == """
        Elm vote: closes at 2040-03-01T17:00:00-05:00
        {line}

        Motion  Taking part  Needed
        budget       3 of 9       3  has its quorum
        roof         3 of 9       6  short by 3

        Reminders sent: 0 of 3

        """
    }
  })
}

test "a bad extension is refused, and changes nothing" with scenarios {
  with_journal(journals.under_way, () => {
    _ = succeed(extend_by(`{"closes": "2040-03-15T17:00:00-04:00"}`))
    before = read_file("v/journal")
    later = `"closes": "2040-03-08T12:00:00-05:00"`
    limits = `"reminders": {"total": 1, "per_owner": 1`
    for (fields, words) in [
      (`"closes": "2040-03-01T22:00:00Z"`, "must be after 2040-03-01T17:00:00-05:00"),
      (`"closes": "2040-03-08"`, "closes must be a time"),
      (`"closes": "9999-12-31T23:59:59-05:00"`, "closes must be a time"),
      ("{later}, {limits}, \"rounds\": [\"2040-03-01T17:00:00-05:00\"]}", "each round"),
      ("{later}, {limits}, \"rounds\": [\"2040-03-08T17:00:00Z\"]}", "each round"),
      ("{later}, {limits.replace("1", "{Size.largest()}")}, \"rounds\": []}", "more reminders"),
      (
        later + `, "motions": [{"id": "roof", "text": "Replace the roof.", "quorum": "25%"}]`,
        "isn't allowed here",
      ),
      ("", "closes"),
    ] {
      expect refusal(extend_by("\{{fields}}")).contains(words)
    }

    expect read_file("v/journal") == before
  })
}

test "a vote can't be extended once its closing time has passed" with scenarios {
  with_journal(journals.past_closing, () => {
    scenarios.move_clock((time.parse("2027-01-09T12:01:57Z") else panic("that's a time")) - now())
    before = read_file("v/journal")
    expect refusal(extend_by(`{"closes": "2040-03-15T17:00:00-04:00"}`)) == "the vote has closed"
    expect read_file("v/journal") == before
  })
}

test "an extension doesn't wait for a run" with scenarios {
  with_extension(false, times => {
    answer("cy", "budget: yes\nroof: yes")
    wait_past(times.a)
    if each(true, false) {
      answer("di", "budget: no\nroof: no")
    } else {
      expect succeed("record v di roof:no budget:no")
        == "Recorded for Di Ross.\nNot counted, as voting has closed on: budget.\n"
    }

    text = results_after(times.b)
    expect text.contains("budget PASSED 3 3 3 0 0 0 6\nroof FAILED 7 6 3 4 0 0 2\n")
    expect text.count(" [dated ") == 2 and letters_to("", "voting extended").is_empty()
  })
}

test "if no motion is short, the vote closes as if no extension had been asked for" with scenarios {
  with_extension(false, times => {
    for id in ["cy", "di"] { answer(id, "budget: yes\nroof: yes") }
    wait_past(times.a)
    answer("di", "roof: no")
    before = read_file("v/journal")
    for command in ["record v ann roof:no", "address v ann", extend_to(times.c)] {
      expect refusal(command) == "the vote has closed"
    }

    expect not succeed("status v").contains("stay open") and read_file("v/journal") == before

    text = results_after(now())
    expect text.starts_with("Elm vote: closed at {shown(times.a)}, ")
    expect text.contains("budget PASSED 7 3 7 0 0 0 2\nroof PASSED 7 6 7 0 0 0 2\n")
    expect not text.contains("Voting on it closed at")
    expect last_letter("di@x.test").body.contains("because it arrived after closing")
    expect letters_to("", "voting extended").is_empty()
  })
}

test "the status shows an extension that no run has begun, and a refusal saves nothing"
    with scenarios {
  with_extension(false, times => {
    answer("cy", "budget: yes\nroof: yes")
    wait_past(times.a)
    before = read_file("v/journal")
    status = squeezed("status v")
    expect status.starts_with("Elm vote: closes at {shown(times.b)}\n\n")
    expect status.contains("budget 3 of 9 3 closed at {shown(times.a)}\nroof 3 of 9 6 short by 3\n")
    expect refusal(extend_to(times.b)).ends_with("must be after {shown(times.b)}")
    expect refusal("record v ann budget:no").starts_with("the vote has closed")
    expect read_file("v/journal") == before
  })
}

test "mail that's slow to appear has three seconds, and then can't change a closed motion"
    with scenarios {
  with_extension(false, times => {
    answer("cy", "budget: yes")
    wait(times.a + 500ms - now())
    process = start_command(each("run v --once", "record v ann roof:no"))
    wait(1s)
    deliver_stamped(answer_from("di", "budget: no"), 0s - 1m)
    expect process.wait_for_exit(1m) == 0
    run_once()
    deliver_stamped(answer_from("di", "budget: withdraw\nroof: no"), 0s - 1m)
    text = results_after(times.b)
    expect text.contains("budget FAILED 7 3 3 4 0 0 2\n")
    expect text.contains("budget: withdraw (too late); roof: no")
  })
}

test "no receipt says that voting has closed while the extension is being decided" with scenarios {
  with_extension(false, times => {
    _ = start_command("run v")
    wait(times.a - 100ms * each(1, 8, 15) - now())
    _ = succeed("record v cy budget:yes")
    wait(10s)
    expect letters_to("cy@x.test", "receipt").size == 1
    expect not letters_to("", "").any(letter => letter.body.contains("Voting has closed."))
  })
}

test "a run that's going carries on to the last closing" with scenarios {
  with_extension(false, times => {
    process = start_command("run v")
    answer("cy", "budget: yes")
    wait(times.a - now())
    answer("di", "budget: no\nroof: no")
    wait(times.b - 1s - now())
    _ = succeed(extend_to(times.c))
    wait_past(times.b)
    expect read_file("v/results.txt") is none
    answer("cy", "roof: yes")
    wait(times.c - now())
    expect process.wait_for_exit(10s) == 0
    expect process.stdout().starts_with("Elm vote: closed at {shown(times.c)}, ")
    expect squeezed("results v")
      .contains("budget PASSED 3 3 3 0 0 0 6\nroof FAILED 7 6 3 4 0 0 2\n")
  })
}

test "several commands can reach the closing time at once" with scenarios {
  with_extension(false, times => {
    answer("cy", "budget: yes\nroof: yes")
    answer("bo", "roof: abstain")
    wait(times.a + each(0s - 10ms, 0s, 2995ms, 5s) - now())
    head_start = 4ms * each(0..6)
    _ = tasks.all(
      () => succeed("run v --once"),
      () => {
        _ = tasks.sleep(head_start)
        succeed("record v di roof:no proxy:none")
      },
      () => succeed("address v ann ann@new.test --cancel"),
      () => succeed("status v"),
    )

    wait(5s)
    status = squeezed("status v")
    expect status.contains("budget 3 of 9 3 ") and status.contains("roof 9 of 9 6 ")
    text = results_after(times.b)
    expect text.contains("budget PASSED 3 3 3 0 0 0 6\nroof FAILED 9 6 3 4 2 0 0\n")
    expect text.count(" [dated ") == 3
  })
}

test "the first paper in an extension is saved with the decision, or neither is" with scenarios {
  with_extension(false, times => {
    answer("cy", "budget: yes")
    wait_past(times.a)
    check_all_or_nothing("record v di budget:no roof:no", reads: ["status v"])
  })
}

test "whatever fails as an extension begins, the count is right and all are told" with scenarios {
  with_extension(false, times => {
    _ = succeed(extend_to(times.a + 9h))
    answer("cy", "budget: yes\nroof: yes")
    wait_past(times.a)
    answer("di", "budget: no\nroof: no")
    _ = simulate(() => run_command("run v --once"))
    wait(1h)
    expect run_command("run v --once").exit_code == 0
    expect each_has_had("voting extended").all(notices => notices > 0)
    text = results_after(times.a + 9h)
    expect text.contains("budget PASSED 3 3 3 0 0 0 6\nroof FAILED 7 6 3 4 0 0 2\n")
    expect text.count(" [dated ") == 2
  })
}
