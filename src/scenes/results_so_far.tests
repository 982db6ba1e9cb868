// Asking for results while some motions are still open.
import tasks
import server/scenarios { read_file, run_command, start_command, wait, write_file }
import ./helpers/commands {
  extend_to, now, refusal, results_after, run_once, shown, squeezed, succeed, wait_past,
}
import ./helpers/emails { answer, answer_from, deliver, deliver_stamped, letters_to }
import ./helpers/votes { with_extension }

test "results are refused, and save nothing, until an extension leaves a motion closed"
    with scenarios {
  with_extension(false, times => {
    (text, asked, closes) = each(
      ("budget: yes", times.a - 1s, times.a),
      ("proxy: ann", times.a + 5s, times.b),
      ("budget: yes\nroof: yes", times.a + 5s, times.a),
    )
    for id in ["cy", "di"] { answer(id, text) }
    before = read_file("v/journal")
    wait(asked - now())
    expect refusal("results v")
      == "there are no results until `run` closes the vote, after {shown(closes)}"
    expect read_file("v/journal") == before
  })
}

test "results at the closing time wait for mail that's slow to appear" with scenarios {
  with_extension(false, times => {
    answer("cy", "budget: yes")
    wait(times.a + 500ms - now())
    process = start_command("results v")
    wait(1s)
    deliver_stamped(answer_from("di", "budget: no"), 0s - 1m)
    expect process.wait_for_exit(1m) == 0 and process.stdout().contains("budget  FAILED")
    expect results_after(times.b).contains("budget FAILED 7 3 3 4 0 0 2\n")
  })
}

test "results that have been shown stand, whatever then happens in the inbox" with scenarios {
  with_extension(false, times => {
    write_file("v/inbox/new/cy", answer_from("cy", "budget: yes\nroof: yes"))
    wait_past(times.a)
    sent = letters_to("", "").size
    first = squeezed("results v")
    row = "\nbudget PASSED 3 3 3 0 0 0 6\n"
    expect first.starts_with("Elm vote: results so far, ") and first.contains(row)
    expect first.contains("\nbudget: yes; roof: (sealed) [")
    expect letters_to("", "").size == sent and read_file("v/results.txt") is none

    match each(0..3) {
      0 => deliver_stamped(answer_from("di", "budget: no"), 0s - 1m)
      1 => deliver_stamped(answer_from("cy", "budget: withdraw"), 0s - 1m)
      else => write_file("v/inbox/new/cy", "")
    }

    expect squeezed("results v") == first
    expect results_after(times.b).contains(row)
  })
}

test "asking for results doesn't cost the last motion its extension" with scenarios {
  with_extension(false, times => {
    answer("cy", "budget: yes\nroof: yes")
    wait_past(times.a)
    answer("di", "roof: no")
    _ = succeed(extend_to(times.c))
    wait_past(times.b)
    before = read_file("v/journal")
    text = squeezed("results v")
    expect text.contains("\nStill to come: roof, closing at {shown(times.b)}.\n")
    expect text.contains("\nroof: (sealed) [") and read_file("v/journal") == before

    deliver_stamped(answer_from("di", "roof: withdraw"), 0s - 1m)
    run_once()
    expect squeezed("results v").contains("\nStill to come: roof, closing at {shown(times.c)}.\n")
  })
}

test "the results so far seal refused and cancelled replies, and list what was set aside"
    with scenarios {
  with_extension(false, times => {
    answer("cy", "budget: yes\nroof: no")
    answer("di", "budget: yes\nroof - no")
    deliver("From: eve@x.test\nSubject: roof: no\n\nroof: no\n")
    wait_past(times.a)
    _ = succeed("address v cy cy@new.test --cancel")
    text = squeezed("results v")
    expect text.contains("\nbudget: yes; roof: (sealed), counted only on budget, because the ")
    expect text.contains("\nnot counted, because of a line that's sealed until the vote closes [")
    expect text.contains("\nDi Ross (di): ballot sent to di@x.test, 0 reminders\n")
    expect text.contains("\nMail that was set aside:\nfiled/") and text.count("roof") == 2

    last = results_after(times.b)
    expect last.contains(`because "roof - no" looks like`) and not last.contains("sealed")
  })
}

test "results that are asked for beside other commands agree with the final ones" with scenarios {
  with_extension(false, times => {
    answer("cy", "budget: yes")
    wait(times.a + each(0s, 2995ms, 5s) - now())
    late = answer_from("di", "budget: no\nroof: no")
    head_start = 4ms * each(0..6)
    (first, second, _, _) = tasks.all(
      () => squeezed("results v"),
      () => {
        _ = tasks.sleep(head_start)
        squeezed("results v")
      },
      () => {
        _ = tasks.sleep(12ms)
        succeed("run v --once")
      },
      () => {
        _ = tasks.sleep(8ms)
        deliver_stamped(late, 0s - 1m)
      },
    )

    row = results_after(times.b).lines()[3]
    expect row.starts_with("budget ") and first.lines()[4] == row and second.lines()[4] == row
  })
}

test "whatever fails, results that were printed stand" with scenarios {
  with_extension(false, times => {
    _ = succeed(extend_to(times.a + 9h))
    answer("cy", "budget: yes")
    wait_past(times.a)
    ran = simulate(() => run_command("results v"))
    wait(1h)
    deliver_stamped(answer_from("di", "budget: no"), 0s - 2h)
    expect letters_to("", "").size == 4

    // A crash may have torn the record of the decision.
    next = run_command("run v --once")
    expect next.exit_code == 0
    expect next.stderr is "" | "dropping an unfinished record from the end of the journal\n"
    text = results_after(times.a + 9h)
    if ran.stdout.contains("PASSED") { expect text.contains("budget PASSED 3 3 3 0 0 0 6\n") }
    expect ran.exit_code != 0 or ran.stdout.contains("PASSED")
  })
}
