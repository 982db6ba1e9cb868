// Answers and letters once an extension has begun.
import server/scenarios { run_command, set_peer }
import ./helpers/commands {
  extend_to, refusal, results_after, run_once, shown, squeezed, succeed, wait_past,
}
import ./helpers/emails {
  answer, asks_only_about_roof, bounce, each_has_had, last_letter, letters_to, reply,
}
import ./helpers/votes { with_extension }

test "the roof stays open when it falls short, and the budget closes" with scenarios {
  with_extension(false, times => {
    answer("cy", "budget: yes\nroof: yes")
    run_once()
    expect not letters_to("", "").any(letter => letter.body.contains(shown(times.b)))

    wait_past(times.a)
    run_once()
    sent = letters_to("", "").size
    run_once()
    expect each_has_had("voting extended") == [1, 1, 1, 1] and letters_to("", "").size == sent
    expect letters_to("", "voting extended").all(letter => asks_only_about_roof(letter, times.b))
    expect last_letter("cy@x.test").body.contains("where you stand:\n  roof - you voted yes\n")
    status = squeezed("status v")
    expect status.starts_with("Elm vote: closes at {shown(times.b)}\n\n")
    expect status.contains("budget 3 of 9 3 closed at {shown(times.a)}\nroof 3 of 9 6 short by 3\n")
    expect squeezed("results v").contains("Absent\nbudget PASSED 3 3 3 0 0 0 6\n\n")

    answer("di", "budget: no\nroof: yes")
    answer("ann", "budget: no")
    run_once()
    expect last_letter("di@x.test").body
      .contains("\nNot counted, as voting has closed on: budget.\n")
    expect last_letter("ann@x.test").body.contains("because it arrived after closing.")
    expect last_letter("ann@x.test").body.contains("Voting on budget closed at {shown(times.a)}.")
    expect refusal("record v ann budget:no").starts_with("the vote has closed")

    text = results_after(times.b)
    expect text.starts_with("Elm vote: closed at {shown(times.b)}, ")
    expect text.contains("budget PASSED 3 3 3 0 0 0 6\nroof PASSED 7 6 7 0 0 0 2\n")
    expect text.contains("the budget.\nVoting on it closed at {shown(times.a)}.\n")
    expect text.contains("the roof.\nVoting on it closed at {shown(times.b)}.\n")
    expect text.contains("\nbudget: no (too late); roof: yes [")
  })
}

test "a vote can be extended twice, and a motion's closing causes no query" with scenarios {
  with_extension(false, times => {
    answer("ann", "budget: yes\nroof: yes")
    answer("bo", "budget: no\nroof: no")
    run_once()
    expect each_has_had("question") == [1, 1, 0, 0]
    wait_past(times.a)
    run_once()
    expect squeezed("status v").contains("budget 2 of 9 3 short by 1\nroof 2 of 9 6 short by 4\n")

    answer("cy", "budget: yes\nroof: yes")
    expect succeed(extend_to(times.c))
      == "Motions that are short at {shown(times.b)} stay open until {shown(times.c)}.\n"
    wait_past(times.b)
    run_once()
    status = squeezed("status v")
    expect status.contains("budget 5 of 9 3 closed at {shown(times.b)}\nroof 5 of 9 6 short by 1\n")
    expect status.contains("disagree:\n1 Elm, on roof\n")
    expect each_has_had("voting extended") == [2, 2, 2, 2]
    expect each_has_had("question") == [1, 1, 0, 0]

    answer("ann", "budget: no\nroof: no")
    text = results_after(times.c)
    expect text.contains("budget PASSED 5 3 3 0 0 2 4\nroof NO QUORUM 5 6 3 2 0 0 4\n")
    expect text.contains("the budget.\nVoting on it closed at {shown(times.b)}.\n")
    expect text.contains("the roof.\nVoting on it closed at {shown(times.c)}.\n")
  })
}

test "a proxy that's changed in an extension counts only on the open motions" with scenarios {
  with_extension(false, times => {
    answer("cy", "budget: yes")
    answer("ann", "proxy: cy")
    wait_past(times.a)
    if each(true, false) { run_once() }
    answer("cy", "roof: no")
    answer("di", "proxy: cy")
    answer("ann", "proxy: none")
    text = results_after(times.b)
    expect text.contains("budget PASSED 5 3 5 0 0 0 4\nroof FAILED 7 6 0 7 0 0 2\n")
    expect text.contains("budget: YES\nAnn Lee (ann): yes, by proxy ann > cy\n")
  })
}

test "malformed and conflicting lines on a closed motion still refuse a reply" with scenarios {
  with_extension(false, times => {
    answer("cy", "budget: yes")
    wait_past(times.a)
    answer("di", "roof: no\n{each("budget - no", "budget: maybe", "budget: yes\nbudget: no")}")
    run_once()
    expect letters_to("di@x.test", "NOT counted").size == 1
    expect squeezed("status v").contains("roof 0 of 9")
  })
}

test "a receipt names a line that was passed over in an answer that it overtook, once"
    with scenarios {
  with_extension(false, times => {
    answer("cy", "budget: yes")
    wait_past(times.a)
    answer("di", "budget: no\nroof: no")
    for is_told in [true, false] {
      answer("di", "roof: yes")
      run_once()
      receipt = letters_to("di@x.test", "receipt").last() else panic("there's a receipt")
      expect receipt.body.contains("Not counted, as voting has closed on: budget.") == is_told
    }
  })
}

test "a notice is retried like a ballot, and can be answered" with scenarios {
  with_extension(false, times => {
    _ = succeed("address v di di@old.test di@new.test")
    answer("cy", "budget: yes")
    run_once()
    wait_past(times.a)
    set_peer("smtp", :down)
    expect run_command("run v --once").exit_code == 3
    set_peer("smtp", :ok)
    run_once()
    bounce("di@old.test")
    run_once()
    expect letters_to("di@new.test", "voting extended").size == 1

    reply("di@new.test", "roof: no")
    reply("bo@x.test", "Thanks!")
    run_once()
    expect squeezed("status v").contains("roof 4 of 9 6 short by 2\n\nReminders sent: 0 of 0")
    expect last_letter("bo@x.test").body.contains(`no line such as "roof: abstain"`)
  })
}

test "a query that's still waiting leaves out a motion that has closed" with scenarios {
  with_extension(false, times => {
    on_roof = each("yes", "no")
    answer("cy", "budget: yes")
    answer("ann", "budget: yes\nroof: yes")
    answer("bo", "budget: no\nroof: {on_roof}")
    run_once()
    wait_past(times.a)

    // A corrected address is sent any query that's still open.
    _ = succeed("address v bo bo@new.test")
    run_once()
    queries = letters_to("bo@new.test", "question")
    expect queries.size == if on_roof == "no" { 1 } else { 0 }
    expect queries.all(letter => asks_only_about_roof(letter, times.b))
    expect letters_to("ann@x.test", "question").size == 1
  })
}

test "an extension's round spends its own reminders and those left over" with scenarios {
  with_extension(true, times => {
    answer("cy", "budget: yes\nroof: yes")
    wait_past(times.a - 5m)
    run_once()
    expect each_has_had("reminder") == [1, 0, 0, 1]
    expect succeed("status v").contains("Reminders sent: 2 of 3")

    wait_past(times.b - 5m)
    run_once()
    expect each_has_had("reminder") == [1, 1, 0, 2]
    expect letters_to("", "reminder")[2..].all(letter => asks_only_about_roof(letter, times.b))
    expect succeed("status v").contains("Reminders sent: 4 of 4")
  })
}
