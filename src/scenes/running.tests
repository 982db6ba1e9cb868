// Taking a vote to its close with `run`.
import tasks
import server/scenarios { becomes_true, read_file, set_peer, start_command, wait }
import ./helpers/commands { refusal, run_once, succeed }
import ./helpers/emails { bounce, last_letter, letters_to, reminded, reply }
import ./helpers/votes { with_vote }

test "one run takes the vote to its close, beside the secretary's commands" with scenarios {
  with_vote(() => {
    process = start_command("run v")
    expect becomes_true(10s, () => letters_to("", "ballot").size == 5)
    expect refusal("run v") == "this vote is already being run"

    _ = tasks.all(() => succeed("record v flo budget:no"), () => reply("ann@x.test", "proxy: ed"))
    bounce("cy@old.test")
    expect becomes_true(10s, () => letters_to("cy@x.test", "ballot").size == 1)

    wait(11h)
    expect reminded("ed@x.test") == 1 and reminded("di@x.test") == 1 and reminded("") == 2
    reply("ed@x.test", "roof: yes")
    wait(10h)
    expect reminded("di@x.test") == 2 and reminded("cy@x.test") == 1 and reminded("") == 4
    reply("di@x.test", "roof: no")
    reply("cy@x.test", "roof: yes")
    wait(10h)
    expect process.wait_for_exit(1m) == 0
    expect process.stdout().contains("""
      budget  FAILED             6       5    0   6        0         0      14
      roof    PASSED            14      12   10   4        0         0       6
      """)
  })
}

test "mail counts by when it was delivered, and nothing changes after closing" with scenarios {
  with_vote(() => {
    run_once()
    wait(29h)
    reply("ed@x.test", "budget: yes")
    expect refusal("results v").starts_with("there are no results until")
    wait(2h)
    reply("ed@x.test", "budget: no")
    expect succeed("run v --once").contains("budget  PASSED")
    expect last_letter("ed@x.test").body.contains("because it arrived after closing")
    final = succeed("results v")
    expect read_file("v/results.txt") == final

    scenarios.move_clock(-10h)
    reply("di@x.test", "budget: no")
    expect refusal("record v flo budget:no") == "the vote has closed"
    expect refusal("address v flo flo@x.test") == "the vote has closed"
    run_once()
    expect succeed("results v") == final
  })
}

test "a broken relay holds up neither ballots nor the results" with scenarios {
  with_vote(() => {
    run_once()
    wait(30h - 20s)
    set_peer("smtp", each(scenarios.PeerResponse.stall, scenarios.PeerResponse.down))
    process = start_command("run v")
    wait(3s)
    reply("ed@x.test", "budget: yes")
    expect becomes_true(
      25s,
      () => read_file("v/results.txt") is some(text) and text.contains("budget  PASSED"),
    )
    expect process.wait_for_exit(20m) == 0
  })
}

test "a run that's stopped by a signal can be started again" with scenarios {
  with_vote(() => {
    set_peer("smtp", :stall)
    process = start_command("run v")
    wait(5s)
    process.signal(:term)
    expect process.wait_for_exit(9s) == 143

    set_peer("smtp", :ok)
    wait(5m)
    run_once()
    expect letters_to("ed@x.test", "ballot").size == 2  // The stalled one might not have arrived.
  })
}
