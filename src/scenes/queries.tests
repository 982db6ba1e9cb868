// Asking co-owners who disagree, without holding up any other letter.
import server/scenarios { read_file, run_command, set_peer, start_command, wait }
import /src/front_relay { FrontRelay, Habits }
import /src/samples
import ./helpers/commands { now, run_once, succeed }
import ./helpers/emails { bounce, deliver, letters_to, reminded, reply }
import ./helpers/votes { with_elm_vote, with_vote }

with FrontRelay = Habits {}

test "co-owners are asked once about each disagreement" with scenarios {
  with_vote(() => {
    run_once()
    reply("ann@x.test", "roof: yes\nbudget: no")
    reply("bo@x.test", "roof: no\nbudget: no")
    run_once()
    reply("bo@x.test", "roof: no")
    run_once()
    expect letters_to("", "question").size == 2
    expect letters_to("ann@x.test", "question")[0].body.contains("on:\n  roof - Replace the roof.")
    expect succeed("status v").contains("Homes whose owners disagree:\n  1 Elm, on roof\n")

    reply("bo@x.test", "roof: yes")
    run_once()
    expect letters_to("", "question").size == 2 and not succeed("status v").contains("disagree")

    reply("ann@x.test", "roof: no")
    run_once()
    expect letters_to("bo@x.test", "question about 1 Elm").size == 2
  })
}

// Ann has three addresses, and disagrees with Bo.
fn start_dispute() {
  _ = succeed("address v ann ann@a.test ann@b.test ann@c.test")
  run_once()
  bounce("ann@a.test")
  run_once()
  _ = succeed("record v ann roof:yes")
  _ = succeed("record v bo roof:no")
  run_once()
}

fn bounce_query(address: Str) {
  query = letters_to(address, "question").last() else panic("no query went to {address}")
  deliver(samples.bounce_of(query.header("message-id")))
  run_once()
}

test "a query skips an address that has bounced, and moves on if it bounces itself" with scenarios {
  with_vote(() => {
    start_dispute()
    bounce_query("ann@b.test")
    expect ["a", "b", "c"].map(host => letters_to("ann@{host}.test", "question").size) == [0, 1, 1]

    // Other letters keep to their address, and a reply brings queries back to it.
    reply("ann@b.test", "budget: yes")
    _ = succeed("record v bo budget:no")
    run_once()
    expect letters_to("ann@b.test", "question").size == 2 and letters_to("ann@c.test", "").size == 1
  })
}

test "a query that bounces costs nobody their reminder" with scenarios {
  with_vote(() => {
    run_once()
    _ = succeed("record v ann budget:yes")
    _ = succeed("record v bo budget:{each("yes", "no")}")
    for owner in ["cy", "di", "ed"] { _ = succeed("record v {owner} budget:yes") }
    for owner in ["cy", "di"] { _ = succeed("record v {owner} roof:yes") }
    for pause in [0h, 1h] {
      wait(pause)
      run_once()
      if letters_to("ann@x.test", "question").last() is some(query) {
        deliver(samples.bounce_of(query.header("message-id")))
      }

      run_once()
    }

    wait(9h)
    run_once()
    expect reminded("ann@x.test") == 1 and reminded("ed@x.test") == 1 and reminded("") == 2
  })
}

test "a query that stalls until closing costs nobody their reminder" with scenarios {
  with_elm_vote(4s, 9s, opened => {
    run_once()
    FrontRelay.change(Habits { query_hold: 12s })
    reply("ann@x.test", "roof: yes")
    (choice, command) = each(("yes", "run v"), ("no", "run v"), ("no", "run v --once"))
    reply("bo@x.test", "roof: {choice}")
    process = start_command(command)
    wait(opened + 9s - now())
    expect ["ann@x.test", "cy@old.test", "di@x.test"].all(address => reminded(address) == 1)
    expect process.wait_for_exit(1m) == 0
  })
}

table Hold | length: Duration {
  no_time  | 0s
  a_while  | 25s
  too_long | 11m
}

// Each of these makes another letter due.
type Cause = reply_from_cy | paper_from_bo | new_address_for_bo
type Causes = List<Cause> where it.size <= 3

test "whatever the relay does with a query, other letters go out on time" (
  hold: Hold,
  ending: front_relay.Ending,
  is_cron: Bool,
  causes: Causes,
) with scenarios {
  with_elm_vote(20s, 1h, opened => {
    run_once()
    FrontRelay.change(Habits { query_hold: hold.length, query_ending: ending })
    _ = succeed("record v ann roof:yes")
    _ = succeed("record v bo roof:no")
    if not is_cron { _ = start_command("run v") }

    // A turn takes ten seconds. Before any cause, there are four ballots and two receipts.
    var sent = 4 + 2
    for turn in 0..5 {
      if turn > 0 and causes.get(turn - 1) is some(cause) {
        match cause {
          :reply_from_cy => reply("cy@old.test", "roof: yes")
          :paper_from_bo => _ = succeed("record v bo roof:abstain")
          :new_address_for_bo => {
            _ = succeed("address v bo bo@x.test")
            sent += 1  // He gets a ballot, as well as his receipt again.
          }
        }

        sent += 1
      }

      if turn == 2 { sent += 3 }  // The round has begun.
      wait(opened + 10s * turn + 3s - now())
      if is_cron { _ = start_command("run v --once") }
      wait(6s)
      expect letters_to("", "").size - letters_to("", "question").size == sent
      wait(1s)
    }
  })
}

test "a run that's waiting on a query lets a slow reminder finish, and obeys a signal"
    with scenarios {
  with_elm_vote(10s, 1h, _ => {
    run_once()
    FrontRelay.change(Habits { query_hold: 20s, query_ending: :defer })
    for words in ["ann roof:yes", "bo roof:no"] { _ = succeed("record v {words}") }
    process = start_command("run v --once")
    wait(5s)
    if each(true, false) {
      process.signal(:term)
      expect process.wait_for_exit(9s) == 143
    } else {
      set_peer("smtp", :slow(18s))
      expect process.wait_for_exit(2m) == 0 and reminded("") == 3
      expect read_file("v/journal") is some(text) and not text.contains(`"unknown"`)
    }
  })
}

test "whatever fails, co-owners are queried, and no reminder is repeated" with scenarios {
  with_vote(() => {
    run_once()
    for words in ["ann roof:yes", "bo roof:no"] { _ = succeed("record v {words}") }
    wait(10h)
    _ = simulate(() => run_command("run v --once"))
    wait(1h)
    expect run_command("run v --once").exit_code == 0
    expect ["ann@x.test", "bo@x.test"].all(address => letters_to(address, "question").size > 0)
    expect reminded("ed@x.test") <= 1 and reminded("di@x.test") <= 1 and reminded("") <= 2
  })
}
