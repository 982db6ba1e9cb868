// A relay that's down, refuses our mail or limits connections.
import server/scenarios { becomes_true, run_command, set_peer, start_command, wait }
import /src/front_relay { FrontRelay, Habits }
import ./helpers/commands { now, run_once, succeed, unreached }
import ./helpers/emails { letters_to, reminded, reply }
import ./helpers/votes { with_elm_vote, with_street, with_vote }

with FrontRelay = Habits {}

test "ballots wait for a relay that's down" with scenarios {
  with_vote(() => {
    set_peer("smtp", :down)
    expect run_command("run v --once").exit_code == 3
    set_peer("smtp", :ok)
    _ = succeed("run v --once")
    expect letters_to("", "ballot").size == 5 and letters_to("cy@old.test", "").size == 1
  })
}

test "a relay that refuses our sender is down, and no owner is blamed" with scenarios {
  with_elm_vote(1h, 2h, _ => {
    words = each("550 5.4.5 Daily sending quota exceeded", "553 5.7.1 Not yours", "451 4.7.0 Later")
    FrontRelay.change(Habits { refusal: ("MAIL FROM", words) })
    expect run_command("run v --once").exit_code == 3
    expect not succeed("status v").contains(unreached)

    FrontRelay.change(Habits {})
    run_once()
    for address in ["ann@x.test", "bo@x.test", "cy@old.test", "di@x.test"] {
      expect letters_to(address, "ballot").size == 1
    }

    expect letters_to("", "").size == 4
  })
}

test "a relay that refuses a recipient has bounced that address" with scenarios {
  with_elm_vote(1h, 2h, _ => {
    FrontRelay.change(Habits { refusal: ("RCPT TO:<cy@old.test>", "550 5.1.1 No such user") })
    expect run_command("run v --once").exit_code == 0
    expect letters_to("cy@x.test", "ballot").size == 1 and letters_to("", "").size == 4
  })
}

type Class = Int where 4 <= it <= 5
type Digit = Int where 0 <= it <= 9

// An SMTP reply, which may have an enhanced status code.
data Rebuff { class: Class, code: (Digit, Digit), status: (Digit, Digit)? }

fn Rebuff.text(self) -> Text {
  status = @status.map(((subject, detail)) => " {@class}.{subject}.{detail}") else ""
  "{@class}{@code.0 % 6}{@code.1}{status} No"
}

type Kind = ballot | receipt | reminder | question

test "however often our sender is refused, each letter goes out once it's accepted" (
  rebuffs: [Rebuff; 2],
  kind: Kind,
) with scenarios {
  with_elm_vote(1h, 2000h, _ => {
    if kind is not :ballot { run_once() }
    match kind {
      :ballot => {}
      :receipt => reply("cy@old.test", "roof: yes")
      :reminder => wait(1h)
      :question => {
        // The queries are put off, so that they alone are due.
        FrontRelay.change(Habits { query_ending: :defer })
        for words in ["ann roof:yes", "bo roof:no"] { _ = succeed("record v {words}") }
        expect run_command("run v --once").exit_code == 0
        wait(5m)
      }
    }

    for turn in 0..8 {
      FrontRelay.change(Habits { refusal: ("MAIL FROM", rebuffs[turn % 2].text()) })
      expect run_command("run v --once").exit_code == 3
    }

    status = succeed("status v")
    expect not status.contains(unreached) and status.contains("Reminders sent: 0 of 4")

    FrontRelay.change(Habits {})
    run_once()
    expect letters_to("cy@x.test", "").is_empty()
    expect letters_to("", kind.name).size == match kind {
      :ballot => 4
      :receipt => 1
      :reminder => 3
      :question => 2
    }
  })
}

// Checks that there are this many letters with the heading, and that no two are to the same owner.
fn expect_one_each(heading: Str, owners: Int) {
  letters = letters_to("", heading)
  expect letters.size == owners and Set.of(letters.map(each => each.header("to"))).size == owners
}

test "a relay that turns every connection away is down, and no owner is blamed" with scenarios {
  with_elm_vote(1h, 2h, _ => {
    FrontRelay.change(Habits { limit: 0 })
    for _ in 0..8 { expect start_command("run v --once").wait_for_exit(4s) == 3 }
    expect not succeed("status v").contains(unreached)

    FrontRelay.change(Habits {})
    run_once()
    expect_one_each("ballot", 4)
    expect letters_to("cy@old.test", "ballot").size == 1
  })
}

test "a relay with no limit gets eight letters at a time" with scenarios {
  with_street(32, 1, 0, () => {
    set_peer("smtp", :slow(5s))
    expect start_command("run v --once").wait_for_exit(24s) == 0
    expect_one_each("ballot", 32)
  })
}

test "one run sends every ballot and reminder, through a relay that limits connections"
    with scenarios {
  with_street(200, 1, 50, () => {
    FrontRelay.change(Habits { limit: each(3, 1, 7) })
    run_once()
    expect_one_each("ballot", 200)
    expect not succeed("status v").contains(unreached)

    wait(1h)
    run_once()
    expect_one_each("reminder", 50)
    expect succeed("status v").ends_with("Reminders sent: 50 of 50\n")
  })
}

type Limit = Int where 1 <= it <= 9
type Disputes = Int where 0 <= it <= 5

table Lag     | length: Duration {
  none_at_all | 0s
  slight      | 30ms
  long        | 400ms
}

test "whatever a relay's limit, each letter goes once, and no run takes the relay to be down" (
  limit: Limit,
  excuse: front_relay.Excuse,
  lag: Lag,
  disputes: Disputes,
  is_query_slow: Bool,
  is_cron: Bool,
) with scenarios {
  with_street(16, 2, 8, () => {
    round = now() + 1h
    query_hold = if is_query_slow { 30s } else { 0s }
    FrontRelay.change(Habits { limit, excuse, lag: lag.length, query_hold })
    run_once()
    expect_one_each("ballot", 16)
    for owner in 0..2 * disputes {
      _ = succeed("record v o{owner} roof:{if owner % 2 == 0 { "yes" } else { "no" }}")
    }

    // The round begins while slow queries have every connection, and mustn't wait for the rest.
    wait(round - 20s - now())
    first = start_command(if is_cron { "run v --once" } else { "run v" })
    wait(18s)
    expect_one_each("receipt", 2 * disputes)
    wait(3s)
    is_still_going = not is_cron or (is_query_slow and disputes > 0)
    last = if is_still_going { first } else { start_command("run v --once") }
    wait(if is_query_slow { 28s } else { 10s })
    expect_one_each("reminder", 8 - disputes)

    expect becomes_true(6m, () => letters_to("", "question").size >= 2 * disputes)
    wait(10s)
    expect_one_each("question", 2 * disputes)
    expect letters_to("", "").size == 16 + 4 * disputes + 8 - disputes
    expect first.stderr() == "" and last.stderr() == ""
    if is_cron {
      expect first.wait_for_exit(1s) == 0 and last.wait_for_exit(1s) == 0
    }

    status = succeed("status v")
    expect status.contains("Reminders sent: {8 - disputes} of 8") and not status.contains(unreached)
  })
}

test "a run that ends while reminders wait for a connection loses none, and repeats none"
    with scenarios {
  with_street(12, 1, 12, () => {
    run_once()
    wait(1h)
    FrontRelay.change(Habits { limit: 2, lag: 1s })
    process = start_command("run v --once")
    wait(each(500ms, 1500ms, 2500ms))
    if each(true, false) {
      process.signal(:term)
      expect process.wait_for_exit(5s) == 143
    } else {
      FrontRelay.change(Habits { limit: 0 })
      expect process.wait_for_exit(5s) == 3
    }

    FrontRelay.change(Habits { limit: 2 })
    run_once()
    expect_one_each("reminder", 12)
  })
}

test "a letter that's due already doesn't wait for a slow query to free a connection"
    with scenarios {
  with_street(2, 2, 0, () => {
    run_once()
    FrontRelay.change(Habits { limit: 1, excuse: each(front_relay.Excuse.all), query_hold: 30s })
    set_peer("smtp", each(scenarios.PeerResponse.ok, scenarios.PeerResponse.slow(3s)))
    for words in ["o0 roof:yes", "o1 roof:no"] { _ = succeed("record v {words}") }
    _ = start_command("run v")
    wait(10s)
    expect_one_each("receipt", 2)
  })
}

test "with no limit, a letter that stalls doesn't hold up the queries" with scenarios {
  with_street(2, 2, 0, () => {
    run_once()
    for words in ["o0 roof:yes", "o1 roof:no"] { _ = succeed("record v {words}") }
    set_peer("smtp", :stall)
    _ = start_command("run v")
    wait(1s)
    set_peer("smtp", :ok)
    wait(5s)
    expect_one_each("question", 2)
  })
}

test "whatever fails, a relay's limit costs no ballot and repeats no reminder" with scenarios {
  with_street(4, 1, 4, () => {
    FrontRelay.change(Habits { limit: 2 })
    run_once()
    wait(1h)
    _ = succeed("address v o0 o0@new.test")
    _ = simulate(() => run_command("run v --once"))
    wait(1h)
    expect run_command("run v --once").exit_code == 0
    expect letters_to("o0@new.test", "ballot").size > 0
    for owner in 1..4 { expect reminded("o{owner}@x.test") <= 1 }
  })
}
