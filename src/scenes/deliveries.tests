// Which reply stands when mail is held up, repeated or slow to appear in the inbox.
import time
import server/scenarios { run_command, wait, write_file }
import /src/main { with_files }
import ./helpers/commands { answers_at_closing, now, run_once, succeed, turnout }
import ./helpers/emails { answer, answer_from, deliver, deliver_stamped, reply, reply_from }
import ./helpers/votes { open_command, with_vote }

test "a second delivery of an old reply doesn't undo a change" with scenarios {
  with_vote(() => {
    run_once()
    first = reply_from("ed@x.test", "roof: yes")
    deliver(first)
    run_once()
    reply("ed@x.test", "roof: withdraw")
    deliver("Received: again\n{first}")
    run_once()
    expect turnout() == ["0", "0"]
  })
}

test "a change of mind is never taken for a second delivery" with scenarios {
  with_vote(() => {
    run_once()
    for text in ["roof: yes", "roof: no", "roof: yes"] { answer("ed", text) }

    // These share a Message-ID, and only the last is a repeat.
    first = answer_from("ed", "budget: yes", "Message-ID: <1@x.test>\n")
    second = first.replace("budget: yes", "budget: no")
    for email in [first.replace("From: ed@", "From: eve@"), first, second, first] { deliver(email) }
    expect answers_at_closing() == [
      "roof: yes",
      "roof: no",
      "roof: yes",
      `not counted, because it came from "eve@x.test", which isn't on the roll for this owner`,
      "budget: yes",
      "budget: no",
    ]
  })
}

test "of two replies with one date, the later delivery stands, wherever it's kept" with scenarios {
  with_vote(() => {
    run_once()
    wait(1m)
    date = "Date: {time.format_http(now())}\n"
    (first, second) = each(("new/z", "new/a"), ("cur/z", "new/a"), ("new/z", "cur/a:2,S"))
    write_file("v/inbox/{first}", answer_from("ed", "roof: withdraw", date))
    wait(1s)
    write_file("v/inbox/{second}", answer_from("ed", "roof: no", date))
    expect answers_at_closing() == ["roof: withdraw", "roof: no"] and turnout() == ["0", "5"]
  })
}

test "a reply that was held up doesn't undo one that was written later" with scenarios {
  with_vote(() => {
    run_once()
    wait(5h)
    held_up = answer_from("ed", "roof: withdraw\nbudget: no", "Date: {time.format_http(now())}\n")
    wait(1m)
    deliver(answer_from("ed", "roof: no", "Date: {time.format_http(now())}\n"))
    deliver(held_up)
    run_once()
    expect turnout() == ["5", "5"]
  })
}

test "all the mail that's waiting is taken in before the vote is closed" with scenarios {
  with_vote(() => {
    run_once()
    for _ in 0..64 { answer("ed", "roof: withdraw") }
    answer("ed", "roof: yes")
    expect answers_at_closing().size == 65 and turnout() == ["0", "5"]
  })
}

test "a reply counts even if it's slow to appear, or its file's time is ahead" with scenarios {
  with_files(() => {
    closes = now() + 30h
    _ = succeed(open_command)
    run_once()
    (since_closing, offset) = each((1s, 0s - 2s), (0s - 1h, 100h))
    wait(closes + since_closing - now())
    run_once()
    deliver_stamped(answer_from("ed", "roof: yes"), offset)
    run_once()
    expect answers_at_closing() == ["roof: yes"]
  })
}

test "whatever fails, no reply is lost or recorded twice" with scenarios {
  with_vote(() => {
    run_once()
    reply("ed@x.test", "roof: yes")
    reply("di@x.test", "roof: no")
    wait(31h)
    _ = simulate(() => run_command("run v --once"))
    expect run_command("run v --once").exit_code == 0
    text = succeed("results v")
    expect text.count("roof: yes [") == 1
      and text.count("roof: no [") == 1
      and turnout() == ["0", "9"]
  })
}
