// Who is reminded, and what they're told.
import server/scenarios { run_command, set_peer, start_command, wait, write_file }
import /src/main { with_files }
import /src/samples
import ./helpers/commands { now, run_once, succeed }
import ./helpers/emails { last_letter, letters_to, reminded, reply }
import ./helpers/votes { open_command, with_vote }

test "reminders name only the motions that are short, whichever way people voted" with scenarios {
  with_vote(() => {
    run_once()
    choice = each("yes", "no", "abstain")
    reply("ed@x.test", "budget: {choice}\nroof: {choice}")
    reply("ann@x.test", "proxy: cy")
    wait(10h)
    run_once()
    run_once()
    expect reminded("cy@old.test") == 1 and reminded("di@x.test") == 1 and reminded("") == 2
    expect last_letter("cy@old.test").body.contains("so far in:\n  roof - Replace the roof.\n\n")
    expect last_letter("cy@old.test").body.contains("counted yet:\n  1 Elm\n  2 Elm\n")

    reply("cy@old.test", "roof: {choice}")
    reply("di@x.test", "roof: no")
    wait(10h)
    run_once()
    expect reminded("") == 2 and succeed("status v").contains("Reminders sent: 2 of 4")
  })
}

test "an owner whose proxy isn't being used is told so in their reminder" with scenarios {
  with_vote(() => {
    run_once()
    reply("ed@x.test", "proxy: flo")
    wait(10h)
    run_once()
    expect letters_to("ed@x.test", "reminder")[0].body.contains("Your proxy to Flo Gray hasn't led")
  })
}

test "a round that's being sent stops once the quorums are reached, or time is up" with scenarios {
  with_files(() => {
    rows = List<Text>.filled_by(20, at => "{at} Elm,1,o{at},Owner {at},o{at}@x.test\n")
    write_file("roll.csv", "home,weight,owner,name,email\nHall,80,flo,Flo,\n{rows.join("")}")
    write_file("plan.json", samples.plan_file(now(), 30h).replace(`"total": 4`, `"total": 20`))
    _ = succeed(open_command)
    run_once()
    is_overtaken = each(true, false)
    wait(if is_overtaken { 21h } else { 30h - 1m })

    // The first eight reminders stall, and the other twelve wait for them.
    set_peer("smtp", :stall)
    process = start_command("run v --once")
    wait(5s)
    set_peer("smtp", :ok)
    if is_overtaken { _ = succeed("record v flo budget:no roof:no") }
    expect process.wait_for_exit(20m) == 0
    expect reminded("") == 8
  })
}

test "whatever fails, each owner gets a ballot, and no reminder is repeated" with scenarios {
  with_vote(() => {
    _ = simulate(() => run_command("run v --once"))
    wait(1h)
    expect run_command("run v --once").exit_code == 0
    expect ["ann@x.test", "bo@x.test", "cy@old.test", "di@x.test", "ed@x.test"].all(
      address => letters_to(address, "ballot").size > 0
    )

    wait(9h)
    _ = simulate(() => run_command("run v --once"))
    wait(1h)
    expect run_command("run v --once").exit_code == 0
    expect reminded("ed@x.test") <= 1 and reminded("di@x.test") <= 1 and reminded("") <= 2

    wait(10h)
    expect run_command("run v --once").exit_code == 0
    expect 2 <= reminded("") <= 4
  })
}
