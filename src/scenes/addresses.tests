// Replacing an owner's addresses with `address`.
import tasks
import server/scenarios { wait }
import /src/count
import ./helpers/commands { answers_at_closing, refusal, run_once, succeed, turnout }
import ./helpers/emails { answer, code_of, deliver, last_letter, letters_to, reply, reply_from }
import ./helpers/votes { with_vote }

test "a corrected address gets a ballot" with scenarios {
  with_vote(() => {
    _ = succeed("run v --once")
    expect refusal("address v flo flo") == `"flo" isn't an email address`
    _ = succeed("address v flo flo@x.test")
    _ = succeed("run v --once")
    expect letters_to("flo@x.test", "ballot").size == 1
  })
}

test "each corrected address gets a new code" with scenarios {
  with_vote(() => {
    run_once()
    var codes = Set.of([code_of("ed@x.test")])
    for address in ["ed@wrong.test", "ed@x.test"] {
      _ = succeed("address v ed {address}")
      run_once()
      expect code_of(address).size == 20 and codes.add(code_of(address))
    }
  })
}

test "a reply to a ballot that went to the wrong address stops working" with scenarios {
  with_vote(() => {
    run_once()
    _ = succeed("address v ed ed@new.test")
    deliver(reply_from("ed@x.test", "roof: yes").replace("From: ed@x", "From: ed@new"))
    run_once()
    expect turnout() == ["0", "0"]
  })
}

test "a corrected address is told of a vote and a dispute that went elsewhere" with scenarios {
  with_vote(() => {
    run_once()
    reply("ann@x.test", "roof: yes")  // This address turns out to be someone else's.
    _ = succeed("record v bo roof:no")
    run_once()
    _ = succeed("address v ann ann@right.test")
    run_once()
    expect letters_to("ann@right.test", "question").size == 1
    expect letters_to("ann@right.test", "receipt")[0].body.contains("roof - you voted yes")
  })
}

test "an address names the owner who has it now" with scenarios {
  with_vote(() => {
    // The roll had these two the wrong way round.
    _ = succeed("address v di ed@x.test")
    _ = succeed("address v ed di@x.test")
    run_once()
    reply("ann@x.test", "proxy: di@x.test")
    run_once()
    expect last_letter("ann@x.test").body.contains("You've given your proxy to Ed Wu.")
    expect succeed("record v ed@x.test roof:no") == "Recorded for Di Ross.\n"
  })
}

test "a reply that's waiting still counts when its owner's addresses change" with scenarios {
  with_vote(() => {
    run_once()
    reply("ed@x.test", "roof: no")
    _ = succeed("address v ed ed@x.test ed@home.test")
    expect answers_at_closing() == ["roof: no"]
  })
}

test "a change of address and a run can read the inbox at once" with scenarios {
  with_vote(() => {
    run_once()
    for text in ["roof: yes", "roof: no"] { answer("ed", text) }
    head_start = 2ms * each(0..20)
    _ = tasks.all(
      () => succeed("run v --once"),
      () => {
        _ = tasks.sleep(head_start)
        succeed("address v ed ed@home.test")
      },
    )

    expect answers_at_closing() == ["roof: yes", "roof: no"]
  })
}

// Ed replies to the first ballot, which stops working once his addresses have been replaced.
type Happening = email(count.Choice) | paper(count.Choice) | new_address | run
type Happenings = List<Happening> where it.size <= 5

test "what counts doesn't depend on when the inbox is read" (steps: Happenings) with scenarios {
  with_vote(() => {
    run_once()
    var is_replaced = false, standing = "ABSENT"
    for step in steps {
      wait(1s)
      match step {
        :email(choice) => {
          answer("ed", "roof: {choice.name}")
          if not is_replaced { standing = choice.name.upper_ascii() }
        }
        :paper(choice) => {
          _ = succeed("record v ed roof:{choice.name}")
          standing = choice.name.upper_ascii()
        }
        :new_address => {
          _ = succeed("address v ed ed@x.test ed@home.test")
          is_replaced = true
        }
        :run => run_once()
      }
    }

    _ = answers_at_closing()
    expect succeed("results v").contains("  roof: {standing}\n    Ed Wu (ed)")
  })
}
