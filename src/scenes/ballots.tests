// Sending ballots, with their codes, and retrying those that bounce.
import server/scenarios { wait }
import ./helpers/commands { run_once, succeed, turnout }
import ./helpers/emails { bounce, code_of, deliver, letters_to, reply, reply_from }
import ./helpers/votes { with_vote }

test "each owner with an address gets one ballot" with scenarios {
  with_vote(() => {
    _ = succeed("run v --once")
    _ = succeed("run v --once")
    for address in ["ann@x.test", "bo@x.test", "cy@old.test", "di@x.test", "ed@x.test"] {
      expect letters_to(address, "ballot").size == 1
    }

    expect letters_to("", "").size == 5
    expect letters_to("ed@x.test", "")[0].contains("4 Elm (voting weight 5)")
  })
}

test "each owner's code is long, is sent to nobody else, and works for nobody else" with scenarios {
  with_vote(() => {
    run_once()
    reply("ann@x.test", "roof: yes\nproxy: cy")
    reply("bo@x.test", "roof: no")
    wait(10h)
    run_once()
    addresses: List<Text> = ["ann@x.test", "bo@x.test", "cy@old.test", "di@x.test", "ed@x.test"]
    for owner in addresses {
      code = code_of(owner)
      expect code.size == 20
      expect letters_to("", code).size == letters_to(owner, "").size
      expect not letters_to("", "").any(letter => letter.body.contains(code))
      for other in addresses.filter(each => each != owner) {
        deliver(reply_from(owner, "budget: yes").replace("From: {owner}", "From: {other}"))
      }
    }

    run_once()
    expect turnout() == ["0", "2"]
  })
}

test "a ballot that bounces goes to the next address, or is retried later" with scenarios {
  with_vote(() => {
    run_once()
    bounce("cy@old.test")
    bounce("di@x.test")
    run_once()
    expect letters_to("cy@x.test", "ballot").size == 1 and letters_to("di@x.test", "").size == 1
    wait(1h)
    run_once()
    expect letters_to("di@x.test", "ballot").size == 2
  })
}
