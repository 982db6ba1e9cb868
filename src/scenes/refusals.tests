// Telling owners that a reply wasn't counted, within the limits on such letters.
import time
import server/scenarios { OutgoingCall, run_command, set_peer }
import /src/samples
import ./helpers/commands { now, run_once, succeed, turnout }
import ./helpers/emails { answer_from, deliver, last_letter, letters_to, reply, reply_from }
import ./helpers/votes { with_vote }

test "refusals are explained again once a reply has been accepted" with scenarios {
  with_vote(() => {
    run_once()
    for text in ["eh?", "eh?", "eh?", "eh?", "roof: yes", "roof - no"] {
      reply("ed@x.test", text)
      run_once()
    }

    expect letters_to("ed@x.test", "NOT counted").size == 4
    expect last_letter("ed@x.test").body.contains(`"roof - no"`)
  })
}

test "a responder that echoes our letters casts no vote, and stops getting them" with scenarios {
  with_vote(() => {
    for _ in 0..6 {
      run_once()
      reply("ed@x.test", last_letter("ed@x.test").body.replace("==", ""))
    }

    expect letters_to("ed@x.test", "").size == 4 and turnout() == ["0", "0"]
  })
}

test "a receipt tells of a refusal that it overtook" with scenarios {
  with_vote(() => {
    run_once()
    reply("cy@old.test", "roof: yes")
    run_once()
    reply("cy@old.test", "roof - no")
    reply("cy@old.test", "budget: yes")
    run_once()
    expect letters_to("cy@old.test", "").size == 3
    body = last_letter("cy@old.test").body
    expect body.contains("budget - you voted yes\n  roof - you voted yes\n")
    expect body.contains("wasn't counted,\nbecause \"roof - no\"")
  })
}

test "a stranger's replies don't use up the letters about an owner's own" with scenarios {
  with_vote(() => {
    run_once()
    for (from, letters) in [("eve@x.test", 3), ("cy@old.test", 6)] {
      for _ in 0..4 {
        deliver(reply_from("cy@old.test", "roof - no").replace("From: cy@old.test", "From: {from}"))
        run_once()
      }

      expect letters_to("cy@old.test", "NOT counted").size == letters
    }
  })
}

// Who a reply to Ed's ballot is from, and why it's refused, if it is.
table Origin    | is_eds: Bool | reason: Str {
  proper        | true         | ""
  garbled       | true         | `"roof - no" looks like an answer, but isn't written as one`
  wrong_address | false        | `it came from "eve@x.test", which isn't on the roll for this owner`
  old_code      | false        | "it replies to a ballot that has been replaced"
}

type Sequel = nothing | run | run_with_relay_down
type Repeats = Int where 1 <= it <= 4

// The same kind of reply comes several times, and the same thing follows each.
type Bursts = List<(Origin, Repeats, Sequel)> where it.size <= 4

// Returns the time and the reason of each refusal in a letter.
fn refusals_in(letter: OutgoingCall) -> List<Text> {
  letter.body.split_text(" email of ").list()[1..].map(rest => {
    "{rest.cut(' ').0} {(rest.cut_text("\nbecause ").1 else "").cut('\n').0}"
  })
}

test "each refusal is told once, within each side's three letters" (bursts: Bursts) with scenarios {
  with_vote(() => {
    run_once()
    replaced = answer_from("ed", "roof: no")
    _ = succeed("address v ed ed@x.test")
    run_once()
    proper = reply_from("ed@x.test", "roof: no")

    // `due` has the refusals that the next letter should give, and whose allowance it uses.
    var untold = List<Text>(), due: (List<Text>, Bool?)? = none
    var spent = List<Bool>(), sent = 2
    for (origin, repeats, sequel) in bursts + [(:proper, 1, :run)] {
      for _ in 0..repeats {
        email = match origin {
          :proper => proper
          :garbled => proper.replace("roof: no", "roof - no")
          :wrong_address => proper.replace("From: ed@", "From: eve@")
          :old_code => replaced
        }

        deliver("Date: {time.format_http(now())}\n{email}")
        if origin is :proper {
          spent.clear()
          due = (copy untold.last_items(3), none)
        } else {
          untold.push("{samples.sample_plan().show_time(now())} {origin.reason}.")
          if spent.count(is_eds => is_eds == origin.is_eds) < 3 {
            due = (copy untold.last_items(4), origin.is_eds)
          }
        }

        if sequel is :run_with_relay_down and due is not none {
          set_peer("smtp", :down)
          expect run_command("run v --once").exit_code == 3
          set_peer("smtp", :ok)
        }

        if sequel is not :run { continue }
        run_once()
        if due.take() is some((refusals, is_eds)) {
          sent += 1
          expect refusals_in(last_letter("ed@x.test")).sorted() == refusals
          if is_eds is some(side) { spent.push(side) }
          untold.retain(each => refusals.last() is some(told) and each > told)
        }

        expect letters_to("ed@x.test", "").size == sent
      }
    }
  })
}

test "the letter to a corrected address gives each reply that was cancelled, once" with scenarios {
  with_vote(() => {
    run_once()
    for text in ["roof - no", "roof: yes", "budget: yes"] {
      reply("ed@x.test", text)
      run_once()
    }

    _ = succeed("record v ed roof:no")
    run_once()
    _ = succeed("address v ed ed@right.test --cancel")
    run_once()
    refusals = refusals_in(letters_to("ed@right.test", "receipt")[0])
    expect refusals.size == 2 and refusals.all(each => each.ends_with("secretary cancelled it."))

    reply("ed@right.test", "budget: no")
    run_once()
    expect refusals_in(last_letter("ed@right.test")).is_empty()
  })
}

test "cancelled replies use the strangers' letters, and not the owner's" with scenarios {
  with_vote(() => {
    run_once()
    reply("ed@x.test", "roof: yes")
    _ = succeed("address v ed ed@right.test --cancel")
    for (address, letters) in [("ed@x.test", 3), ("ed@right.test", 6)] {
      for _ in 0..4 {
        run_once()
        reply(address, "roof - no")
      }

      run_once()
      expect letters_to("ed@right.test", "NOT counted").size == letters
    }
  })
}
