// Cancelling replies from a wrong address with `address --cancel`.
import server/scenarios { wait, write_file }
import /src/count
import ./helpers/commands {
  answers_at_closing, new_ballot, refusal, results_after, run_once, succeed, wait_past,
}
import ./helpers/emails { answer, asks_only_about_roof, deliver, letters_to, reply }
import ./helpers/votes {
  cy_was_refused, mistyped_status, with_extension, with_mistyped_address, with_vote,
}

test "the secretary is warned of a stranger's vote, and can cancel it" with scenarios {
  with_mistyped_address(() => {
    expect succeed("address v cy cy@example.com")
      == "{new_ballot}Replies from removed addresses: 1. Add --cancel if they weren't the owner's.\n"
    expect succeed("status v") == mistyped_status("3 of 5       3  has its quorum", "")
    expect succeed("address v cy cy@example.com --cancel") == "{new_ballot}Replies cancelled: 1.\n"
    expect succeed("status v")
      == mistyped_status("0 of 5       3  short by 3", "{cy_was_refused}a95462fde0d8f6f617ef.eml\n")
    expect succeed("address v cy cy@example.com --cancel") == "{new_ballot}Replies cancelled: 0.\n"

    run_once()
    letter = letters_to("cy@example.com", "reply NOT counted")[0]
    expect letter.body.contains("because the secretary cancelled it.")
    expect letter.body.contains("budget - you haven't voted\n  roof - you voted no\n")

    scenarios.move_clock(24h * 365 * 14)
    expect refusal("address v cy --cancel") == "the vote has closed"
    expect answers_at_closing() == ["roof: no", "not counted, because the secretary cancelled it"]
    expect succeed("results v").contains("""
      2 Elm (weight 3)
        budget: ABSENT
          Cy Park (cy): no vote
        roof: NO
      """)
  })
}

test "a reply from an address that's kept isn't cancelled, whatever its case" with scenarios {
  with_mistyped_address(() => {
    expect succeed("address v cy cy@example.com CY@typo.example.com --cancel")
      == "{new_ballot}Replies cancelled: 0.\n"
  })
}

test "a stranger's reply that's waiting in the inbox is cancelled too" with scenarios {
  with_mistyped_address(() => {
    write_file(
      "v/inbox/new/2",
      "From: cy@typo.example.com\nSubject: Re: Elm vote: ballot for Cy Park [vote-8b7a9c1ec1e24bdd9e02]\nMessage-ID: <2@example.com>\n\nproxy: ann\n",
    )
    expect succeed("address v cy cy@example.com --cancel") == "{new_ballot}Replies cancelled: 2.\n"
    expect succeed("status v").contains("budget       0 of 5")
  })
}

type Host = home | work
type Saying = ballot(count.Choice) | withdraw | proxy_to_di

// Ed's emails answer his latest ballot. Di votes yes on the roof, from an address that isn't his.
type Deed =
  | email(Host, Saying)
  | paper(Saying)
  | addresses(keeps_home: Bool, keeps_work: Bool, cancels: Bool)

type Deeds = List<Deed> where it.size <= 6

fn Saying.line(self) -> Text {
  match self {
    :ballot(choice) => "roof:{choice.name}"
    :withdraw => "roof:withdraw"
    :proxy_to_di => "proxy:di"
  }
}

test "the count is as if cancelled replies had never come, and no other is touched" (deeds: Deeds)
    with scenarios {
  with_vote(() => {
    _ = succeed("address v ed ed@home.test ed@work.test")
    run_once()
    reply("di@x.test", "roof: yes")
    var hosts: List<Host> = [:home, :work], standing = List<(Host?, Saying)>()
    for deed in deeds + [:addresses(false, true, true)] {
      wait(1s)
      match deed {
        :email(host, saying) => {
          subject = letters_to("", "ballot for Ed Wu").last()?.header("subject") else ""
          deliver("From: ED@{host.name}.test\nSubject: Re: {subject}\n\n{saying.line()}")
          if hosts.has(host) { standing.push((host, saying)) }
        }
        :paper(saying) => {
          _ = succeed("record v ed {saying.line()}")
          standing.push((none, saying))
        }
        :addresses(keeps_home, keeps_work, cancels) => {
          hosts = Host.all.filter(host => if host is :home { keeps_home } else { keeps_work })
          kept = standing.filter(((from, _)) => from.map(host => hosts.has(host)) else true)
          removed = standing.size - kept.size
          words = hosts.map(host => " ed@{host.name}.test").join("")
          if cancels {
            expect succeed("address v ed{words} --cancel").ends_with("cancelled: {removed}.\n")
            standing = kept
          } else {
            warning = succeed("address v ed{words}").lines().get(1) else ""
            expect warning.contains("addresses: {removed}. ") == (removed > 0)
            expect warning.is_empty() == (removed == 0)
          }

          run_once()
        }
      }
    }

    sayings = standing.map(((_, saying)) => saying)
    voice = match sayings.last_where(saying => saying is not :proxy_to_di) {
      some(:ballot(choice)) => choice.name.upper_ascii()
      else => if sayings.has(:proxy_to_di) { "YES" } else { "ABSENT" }
    }

    expect answers_at_closing().count(line => not line.starts_with("not counted"))
      == standing.size + 1
    expect succeed("results v").contains("  roof: {voice}\n    Ed Wu (ed)")
    expect succeed("results v").contains("  roof: YES\n    Di Ross (di)")
  })
}

test "cancelling in an extension leaves a closed motion's count and trace alone" with scenarios {
  with_extension(false, times => {
    answer("cy", "budget: yes\nroof: yes")
    wait_past(times.a)
    if each(true, false) { run_once() }
    expect succeed("address v cy cy@new.test --cancel") == "{new_ballot}Replies cancelled: 1.\n"
    run_once()
    expect asks_only_about_roof(letters_to("cy@new.test", "ballot")[0], times.b)
    letter = letters_to("cy@new.test", "NOT counted")[0].body
    expect letter.contains(" was counted only on budget,\nbecause the secretary cancelled it.")
    expect not letter.contains("Nothing")

    text = results_after(times.b)
    expect text.contains("budget PASSED 3 3 3 0 0 0 6\nroof NO QUORUM 0 6 0 0 0 0 9\n")
    expect text.contains("budget: YES\nCy Park (cy): yes, by own ballot\nroof: ABSENT\n")
    expect text.contains(
      "\nbudget: yes; roof: yes, counted only on budget, because the secretary cancelled it ["
    )
  })
}

test "a cancelled proxy still counts on a closed motion, and each reply's fate is told"
    with scenarios {
  with_extension(false, times => {
    answer("di", "budget: no")
    for text in ["proxy: di", "roof: yes"] { answer("cy", text) }
    wait_past(times.a)
    expect succeed("address v cy cy@new.test --cancel") == "{new_ballot}Replies cancelled: 2.\n"
    run_once()
    letter = letters_to("cy@new.test", "NOT counted")[0].body
    expect letter.contains("Nothing in your email") and letter.contains(" counted only on budget,")

    text = results_after(times.b)
    expect text.contains("(cy): no, by proxy cy > di\nroof: ABSENT\nCy Park (cy): no vote\n")
    expect text.contains(
      "\nproxy: di, counted only on budget, because the secretary cancelled it ["
    )
    expect text.contains("\nnot counted, because the secretary cancelled it [")
  })
}
