// Paper ballots and proxies, which the secretary enters with `record`.
import server/scenarios { check_all_or_nothing, check_concurrent, read_file, run_command, wait }
import /src/journals
import ./helpers/commands { now, refusal, run_once, succeed, turnout }
import ./helpers/emails { answer, reply }
import ./helpers/votes { with_dated_journal, with_extension, with_vote }

test "paper ballots and proxies show in the status" with scenarios {
  with_vote(() => {
    expect succeed("record v flo budget:no proxy:ed") == "Recorded for Flo Gray.\n"
    _ = succeed("record v ed roof:yes")
    expect succeed("status v").contains("""
      Motion  Taking part  Needed
      budget      6 of 20       5  has its quorum
      roof       11 of 20      12  short by 1
      """)
  })
}

test "a paper entry is recorded only if every line is an answer" with scenarios {
  with_vote(() => {
    expect succeed(`record v cy "roof yes"`) == "Recorded for Cy Park.\n"
    expect refusal(`record v cy "budget: yes" "roof - no"`)
      == `nothing was recorded, because "roof - no" isn't a ballot or a proxy`
    expect turnout() == ["0", "3"]
  })
}

test "a paper isn't recorded if its proxy could be more than one owner" with scenarios {
  with_dated_journal(journals.shared_name, () => {
    before = read_file("v/journal")
    expect refusal(`record v "ann lee" "roof: yes" "proxy: Pat Day"`)
      == `nothing was recorded, because "proxy: Pat Day" could be more than one owner`
    expect read_file("v/journal") == before
  })
}

test "a paper that was signed earlier doesn't replace a later one" with scenarios {
  with_vote(() => {
    signed = now()
    wait(1h)
    _ = succeed("record v flo budget:no")
    _ = succeed("record v flo budget:withdraw --signed {signed}")
    expect turnout() == ["6", "0"]
  })
}

test "a paper from before the opening is refused, and one that's outranked says so" with scenarios {
  with_dated_journal(journals.one_email, () => {
    before = read_file("v/journal")
    expect refusal(`record v ann "budget: no" --signed 2027-01-04T08:59:59-05:00`)
      == "--signed is before the vote opened, at 2027-01-04T09:00:00-05:00"
    expect read_file("v/journal") == before

    lines = `"proxy: none" "roof: no" "budget: no"`
    expect succeed("record v ann {lines} --signed 2027-01-04T09:00:00-05:00")
      == "Recorded for Ann Lee.\nA later answer stands on: budget, proxy.\n"
    expect succeed(`record v ann "budget: no" --signed 2027-01-06T10:00:00-05:00`)
      == "Recorded for Ann Lee.\n"
  })
}

table Signing | ago: Duration {
  just_now    | 0s
  last_step   | 10s
  steps_ago   | 25s
  last_year   | 8760h
}

// The subjects that one of Ann's answers has lines on.
type Subjects = List<Bool> where it.size == 3 and it.has(true)

type Entry = email(Subjects) | paper(Subjects, Signing) | cancel | budget_closes
type Entries = List<Entry> where it.size <= 6

fn lines_on(subjects: Subjects) -> List<Text> {
  var lines = List<Text>()
  for at, line in ["budget:no", "roof:withdraw", "proxy:none"] {
    if subjects[at] { lines.push(line) }
  }

  lines
}

test "each line of a paper stands, or the secretary is told why not" (entries: Entries)
    with scenarios {
  with_extension(false, times => {
    answer("cy", "budget: yes")

    // `log` has the id, the date and the medium of each line that has been taken in.
    var log = List<(Text, Moment, Bool)>(), address = "ann@x.test", is_budget_closed = false
    var at = now() + 1m
    for entry in entries {
      at += 10s
      wait(at - now())
      match entry {
        :email(subjects) => {
          reply(address, lines_on(subjects).join("\n"))
          for line in lines_on(subjects) { log.push((line.cut(':').0, now(), true)) }
          run_once()
        }
        :paper(subjects, signing) => {
          (lines, signed, before) = (lines_on(subjects), at - signing.ago, read_file("v/journal"))
          ran = run_command("record v ann {lines.reversed().join(" ")} --signed {signed}")
          ids = lines.map(line => copy line.cut(':').0)
          open = ids.filter(id => id != "budget" or not is_budget_closed)
          if signing is :last_year or open.is_empty() {
            expect ran.exit_code == 1 and read_file("v/journal") == before
            continue
          }

          lost = open.filter(id => log.any(((other, dated, _)) => other == id and dated > signed))
          var said = "Recorded for Ann Lee.\n"
          if open != ids { said.add("Not counted, as voting has closed on: budget.\n") }
          if not lost.is_empty() { said.add("A later answer stands on: {lost.join(", ")}.\n") }
          expect ran.exit_code == 0 and ran.stdout == said
          for id in ids { log.push((id, signed, false)) }
        }
        :cancel => {
          address = "ann@h{at.seconds()}.test"
          _ = succeed("address v ann {address} --cancel")
          run_once()
          log.retain(((_, _, is_email)) => not is_email)
        }
        :budget_closes => {
          at = max(at, times.a)
          is_budget_closed = true
        }
      }
    }
  })
}

test "a paper ballot is saved whole or not at all" with scenarios {
  with_vote(() => check_all_or_nothing("record v flo budget:no roof:yes", reads: ["status v"]))
}

test "two people can enter ballots at once" with scenarios {
  with_vote(() => {
    check_concurrent("record v flo roof:yes", "record v ed roof:no", reads: ["status v"])
  })
}
