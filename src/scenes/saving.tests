// A journal that's torn, damaged or replaced.
import server/scenarios { CommandResult, read_file, run_command, start_command, wait, write_file }
import /src/journals
import ./helpers/commands { refusal, succeed, turnout }
import ./helpers/votes { with_dated_journal, with_vote }

test "a torn last record is dropped, and earlier damage is refused" with scenarios {
  with_vote(() => {
    _ = succeed("record v flo roof:yes")
    write_file("v/journal", "{read_file("v/journal") else ""}12345678 [\n\u{0}\u{0}")
    expect run_command("record v ed roof:no").exit_code == 0
    expect turnout() == ["0", "11"]

    good = read_file("v/journal") else ""
    write_file(
      "v/journal",
      each(good.replace(`"yes"`, `"no"`), good.replace("{good.lines()[1]}\n", "")),
    )
    expect refusal("status v").starts_with("the journal is damaged at byte")
  })
}

test "damage to several records isn't taken for one unfinished write" with scenarios {
  with_vote(() => {
    for owner in ["di", "ed"] { _ = succeed("record v {owner} roof:no") }
    good = read_file("v/journal") else ""
    first = good.lines()[1]
    write_file(
      "v/journal",
      each(good.replace(`"no"`, `"na"`), good.replace("{first}\n", "{first} ")),
    )
    expect refusal("status v").starts_with("the journal is damaged at byte")
  })
}

test "a run stops if its journal is replaced by an older copy" with scenarios {
  with_vote(() => {
    backup = read_file("v/journal") else ""
    process = start_command("run v")
    wait(10s)
    write_file("v/journal", backup)
    expect process.wait_for_exit(10s) == 1
    expect process.stderr().contains("the journal was damaged or replaced while it was in use")
  })
}

test "a closed vote gives no results if one of its ballots is damaged" with scenarios {
  var lines = copy journals.proxies_and_dispute
  lines[2] = lines[2].replace(`"no"`, `"on"`)
  with_dated_journal(lines, () => {
    expect run_command("results v")
      == CommandResult { exit_code: 1, stderr: "quorum: the journal is damaged at byte 1546\n" }
  })
}
