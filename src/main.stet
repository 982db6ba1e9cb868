// quorum COMMAND FOLDER ...
//
// The command line. A vote lives in FOLDER, and any of these commands may run beside the others.
import cli
import io
import system
import ./deadline
import ./inbox
import ./instructions
import ./journal { Journal }
import ./letters
import ./plan { Extension, Plan }
import ./report
import ./results
import ./roll { Invalid, Roll }
import ./runner
import ./sender { RelayDown }
import ./tokens
import ./vote { Answer, Event, Opening, Vote }

// Runs a homeowners' written vote.
data Options { command: Command }

type Command =
  | open(folder: cli.File, Open)                                 // start a vote in a new folder
  | run(folder: cli.File, Run)                                   // send and read mail until closing
  | record(folder: cli.File, owner: Text, lines: Lines, Record)  // enter a paper ballot or proxy
  // replace an owner's addresses
  | address(folder: cli.File, owner: Text, emails: List<Text>, Address)
  | extend(folder: cli.File, Extend)  // keep voting open on the motions that fall short
  | status(folder: cli.File)          // show who has taken part
  | results(folder: cli.File)         // show the results, with a trace for every home

data Open {
  plan: cli.File,  // the motions and the closing time, in JSON
  roll: cli.File,  // the homes and their owners, in CSV
}

data Run {
  once: Bool,  // do what's due now, and stop
}

data Record {
  signed: Moment?,  // when the owner signed it, if an email of theirs may be newer
}

data Address {
  cancel: Bool,  // cancel their replies from any other address
}

data Extend {
  plan: cli.File,  // the new closing time and any more reminders, in JSON
}

type Lines = List<Text> where it.size > 0

Options is cli.Cli { command as "COMMAND" }
Open is cli.Cli
Run is cli.Cli
Address is cli.Cli
Extend is cli.Cli
Record is cli.Cli { signed as "--signed TIME" }

fn open(folder: Path, files: Open) -> Text {
  homes = Roll.parse(io.read_text(files.roll.path())) catch Invalid(e) {
    fail Invalid { message: "{files.roll}: {e.message}" }
  }

  plan = Plan.parse(io.read(files.plan.path()), homes, Clock.now()) catch Invalid(e) {
    fail Invalid { message: "{files.plan}: {e.message}" }
  }

  journal.create(folder, Opening { plan, codes: homes.owners.map(_ => tokens.new()) })
  inbox.make_folders(folder)
  "Opened {plan.title}, for {homes.homes.size.with_noun("home", "homes")}.\n"
}

fn find_owner(state: Vote, words: Str) -> Size {
  match state.find_owners(words) {
    [] => fail Invalid { message: "no owner is called \"{words}\"" }
    [owner] => owner
    else => fail Invalid { message: "\"{words}\" could be more than one owner" }
  }
}

fn check_open(state: Vote, now: Moment) {
  if not state.is_open_at(now) { fail Invalid { message: "the vote has closed" } }
}

// Refuses a command before it takes in any mail, so that a refusal changes nothing. It goes through
// `deadline.change`, since only an extension's decision can say whether the vote is still open.
fn check_open_now(edit saved: Journal, folder: Path) {
  deadline.change(edit saved, folder, (state, now) => {
    check_open(state, now)
    []
  })
}

fn record(folder: Path, name: Str, lines: [Text], signed: Moment?) -> Text {
  var saved = Journal.open(folder)
  owner = find_owner(saved.vote, name)
  said = instructions.parse_paper(saved.vote, owner, lines) catch e {
    fail Invalid { message: "nothing was recorded, because {e.message}" }
  }

  deadline.change(edit saved, folder, (state, now) => {
    check_open(state, now)
    if state.is_all_closed(said) {
      fail Invalid { message: "the vote has closed on every motion that it names" }
    }

    dated = signed else now
    if dated > now { fail Invalid { message: "--signed is in the future" } }

    // The secretary only knows the opening to the second.
    opened = state.plan.opened
    if signed is not none and dated.seconds() < opened.seconds() {
      fail Invalid {
        message: "--signed is before the vote opened, at {state.plan.show_time(opened)}",
      }
    }

    [:answered(Answer { owner, source: :paper, arrived: now, dated, content: :accepted(said) })]
  })

  plan = saved.vote.plan
  index = saved.vote.answers.size - 1
  outranked = saved.vote.outranked(saved.vote.answers[index]).map(subject => subject.id(plan))
  "Recorded for {plan.roll.owners[owner].name}.\n"
    + letters.not_counted(plan, saved.vote.passed_over(index))
    + if outranked.is_empty() { "" } else { "A later answer stands on: {outranked.join(", ")}.\n" }
}

fn readdress(folder: Path, name: Str, emails: [Text], cancels: Bool) -> Text {
  var saved = Journal.open(folder)
  owner = find_owner(saved.vote, name)
  addresses = emails.map(email => roll.parse_address(email))
  check_open_now(edit saved, folder)

  // A reply that has already arrived goes by the code and the addresses that held when it did.
  inbox.make_folders(folder)
  inbox.take_in(edit saved, folder)

  var outside = 0
  deadline.change(edit saved, folder, (state, now) => {
    check_open(state, now)
    outside = state.answers.count(answer => answer.is_from_outside(owner, addresses))
    var events: List<Event> = [:readdressed(owner, addresses, tokens.new())]
    if cancels and outside > 0 { events.push(:cancelled(owner, now)) }
    events
  })

  future = if addresses.is_empty() { "vote on paper" } else { "get a new ballot" }
  var text = "{saved.vote.plan.roll.owners[owner].name} will {future}. Earlier letters can no longer be answered.\n"
  if cancels {
    text.add("Replies cancelled: {outside}.\n")
  } else if outside > 0 {
    text.add(
      "Replies from removed addresses: {outside}. Add --cancel if they weren't the owner's.\n"
    )
  }

  text
}

fn extend(folder: Path, file: cli.File) -> Text {
  var saved = Journal.open(folder)
  source = io.read(file.path())
  deadline.change(edit saved, folder, (state, now) => {
    check_open(state, now)
    extension = Extension.parse(source, state.closing, state.reminders) catch e {
      fail Invalid { message: "{file}: {e.message}" }
    }

    [:extension_asked(extension)]
  })

  report.next_extension(saved.vote)
}

fn show_results(folder: Path) -> Text {
  claim never uses network
  claim sender.send_one never called
  claim never uses files except [deadline.look]
  claim before deadline.look(_, fixes_counts) { fixes_counts }

  state = deadline.look(folder, fixes_counts: true)
  if not state.is_closed and state.closed_motions.is_empty() {
    closes = state.closing.show()
    fail Invalid { message: "there are no results until `run` closes the vote, after {closes}" }
  }

  results.with_traces(state)
}

// Returns what to print.
fn perform(command: Command) -> Text {
  match command {
    :open(folder, files) => open(folder.path(), files)
    :record(folder, owner, lines, paper) => record(folder.path(), owner, lines, paper.signed)
    :run(folder, how) => runner.run(folder.path(), how.once)
    :address(folder, owner, emails, how) => readdress(folder.path(), owner, emails, how.cancel)
    :extend(folder, how) => extend(folder.path(), how.plan)
    :results(folder) => show_results(folder.path())
    :status(folder) => report.status(deadline.look(folder.path()))
  }
}

fn main() -> u8 {
  // The journal has the owners' codes and ballots, and the folder may be one that others can read.
  system.private_file_modes()
  options = cli.read<Options>("quorum") catch e { return cli.report(e) }
  io.write_stdout(perform(options.command)) catch e {
    return match e {
      Invalid(problem) => io.report(1, "quorum: {system.unquoted_line(problem.message)}")
      RelayDown(down) => io.report(3, "quorum: {system.unquoted_line(down.reason)}")
      else => io.report(2, "quorum: {e}")
    }
  }

  0
}
