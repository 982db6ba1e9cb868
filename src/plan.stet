// What the secretary decides before the vote opens, which can't be changed afterward, and the
// extensions that they may add to it.
import json { Json }
import time
import ./count { Tally }
import ./roll { Invalid, Roll }
import ./threshold { Threshold }

// `quorum` is a share of all the weight, and `approval` a share of the weight cast yes or no.
pub data Motion { id: Text, text: Text, quorum: Threshold, approval: Threshold }

// `rounds` are the times at which reminders go out, in order.
pub data Reminders { total: Size, per_owner: Size, rounds: List<Moment> }

pub fn Reminders.add(edit self, more: Reminders) {
  @total += more.total
  @per_owner += more.per_owner
  @rounds.extend(more.rounds)
}

const no_reminders = Reminders { total: 0, per_owner: 0, rounds: [] }

// A closing time, with the offset that it was written in.
pub data Closing { at: Moment, utc_offset: time.Offset }

// More time, and more reminders, for the motions that are short at the closing time.
pub data Extension { closing: Closing, reminders: Reminders }
pub Extension is Json

pub data Plan {
  title: Text,
  sender: Text,
  opened: Moment,
  closes: Moment,
  utc_offset: time.Offset,
  motions: List<Motion>,
  reminders: Reminders,
  roll: Roll,
}

pub Plan is Json

pub table Outcome | text: Str {
  no_quorum       | "NO QUORUM"
  passed          | "PASSED"
  failed          | "FAILED"
}

pub fn Motion.outcome(self, tally: Tally) -> Outcome {
  claim (result is not :no_quorum)
    == @quorum.is_met(tally.taking_part(), tally.taking_part() + tally.absent)
  claim if result is not :no_quorum {
    (result is :passed) == (tally.yes > 0 and @approval.is_met(tally.yes, tally.yes + tally.no))
  }

  if tally.taking_part() < @quorum.needed(tally.taking_part() + tally.absent) { return :no_quorum }
  if tally.yes > 0 and tally.yes >= @approval.needed(tally.yes + tally.no) {
    :passed
  } else {
    :failed
  }
}

// Shows a time with the offset that the plan's closing time was written in.
pub fn Plan.show_time(self, moment: Moment) -> Text { show_at_offset(moment, @utc_offset) }

pub fn Plan.all_motions(self) -> List<Size> {
  List<Size>.filled_by(@motions.size, motion => motion)
}

pub fn Plan.show_ids(self, motions: [Size]) -> Text {
  motions.map(motion => @motions[motion].id).join(", ")
}

pub fn Closing.show(self) -> Text { show_at_offset(@at, @utc_offset) }

fn show_at_offset(moment: Moment, offset: time.Offset) -> Text {
  time.Timestamp.of(Moment.from_seconds(moment.seconds())).format_with_offset(offset)
}

data MotionEntry { id: Text, text: Text, quorum: Text, approval: Text? }

data PlanFile {
  title: Text,
  from: Text,
  closes: Text,
  motions: List<MotionEntry>,
  reminders: Reminders = no_reminders,
}

PlanFile is Json

pub fn Plan.parse(source: [u8], take homes: Roll, now: Moment) -> Plan {
  file = json.decode_strict<PlanFile>(source) catch e { fail Invalid { message: "{e}" } }
  Closing { at: closes, utc_offset } = parse_closing(file.closes)
  if closes <= now { fail Invalid { message: "the closing time has passed" } }
  if file.reminders.rounds.any(round => round <= now or round >= closes) {
    fail Invalid { message: "each round of reminders must be between now and closing" }
  }

  motions = file.motions.map(entry => parse_motion(entry, homes.total_weight()))
  if motions.is_empty() { fail Invalid { message: "there are no motions" } }
  if Set.of(motions.map(motion => motion.id)).size < motions.size {
    fail Invalid { message: "two motions have the same id" }
  }

  Plan {
    title: roll.parse_label(file.title, "the title"),
    sender: roll.parse_address(file.from),
    opened: now,
    closes,
    utc_offset,
    motions,
    reminders: Reminders { ..file.reminders, rounds: file.reminders.rounds.sorted() },
    roll: homes,
  }
}

data ExtensionFile { closes: Text, reminders: Reminders = no_reminders }

ExtensionFile is Json

// `current` and `limits` are those of the vote that's to be extended.
pub fn Extension.parse(source: [u8], current: Closing, limits: Reminders) -> Extension {
  claim if succeeds { result.closing.at > current.at }

  file = json.decode_strict<ExtensionFile>(source) catch e { fail Invalid { message: "{e}" } }
  closing = parse_closing(file.closes)
  if closing.at <= current.at {
    fail Invalid { message: "the new closing time must be after {current.show()}" }
  }

  more = file.reminders
  if more.rounds.any(round => round <= current.at or round >= closing.at) {
    fail Invalid { message: "each round of reminders must be between the two closing times" }
  }

  if max(limits.total + more.total, limits.per_owner + more.per_owner) > Size.largest() {
    fail Invalid { message: "that's more reminders than can be counted" }
  }

  Extension { closing, reminders: Reminders { ..more, rounds: more.rounds.sorted() } }
}

fn parse_closing(text: Str) -> Closing {
  (written, utc_offset) = time.Timestamp.parse_zoned(text) catch _ {
    fail Invalid { message: "closes must be a time such as 2027-03-01T17:00:00-05:00" }
  }

  Closing { at: written.moment(), utc_offset }
}

fn parse_motion(entry: MotionEntry, total_weight: Int) -> Motion {
  id = roll.parse_id(entry.id)
  if id == "proxy" {
    fail Invalid { message: "a motion can't have the id \"proxy\"" }
  }

  Motion {
    id,
    text: roll.parse_label(entry.text, "the text of {id}"),
    quorum: parse_threshold(entry.quorum, total_weight),
    approval: if entry.approval is some(text) {
      parse_threshold(text, total_weight)
    } else {
      threshold.majority
    },
  }
}

fn parse_threshold(text: Str, total_weight: Int) -> Threshold {
  parsed = Threshold.parse(text) else fail Invalid {
    message: "\"{text}\" isn't a threshold such as 50%, 2/3, more than 50% or a weight",
  }

  if parsed.needed(total_weight) > total_weight {
    fail Invalid { message: "\"{text}\" is more than the roll's total weight of {total_weight}" }
  }

  parsed
}
