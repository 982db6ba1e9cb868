import ./samples { sample_vote }

// Each line sets one email aside.
fn sample_lines() -> List<Text> {
  var lines = List<Text>()
  for file in ["a", "b", "c", "d"] {
    events: List<Event> = [:set_aside(file, "it has no code")]
    lines.push(line_of(lines.join("").size, json.encode(events)))
  }

  lines
}

// Returns how many records were read.
fn replay(bytes: [u8]) -> Size {
  var journal = Journal {
    path: "journal",
    vote: sample_vote(),
    end: 0,
    checksum: 0,
    bookmark: none,
  }

  journal.replay(bytes)
  journal.vote.set_aside.size
}

data Blot { at: u16, size: u8, byte: u8 }

test "no record but the last is ever dropped, if the last one's position can be read" (
  blots: List<Blot>,
  lost: u8,
) {
  lines = sample_lines()
  earlier = lines[..3].join("")
  good = lines.join("")
  position = good.bytes.find_bytes(" {earlier.size} [") else panic("each line has its position")
  after_position = position + " {earlier.size} [".size

  var bytes = copy good.bytes[..max(good.size - Int(lost), after_position)]
  for blot in blots {
    start = Int(blot.at) % bytes.size
    for at in start..min(start + Int(blot.size), bytes.size) {
      if not position <= at < after_position { bytes[at] = blot.byte }
    }
  }

  if bytes.starts_with(earlier) {
    expect replay(bytes) == if bytes == good.bytes { 4 } else { 3 }
  } else {
    expect replay(bytes) fails Invalid { .. }
  }
}
