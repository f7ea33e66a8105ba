// Reads a home's log.
import ./lines { Mistake }
import ./stamp { Stamp }
import ./value { Value }

pub table Kind | subject: Str {
  sensor       | "a sensor"
  switch       | "a wall switch"
  command      | "a device"
  state        | "a device"
}

const long_ago = Moment.from_seconds(-100_000_000_000)  // Before the year 0.

pub data Entry {
  line: Int,
  stamp: Stamp,
  kind: Kind,
  name: Text,
  value: Value,
  person: Text?,  // Who sent a command, if the log says.
}
  where stamp.at > long_ago  // So there's always an instant before it.

pub type EntryId = index of Log.entries

pub type Log {
  // In order of time. Entries of the same instant keep the file's order.
  pub readonly entries: List<Entry>,
  pub readonly kinds: Map<Text, Kind>,  // Each name, with the kind of its first line.
  pub readonly was_out_of_order: Bool,
}
  claim every i in 0..@entries.size {
    every j in 0..i { @entries[j].stamp.at <= @entries[i].stamp.at }
  }

// A line that can't be read is never skipped, since it might be the one that canceled a timer.
pub fn parse(text: Str) -> Log {
  var entries = List<Entry>(), kinds = Map<Text, Kind>(), uses_offsets: Bool? = none
  lines.each_line(text, (line, words) => {
    (entry, has_offset) = parse_entry(line, words)
    if uses_offsets == some(not has_offset) {
      fail Mistake { line, message: "either every time has a UTC offset, or none has" }
    }

    uses_offsets = has_offset

    // If a device could also be logged as a switch, its confirmations would pass for presses.
    earlier = kinds.get_or_insert(entry.name, entry.kind).subject
    if earlier != entry.kind.subject {
      fail Mistake {
        line,
        message: "{entry.name} is {entry.kind.subject} here, but was {earlier} before",
      }
    }

    entries.push(entry)
  })

  was_out_of_order = not entries.map(entry => entry.stamp.at).is_sorted()
  if was_out_of_order { entries.sort_by(entry => entry.stamp.at) }
  Log { entries, kinds, was_out_of_order }
}

fn parse_entry(line: Int, words: [Str]) -> (Entry, Bool) {
  [time_text, kind_text, name, value_text, ..] = words
    else fail Mistake { line, message: "expected TIME KIND NAME VALUE" }
  (when, has_offset) = stamp.parse(time_text)
    else fail Mistake { line, message: "{time_text} isn't a time such as 2027-01-08T07:30:00" }
  kind = Kind.from_name(kind_text)
    else fail Mistake { line, message: "{kind_text} isn't sensor, switch, command or state" }
  person: Text? = match words[4..] {
    [] => none
    ["by", _, ..] if kind is :command => words[5..].join(" ")
    else => fail Mistake { line, message: "only a command's `by PERSON` can follow the value" }
  }

  reading = Value.parse(value_text)
  if kind is :command and reading is :unavailable {
    fail Mistake { line, message: "a device can't be commanded to be {value_text}" }
  }

  (Entry { line, stamp: when, kind, name, value: reading, person }, has_offset)
}
