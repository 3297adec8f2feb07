// Who is away.
import ./desk { Reader }
import ./spelling { identity }

pub data Unlisted { name: Text }

pub fn mark(readers: [Reader], names: [Text]) -> List<Reader> {
  claim succeeds == every name in names {
    any reader in readers { is_named(reader, name) }
  }

  claim if succeeds { are_marked(result, readers, names) }

  for name in names {
    if not readers.any(reader => is_named(reader, name)) { fail Unlisted { name } }
  }

  readers.map(reader => Reader { ..reader, is_away: names.any(name => is_named(reader, name)) })
}

// Just those who were named are away, and nothing else about anyone has changed.
pub spec fn are_marked(marked: [Reader], listed: [Reader], names: [Text]) -> Bool {
  marked.size == listed.size and every i in 0..listed.size {
    marked[i] == Reader { ..listed[i], is_away: marked[i].is_away }
      and marked[i].is_away == any name in names { is_named(listed[i], name) }
  }
}

fn is_named(reader: Reader, name: Str) -> Bool { identity(reader.name) == identity(name) }

// The output's last line, if anyone is away.
pub fn notice(readers: [Reader]) -> Text {
  names = readers.filter(reader => reader.is_away).map(reader => reader.name)
  if names.is_empty() { "" } else { "Away: {names.join(", ")}\n" }
}
