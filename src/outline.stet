// What a plan's routing chart has to show, for claims to use.
import ./desk { Desk, Kind, Opinion, ways }
import ./expected { as_chance }
import ./notation { states_chance }
import ./plan { Decision, Plan, ways_to }

// One step of the plan: its words, any decision that it makes, and the opinions that lead to it.
pub spec data Line { words: List<u8>, decision: Decision?, opinions: List<Opinion> }

// Each step comes once, with what follows a like above what follows a dislike.
pub spec fn lines(desk: Desk, plan: Plan, opinions: [Opinion], lead: [u8], indent: [u8]) -> [Line] {
  match plan {
    :decide(:advance) => [Line { words: lead + "ADVANCE", decision: :advance, opinions }]
    :decide(:reject) => [Line { words: lead + "REJECT", decision: :reject, opinions }]
    :ask(reader, if_liked, if_disliked) => {
      if reader >= opinions.size or reader >= desk.readers.size { return [] }
      name = desk.readers[reader].name.bytes
      liked = opinions.with_item_at(reader, :liked)
      liked_lead = indent + "├─ " + name + " likes it: "
      disliked = opinions.with_item_at(reader, :disliked)
      disliked_lead = indent + "└─ " + name + " doesn't: "
      [Line { words: lead + name + " reads", decision: none, opinions }]
        + lines(desk, if_liked.value, liked, liked_lead, indent + "│  ")
        + lines(desk, if_disliked.value, disliked, disliked_lead, indent + "   ")
    }
  }
}

// Whether there's a row for each line, and each ending has its exact chances beside it.
pub spec fn shows(rows: [List<Text>], desk: Desk, steps: [Line]) -> Bool {
  rows.size == steps.size and every i in 0..rows.size { shows_line(rows[i], desk, steps[i]) }
}

spec fn shows_line(row: [Text], desk: Desk, line: Line) -> Bool {
  if line.decision is none { return row.size == 1 and row[0] == line.words }
  row.size == 3
    and row[0] == line.words
    and states_chance(row[1], as_chance(desk, :strong, ways(desk.readers, :strong, line.opinions)))
    and states_chance(row[2], as_chance(desk, :weak, ways(desk.readers, :weak, line.opinions)))
}

// What you'd get by going down one column, and adding up the lines that make this decision.
pub spec fn column_total(desk: Desk, steps: [Line], decision: Decision, kind: Kind) -> Int {
  steps.sum(line => if line.decision == decision {
    ways(desk.readers, kind, line.opinions)
  } else {
    0
  })
}

// No ending is left off the chart or shown twice: its columns add up to the plan's odds.
pub proof fn columns_add_up(
  desk: Desk,
  plan: Plan,
  opinions: [Opinion],
  lead: [u8],
  indent: [u8],
  decision: Decision,
  kind: Kind,
) {
  require opinions.size == desk.readers.size
  claim column_total(desk, lines(desk, plan, opinions, lead, indent), decision, kind)
    == ways_to(decision, plan, desk.readers, kind, opinions)
}
