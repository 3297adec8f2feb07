// Writes the cheapest plan as a routing chart, with its odds and costs.
import unicode
import ./chance { Chance }
import ./desk { Desk, Opinion }
import ./expected
import ./forecast { Forecast }
import ./fraction { Fraction }
import ./notation { states_chance, states_hours }
import ./outline
import ./plan { Plan, asks_each_once, with_opinion }
import ./wording { TableRow, hours, stakes }

pub fn report(desk: Desk) -> Text {
  // Every desk gets a chart. The recursion is one call deep for each reader, and `checked_gcd`
  // only panics if the library's gcd is wrong.
  claim terminates
  claim never panics except ["deep recursion", fraction.checked_gcd]

  // The figures are for this desk, and the routes are those of the plan that they describe.
  claim before Forecast.new(given) { given == desk }
  claim before routes(given, plan) {
    given == desk and last Forecast.new returned figures and plan == figures.plan
  }

  forecast = Forecast.new(desk)
  [
    stakes(desk),
    unicode.format_table(routes(desk, forecast.plan), []),
    unicode.format_table(odds(forecast), []),
    unicode.format_table(costs(forecast), [:left, :right]),
    without_reading(forecast) + never_asked(forecast),
  ].join("\n")
}

fn routes(desk: Desk, plan: Plan) -> List<TableRow> {
  proved require asks_each_once(plan, desk.no_opinions())
  claim result.size >= 2
  claim result[0] is [_, strong, weak] and strong == "Of strong books" and weak == "Of weak books"
  claim outline.shows(
    result[1..result.size - 1],
    desk,
    outline.lines(desk, plan, desk.no_opinions(), "", ""),
  )
  claim result[result.size - 1] is [_, strong, weak]
    and states_chance(strong, expected.certainty(desk, :strong))
    and states_chance(weak, expected.certainty(desk, :weak))

  var rows: List<TableRow> = [["Route", "Of strong books", "Of weak books"]]
  rows += steps(desk, plan, desk.no_opinions(), "", "")
  rows.push([
    "All endings",
    plan.chance_to_end(desk, :strong).describe(),
    plan.chance_to_end(desk, :weak).describe(),
  ])
  rows
}

// A row that begins with `lead`, and then the rows of its branches, which begin with `indent`.
fn steps(desk: Desk, plan: Plan, opinions: [Opinion], lead: Str, indent: Str) -> List<TableRow> {
  proved require opinions.size == desk.readers.size, asks_each_once(plan, opinions)
  claim outline.shows(result, desk, outline.lines(desk, plan, opinions, lead, indent))

  match plan {
    :decide(decision) => [
      [
        lead + if decision == :advance { "ADVANCE" } else { "REJECT" },
        desk.chance_of(:strong, opinions).describe(),
        desk.chance_of(:weak, opinions).describe(),
      ],
    ]
    :ask(reader, if_liked, if_disliked) => {
      name = desk.readers[reader].name
      var rows: List<TableRow> = [["{lead}{name} reads"]]

      liked = with_opinion(opinions, reader, :liked)
      liked_lead = "{indent}├─ {name} likes it: "
      rows += steps(desk, if_liked.value, liked, liked_lead, "{indent}│  ")

      disliked = with_opinion(opinions, reader, :disliked)
      disliked_lead = "{indent}└─ {name} doesn't: "
      rows + steps(desk, if_disliked.value, disliked, disliked_lead, "{indent}   ")
    }
  }
}

fn odds(forecast: Forecast) -> List<TableRow> {
  claim result is [lost, advanced]
    and gives_chance(lost, "Chance of losing a strong book", forecast.lost)
    and gives_chance(advanced, "Chance of advancing a weak one", forecast.advanced)

  [
    ["Chance of losing a strong book", forecast.lost.describe()],
    ["Chance of advancing a weak one", forecast.advanced.describe()],
  ]
}

fn costs(forecast: Forecast) -> List<TableRow> {
  claim result is [total, reading, losing, advancing]
    and gives_hours(total, "Expected hours per manuscript", forecast.total)
    and gives_hours(reading, "  reading", forecast.reading)
    and gives_hours(losing, "  losing strong books", forecast.losing)
    and gives_hours(advancing, "  advancing weak ones", forecast.advancing)

  [
    ["Expected hours per manuscript", hours(forecast.total)],
    ["  reading", hours(forecast.reading)],
    ["  losing strong books", hours(forecast.losing)],
    ["  advancing weak ones", hours(forecast.advancing)],
  ]
}

spec fn gives_chance(row: TableRow, label: [u8], chance: Chance) -> Bool {
  row.size == 2 and row[0] == label and states_chance(row[1], chance.fraction.value())
}

spec fn gives_hours(row: TableRow, label: [u8], amount: Fraction) -> Bool {
  row.size == 2 and row[0] == label and states_hours(row[1], amount.value())
}

fn without_reading(forecast: Forecast) -> Text {
  "With no reading, rejecting all costs {hours(forecast.rejecting_all)} h "
    + "and advancing all {hours(forecast.advancing_all)} h.\n"
}

fn never_asked(forecast: Forecast) -> Text {
  var idle = List<Text>()
  for at, reader in forecast.desk.readers {
    if not reader.is_away and not ever_asks(forecast.plan, at) { idle.push(reader.name) }
  }

  if idle.is_empty() { "" } else { "Never asked: {idle.join(", ")}\n" }
}

fn ever_asks(plan: Plan, wanted: Size) -> Bool {
  :ask(reader, if_liked, if_disliked) = plan else return false
  reader == wanted or ever_asks(if_liked.value, wanted) or ever_asks(if_disliked.value, wanted)
}
