// Writes the cheapest plan as a routing chart, with its odds and costs.
import unicode
import ./desk { Desk, Opinion }
import ./fraction { Fraction }
import ./plan { Plan, asks_each_once, with_opinion }
import ./planner { cheapest }
import ./prices { Prices }

type Row = List<Text>

pub fn report(desk: Desk) -> Text {
  prices = Prices.new(desk)
  best = cheapest(prices)
  plan = best.plan.value
  lost = plan.chance_to(:reject, desk, :strong)
  advanced = plan.chance_to(:advance, desk, :weak)
  odds: List<Row> = [
    ["Chance of losing a strong book", lost.describe()],
    ["Chance of advancing a weak one", advanced.describe()],
  ]

  total = prices.hours_each(best.cost)
  losing = desk.strong_share.fraction.times(lost.fraction).times(desk.lose_hours)
  advancing =
    desk.strong_share.opposite().fraction.times(advanced.fraction).times(desk.advance_hours)
  costs: List<Row> = [
    ["Expected hours per manuscript", hours(total)],
    ["  reading", hours(total.minus(losing).minus(advancing))],
    ["  losing strong books", hours(losing)],
    ["  advancing weak ones", hours(advancing)],
  ]

  [
    stakes(desk),
    unicode.format_table(routes(desk, plan), []),
    unicode.format_table(odds, []),
    unicode.format_table(costs, [:left, :right]) + alternatives(prices, plan),
  ].join("\n")
}

fn stakes(desk: Desk) -> Text {
  "{desk.strong_share} of submissions are strong. "
    + "Losing one costs {desk.lose_hours} h, and advancing a weak one {desk.advance_hours} h.\n"
}

fn routes(desk: Desk, plan: Plan) -> List<Row> {
  proved require asks_each_once(plan, desk.no_opinions())

  var rows: List<Row> = [["Route", "Of strong books", "Of weak books"]]
  add_routes(edit rows, desk, plan, desk.no_opinions(), "", "")
  rows.push([
    "All endings",
    plan.chance_to_end(desk, :strong).describe(),
    plan.chance_to_end(desk, :weak).describe(),
  ])
  rows
}

// Adds a row that begins with `lead`, and then the rows of its branches, which begin with `indent`.
fn add_routes(
  edit rows: List<Row>,
  desk: Desk,
  plan: Plan,
  opinions: [Opinion],
  lead: Str,
  indent: Str,
) {
  match plan {
    :decide(decision) => rows.push([
      "{lead}{decision.name.upper_ascii()}",
      desk.chance_of(:strong, opinions).describe(),
      desk.chance_of(:weak, opinions).describe(),
    ])
    :ask(reader, if_liked, if_disliked) => {
      name = desk.readers[reader].name
      rows.push(["{lead}{name} reads"])

      liked = with_opinion(opinions, reader, :liked)
      liked_lead = "{indent}├─ {name} likes it: "
      add_routes(edit rows, desk, if_liked.value, liked, liked_lead, "{indent}│  ")

      disliked = with_opinion(opinions, reader, :disliked)
      disliked_lead = "{indent}└─ {name} doesn't: "
      add_routes(edit rows, desk, if_disliked.value, disliked, disliked_lead, "{indent}   ")
    }
  }
}

// What the plan passes over: deciding unread, and any readers that it has no use for.
fn alternatives(prices: Prices, plan: Plan) -> Text {
  unread = prices.quote(prices.desk.no_opinions())
  var text = "\nWith no reading, rejecting all costs {hours(prices.hours_each(unread.reject))} h "
    + "and advancing all {hours(prices.hours_each(unread.advance))} h.\n"

  var idle = List<Text>()
  for at, reader in prices.desk.readers {
    if not ever_asks(plan, at) { idle.push(reader.name) }
  }

  if not idle.is_empty() { text.add("Never asked: {idle.join(", ")}\n") }
  text
}

fn ever_asks(plan: Plan, wanted: Size) -> Bool {
  :ask(reader, if_liked, if_disliked) = plan else return false
  reader == wanted or ever_asks(if_liked.value, wanted) or ever_asks(if_disliked.value, wanted)
}

// Two places are enough for an average, and a ~ marks one that's been rounded.
fn hours(amount: Fraction) -> Text {
  if amount.fits_in(2) { amount.rounded(2) } else { "~{amount.rounded(2)}" }
}
