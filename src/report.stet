// Writes a quote for a person to read.
import unicode
import ./area_quotes { AreaQuote }
import ./kiln { Load, Replica }
import ./minimums { TopUp }
import ./money { Price }
import ./panel { Panel, Position }
import ./quote { Quote }

// A description, how its amount was worked out, and the amount.
type Row = List<Text>

pub fn text(panel: Panel, quote: Quote) -> Text {
  "Work areas\n{plan(panel, quote.areas)}\n{charges(quote)}{loading_list(quote.kiln_loads)}"
}

// Draws the panel with each damaged tile's area number.
fn plan(panel: Panel, areas: [AreaQuote]) -> Text {
  var numbers = Map<Position, Int>()
  for index, area in areas {
    for tile in area.tiles { numbers[tile] = index + 1 }
  }

  width = "{areas.size}".size
  var drawing = ""
  for row, conditions in panel.rows {
    for column in 0..conditions.size {
      tile = Position { row: row + 1, column: column + 1 }
      label = if numbers.get(tile) is some(number) { "{number}" } else { "." }
      drawing.add("  {label.pad_start(width)}")
    }

    drawing.add("\n")
  }

  drawing
}

fn charges(quote: Quote) -> Text {
  var rows = List<Row>()
  for index, area in quote.areas { rows.append(area_rows(index + 1, area)) }
  rows.append(
    section("Color trials", quote.color_trials.map(trial => item(trial.pattern, trial.price)))
  )
  rows.append(section("Site minimums", minimum_rows(quote)))
  rows.push(["Total in euros", "", "{quote.total}"])
  unicode.format_table(rows, [:left, :right, :right])
}

fn area_rows(number: Int, area: AreaQuote) -> List<Row> {
  method = match area.method {
    :lifted => "lifted"
    :in_place => "in place"
  }

  var items: List<Row> = [item("setup", area.setup)]
  for line in area.treatments {
    items.push(item(line.treatment, line.amount, "{line.tiles.size} x {line.per_tile}"))
  }

  items.extend(replica_rows(area.replicas))
  items.push(item("Area total", area.total))
  section("Area {number}: {area.tiles.size.with_noun("tile", "tiles")} {method}", items)
}

fn replica_rows(replicas: [Replica]) -> List<Row> {
  loaded = replicas.sorted_by(replica => (replica.load, replica.pattern))
  var rows = List<Row>()
  for pattern, group in loaded.group_by(replica => replica.pattern) {
    amount = subtotal(group.map(replica => replica.price))
    rows.push(item("replica of {pattern}", amount, "{group.size} x {group[0].price}"))
  }

  for load, group in loaded.group_by(replica => replica.load) {
    amount = subtotal(group.map(replica => replica.firing))
    rows.push(item("share of kiln load {load}", amount, group.size.with_noun("tile", "tiles")))
  }

  rows
}

fn subtotal(prices: [Price]) -> Price {
  money.total(prices) catch _ { panic("part of an area is no more than its total") }
}

fn minimum_rows(quote: Quote) -> List<Row> {
  var rows = quote.treatment_minimums.map(minimum => top_up_row(minimum.treatment, minimum.top_up))
  if quote.job_minimum is some(top_up) { rows.push(top_up_row("the whole job", top_up)) }
  rows
}

fn top_up_row(description: Str, top_up: TopUp) -> Row {
  item(description, top_up.amount, "{top_up.minimum} - {top_up.charged}")
}

// Says what goes into each firing.
fn loading_list(loads: [Load]) -> Text {
  if loads.is_empty() { return "" }

  var rows: List<Row> = [[]]
  for index, load in loads {
    rows.push(["Kiln load {index + 1}: {load.price}, included above"])
    for pattern, group in load.replicas.group_by(replica => replica.pattern) {
      rows.push(["  {pattern}: {group.map(replica => "{replica.tile}").join(" ")}"])
    }
  }

  unicode.format_table(rows, [])
}

fn section(heading: Text, items: List<Row>) -> List<Row> {
  if items.is_empty() { return [] }

  var rows: List<Row> = [[heading]]
  rows.extend(items)
  rows.push([])
  rows
}

fn item(description: Str, amount: Price, working: Str = "") -> Row {
  ["  {description}", working, "{amount}"]
}
