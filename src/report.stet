// Writes a quote for a person to read.
part staged_report

import unicode
import ./area_quotes { AreaQuote }
import ./color_trials { ColorTrial }
import ./kiln { Load, Replica, made_and_fired }
import ./minimums { TopUp, TreatmentMinimum, raised_by }
import ./money { Price }
import ./panel { Panel, Position }
import ./quote { Quote }
import ./rates { Rates }
import ./schedule { Choice }
import ./stage_quotes { MadeEarlier, Stage }
import ./staged_quote { StagedQuote }
import ./vat { Percent, Vat }

// A line in the table of charges. A charge's `working` says how its amount was worked out.
type Row =
  | blank
  | heading(Text)
  | charge(description: Text, working: Text, amount: Price)
  | made_earlier(description: Text, count: Int, stage: Int)
  | area_total(Price)
  | before_vat(Price)
  | vat(percent: Percent, amount: Price)
  | stage_total(stage: Int, amount: Price)
  | total(Price)
  | in_one_stage(Price)

// What a client gets by adding up the charges in these rows, in cents.
spec fn charged(rows: [Row]) -> Int {
  rows.sum(row => if row is :charge(_, _, amount) { amount.units } else { 0 })
}

spec fn totaled(rows: [Row]) -> Int {
  rows.sum(row => if row is :area_total(amount) { amount.units } else { 0 })
}

// Whether each area's total is the sum of the charges since the total before it.
spec fn area_totals_add_up(rows: [Row]) -> Bool {
  every at, row in rows {
    if row is :area_total(amount) { amount.units == charged(rows[..at]) - totaled(rows[..at]) }
  }
}

spec fn total_in(row: Row) -> Price? {
  if row is :total(amount) | :stage_total(_, amount) { amount } else { none }
}

// Whether the row at this place is a total, and the two above it add up to it, at this rate of VAT.
spec fn is_total_with_vat(rows: [Row], at: Int, percent: Percent) -> Bool {
  2 <= at < rows.size
    and rows[at - 2] is :before_vat(before)
    and rows[at - 1] is :vat(shown, amount)
    and total_in(rows[at]) is some(total)
    and shown == percent
    and before.units + amount.units == total.units
}

// Unless its rate is 0, VAT is shown above every total. It's shown nowhere else.
spec fn shows_vat(rows: [Row], percent: Percent) -> Bool {
  every at, row in rows {
    match row {
      :before_vat(_) => percent > 0 and is_total_with_vat(rows, at + 2, percent)
      :vat(_, _) => percent > 0 and is_total_with_vat(rows, at + 1, percent)
      :total(_) | :stage_total(_, _) => percent == 0 or is_total_with_vat(rows, at, percent)
      else => true
    }
  }
}

// Whether the rows end with these last ones, and have this VAT just above them unless its rate
// is 0.
spec fn ends_with_vat_and(rows: [Row], tax: Vat, last: [Row]) -> Bool {
  start = rows.size - last.size
  start >= 0
    and rows[start..] == last
    and (tax.percent == 0 or rows.get(start - 1) == :vat(tax.percent, tax.amount))
}

spec fn have_no_vat_or_total(rows: [Row]) -> Bool {
  every row in rows {
    row is not :before_vat(_) | :vat(_, _) | :stage_total(_, _) | :total(_)
  }
}

spec fn are_charges(rows: [Row]) -> Bool {
  every row in rows { row is :charge(_, _, _) }
}

spec fn are_items(rows: [Row]) -> Bool {
  every row in rows { row is :charge(_, _, _) | :made_earlier(_, _, _) }
}

// The charges that are listed add up to the total, with its VAT, and each area's to its own total.
pub proof fn listed_charges_add_up(panel: Panel, rates: Rates) {
  claim if quote.price(panel, rates) returns priced and rows_for(priced) returns rows {
    rows.last() is some(:total(total))
      and total == priced.total
      and charged(rows) + priced.vat.amount.units == total.units
  }

  claim if quote.price(panel, rates) returns priced and rows_for(priced) returns rows {
    shows_vat(rows, rates.vat_percent)
      and ends_with_vat_and(rows, priced.vat, [:total(priced.total)])
  }

  claim if quote.price(panel, rates) returns priced and rows_for(priced) returns rows {
    area_totals_add_up(rows) and totaled(rows) == priced.areas.sum(area => area.total.units)
  }

  claim if quote.price(panel, rates) returns priced {
    every index, area in priced.areas {
      if area_rows(index + 1, area) returns rows {
        rows.has(:area_total(area.total)) and charged(rows) == area.total.units
      }
    }
  }
}

pub fn text(panel: Panel, quote: Quote) -> Text {
  loads = loading_list(load_rows(quote.kiln_loads, "above"))
  "Work areas\n{plan(panel, quote.areas)}\n{table_of(rows_for(quote))}{loads}"
}

// Draws the panel with each damaged tile's area number.
fn plan(panel: Panel, areas: [AreaQuote]) -> Text {
  numbers = area_quotes.numbers_by_tile(areas)
  width = "{areas.size}".size
  var drawing = ""
  for row, conditions in panel.rows {
    for column in 0..conditions.size {
      tile = Position { row: row + 1, column: column + 1 }
      label = if numbers.get(tile) is some(number) { "{number}" } else { "." }
      drawing.add("  {label.pad_start(width)}")
    }

    drawing.add("\n")
  }

  drawing
}

fn table_of(take rows: List<Row>) -> Text {
  var table_rows = List<List<Text>>()
  for row in take rows { table_rows.push(row.cells()) }
  unicode.format_table(table_rows, [:left, :right, :right])
}

fn Row.cells(self) -> List<Text> {
  match self {
    :blank => []
    :heading(heading) => [heading]
    :charge(description, working, amount) => ["  {description}", working, "{amount}"]
    :made_earlier(description, count, stage) => ["  {description}: {count} made in stage {stage}"]
    :area_total(amount) => ["  Area total", "", "{amount}"]
    :before_vat(amount) => ["Before VAT", "", "{amount}"]
    :vat(percent, amount) => ["VAT at {percent}%", "", "{amount}"]
    :stage_total(stage, amount) => ["Stage {stage} total", "", "{amount}"]
    :total(amount) => ["Total in euros", "", "{amount}"]
    :in_one_stage(amount) => ["The same areas in one stage", "", "{amount}"]
  }
}

fn rows_for(quote: Quote) -> List<Row> {
  claim ends_with_vat_and(result, quote.vat, [:total(quote.total)])
  claim if quote.vat.makes(quote.total) { shows_vat(result, quote.vat.percent) }
  claim charged(result)
    == quote.areas.sum(area => area.sum_of_parts())
      + quote.color_trials.sum(trial => trial.price.units)
      + raised_by(quote.treatment_minimums, quote.job_minimum)
  claim totaled(result) == quote.areas.sum(area => area.total.units)

  spec is_exact = every area in quote.areas { area.sum_of_parts() == area.total.units }
  claim if is_exact { area_totals_add_up(result) }

  var rows = List<Row>()
  for index, area in quote.areas {
    invariant charged(rows) == quote.areas[..index].sum(done => done.sum_of_parts())
    invariant if is_exact { area_totals_add_up(rows) and charged(rows) == totaled(rows) }

    rows.append(area_rows(index + 1, area))
  }

  add_closing_rows(
    edit rows,
    quote.color_trials,
    quote.treatment_minimums,
    quote.job_minimum,
    quote.vat,
    :total(quote.total),
  )
  rows
}

// Ends a visit, whether it's the whole job or a stage, with what follows its areas.
fn add_closing_rows(
  edit rows: List<Row>,
  trials: [ColorTrial],
  treatment_minimums: [TreatmentMinimum],
  job_minimum: TopUp?,
  tax: Vat,
  take total: Row,
) {
  proved require have_no_vat_or_total(rows), total_in(total) is not none
  claim ends_with_vat_and(rows, tax, [old total])
  claim if total_in(old total) is some(amount) and tax.makes(amount) {
    shows_vat(rows, tax.percent)
  }

  claim charged(rows)
    == charged(old rows)
      + trials.sum(trial => trial.price.units)
      + raised_by(treatment_minimums, job_minimum)
  claim totaled(rows) == totaled(old rows)
  claim if area_totals_add_up(old rows) { area_totals_add_up(rows) }

  rows.append(section("Color trials", trial_rows(trials)))
  rows.append(section("Site minimums", minimum_rows(treatment_minimums, job_minimum)))
  prove have_no_vat_or_total(rows)
  rows.append(vat_rows(tax))
  rows.push(total)
}

fn area_rows(number: Int, area: AreaQuote, made_earlier: [MadeEarlier] = []) -> List<Row> {
  claim charged(result) == area.sum_of_parts()
  claim result.has(:area_total(area.total))
  claim have_no_vat_or_total(result)
  claim totaled(result) == area.total.units
  claim if area.sum_of_parts() == area.total.units { area_totals_add_up(result) }

  method = match area.method {
    :lifted => "lifted"
    :in_place => "in place"
  }

  var items: List<Row> = [:charge("setup", "", area.setup)]
  for line in area.treatments {
    items.push(:charge(line.treatment, "{line.tiles.size} x {line.per_tile}", line.amount))
  }

  items.append(replica_rows(area.replicas, made_earlier))
  items.push(:area_total(area.total))
  section("Area {number}: {area.tiles.size.with_noun("tile", "tiles")} {method}", items)
}

// Lists the patterns by name, whichever stage made them, and then the shares of loads by number.
fn replica_rows(replicas: [Replica], made_earlier: [MadeEarlier] = []) -> List<Row> {
  claim are_items(result)
  claim charged(result) == made_and_fired(replicas)

  var patterns = pattern_rows(replicas)
  for it in made_earlier {
    patterns.push(PatternRow {
      pattern: it.pattern,
      row: :made_earlier("replica of {it.pattern}", it.count, it.stage),
    })
  }

  patterns.sort_by(it => it.pattern[..])
  var rows = patterns.map(it => it.row)
  rows.append(firing_rows(replicas.sorted_by(replica => replica.load)))
  rows
}

data PatternRow { pattern: Text, row: Row }

fn pattern_rows(replicas: [Replica]) -> List<PatternRow> {
  claim are_charges(result.map(it => it.row))
  claim charged(result.map(it => it.row)) == replicas.sum(replica => replica.price.units)

  groups = replicas.group_by(replica => replica.pattern)
  proof sum_by_groups(replicas, replica => replica.pattern, groups, replica => replica.price.units)
  var rows = List<PatternRow>()
  for pattern, group in groups {
    invariant charged(rows.map(it => it.row))
        + _rest.entry_list().sum(it => it.value.sum(replica => replica.price.units))
      == replicas.sum(replica => replica.price.units)

    amount = subtotal(group.map(replica => replica.price))
    row = Row.charge("replica of {pattern}", "{group.size} x {group[0].price}", amount)
    rows.push(PatternRow { pattern, row })
  }

  rows
}

fn firing_rows(replicas: [Replica]) -> List<Row> {
  claim are_charges(result)
  claim charged(result) == replicas.sum(replica => replica.firing.units)

  groups = replicas.group_by(replica => replica.load)
  proof sum_by_groups(replicas, replica => replica.load, groups, replica => replica.firing.units)
  var rows = List<Row>()
  for load, group in groups {
    invariant charged(rows)
        + _rest.entry_list().sum(it => it.value.sum(replica => replica.firing.units))
      == replicas.sum(replica => replica.firing.units)

    amount = subtotal(group.map(replica => replica.firing))
    rows.push(:charge("share of kiln load {load}", group.size.with_noun("tile", "tiles"), amount))
  }

  rows
}

fn subtotal(prices: [Price]) -> Price {
  claim result.units == prices.sum(price => price.units)

  money.total(prices) catch _ { panic("part of an area is no more than its total") }
}

fn trial_rows(trials: [ColorTrial]) -> List<Row> {
  trials.map(trial => Row.charge(trial.pattern, "", trial.price))
}

fn minimum_rows(treatment_minimums: [TreatmentMinimum], job_minimum: TopUp?) -> List<Row> {
  claim are_charges(result)
  claim charged(result) == raised_by(treatment_minimums, job_minimum)

  var rows = treatment_minimums.map(minimum => top_up_row(minimum.treatment, minimum.top_up))
  if job_minimum is some(top_up) { rows.push(top_up_row("the whole job", top_up)) }
  rows
}

fn top_up_row(description: Str, top_up: TopUp) -> Row {
  :charge(description, "{top_up.minimum} - {top_up.charged}", top_up.amount)
}

// These go just above the total that includes this VAT.
fn vat_rows(tax: Vat) -> List<Row> {
  if tax.percent == 0 { [] } else { [:before_vat(tax.charged_on), :vat(tax.percent, tax.amount)] }
}

fn loading_list(rows: [List<Text>]) -> Text {
  if rows.is_empty() { "" } else { "\n{unicode.format_table(rows, [])}" }
}

// Says what goes into each firing, and where in the quote it's paid for.
fn load_rows(loads: [Load], where_paid: Str) -> List<List<Text>> {
  var rows = List<List<Text>>()
  for load in loads {
    // A load is numbered and paid for through its replicas. The kiln leaves none empty, but a
    // caller that edits a quote might.
    first = load.replicas.first() else continue
    rows.push(["Kiln load {first.load}: {load.price}, included {where_paid}"])
    for pattern, group in load.replicas.group_by(replica => replica.pattern) {
      rows.push(["  {pattern}: {group.map(replica => "{replica.tile}").join(" ")}"])
    }
  }

  rows
}

fn section(heading: Text, take items: List<Row>) -> List<Row> {
  claim charged(result) == charged(old items)
  claim every row in old items { result.has(row) }
  claim result
    == if (old items).size == 0 { [] } else { [Row.heading(heading)] + old items + [Row.blank] }

  if items.is_empty() { return [] }

  var rows: List<Row> = [:heading(heading)]
  rows.append(items)
  rows.push(:blank)
  rows
}
