// A slow, plain version of the printed quote, which shares no code with the report.
import ./area_quotes { AreaQuote }
import ./color_trials { ColorTrial }
import ./kiln { Load, Replica }
import ./minimums { TopUp, TreatmentMinimum }
import ./money { Price }
import ./panel { Panel }
import ./quote { Quote }
import ./rates { Rates }
import ./stage_quotes { MadeEarlier }
import ./staged_quote { StagedQuote }
import ./vat { Vat }

pub fn plain_text(panel: Panel, priced: Quote, rates: Rates) -> Text {
  "Work areas\n{plain_plan(panel, priced)}\n"
    + plain_charges(priced, rates)
    + plain_loading_list(priced.kiln_loads.map(load => (load, Text("above"))), rates)
}

pub fn plain_staged_text(panel: Panel, ordinary: Quote, priced: StagedQuote, rates: Rates) -> Text {
  var loads = List<(Load, Text)>()
  for index, stage in priced.stages {
    for load in stage.kiln_loads { loads.push((load, "in stage {index + 1}")) }
  }

  "Work areas\n{plain_plan(panel, ordinary)}\n"
    + plain_stages(priced, rates)
    + plain_loading_list(loads, rates)
}

fn euros(cents: Int) -> Text { "{cents / 100}.{(cents % 100).zero_pad(2)}" }

fn counted_tiles(count: Int) -> Text {
  if count == 1 { "1 tile" } else { "{count} tiles" }
}

fn plain_plan(panel: Panel, priced: Quote) -> Text {
  var labels = panel.rows.map(row => List.filled(row.size, Text(".")))
  for index, area in priced.areas {
    for tile in area.tiles { labels[tile.row - 1][tile.column - 1] = "{index + 1}" }
  }

  width = labels.flat_map(row => row.map(label => label.size)).max() else 0
  labels.map(row => row.map(label => label.pad_start(width + 2)).join("") + "\n").join("")
}

// Each line has its three columns, or just a heading, or nothing.
fn plain_area(
  number: Int,
  area: AreaQuote,
  earlier: [MadeEarlier],
  rates: Rates,
) -> List<List<Text>> {
  method = if area.method is :lifted { "lifted" } else { "in place" }
  var lines: List<List<Text>> = [["Area {number}: {counted_tiles(area.tiles.size)} {method}"]]
  lines.push(["  setup", "", euros(area.setup.units)])
  for line in area.treatments {
    rate = line.per_tile.units
    count = line.tiles.size
    lines.push(["  {line.treatment}", "{count} x {euros(rate)}", euros(count * rate)])
  }

  lines.append(plain_replicas(area.replicas, earlier, rates))
  lines.push(["  Area total", "", euros(area.total.units)])
  lines.push([])
  lines
}

fn plain_replicas(replicas: [Replica], earlier: [MadeEarlier], rates: Rates) -> List<List<Text>> {
  var lines = List<List<Text>>()
  for name in rates.patterns.keys().sorted() {
    if earlier.first_where(it => it.pattern == name) is some(made) {
      lines.push(["  replica of {name}: {made.count} made in stage {made.stage}"])
    }

    rate = rates.patterns[name].replica.units
    count = replicas.count(replica => replica.pattern == name)
    if count == 0 { continue }
    lines.push(["  replica of {name}", "{count} x {euros(rate)}", euros(count * rate)])
  }

  for load in 1..=(replicas.map(replica => replica.load).max() else 0) {
    shares = replicas.filter(replica => replica.load == load).map(it => it.firing.units)
    if shares.is_empty() { continue }
    lines.push(["  share of kiln load {load}", counted_tiles(shares.size), euros(shares.sum())])
  }

  lines
}

fn plain_top_up(name: Str, top_up: TopUp) -> List<Text> {
  working = "{euros(top_up.minimum.units)} - {euros(top_up.charged.units)}"
  ["  {name}", working, euros(top_up.amount.units)]
}

fn plain_extras(
  trials: [ColorTrial],
  minimums: [TreatmentMinimum],
  job_minimum: TopUp?,
  rates: Rates,
) -> List<List<Text>> {
  var lines = List<List<Text>>()
  if not trials.is_empty() {
    lines.push(["Color trials"])
    for name, pattern in rates.patterns {
      if trials.any(trial => trial.pattern == name) {
        lines.push(["  {name}", "", euros(pattern.color_trial.units)])
      }
    }

    lines.push([])
  }

  if not minimums.is_empty() or job_minimum is not none {
    lines.push(["Site minimums"])
    for it in minimums { lines.push(plain_top_up(it.treatment, it.top_up)) }
    if job_minimum is some(top_up) { lines.push(plain_top_up("the whole job", top_up)) }
    lines.push([])
  }

  lines
}

fn plain_total(label: Text, tax: Vat, total: Price, rates: Rates) -> List<List<Text>> {
  var lines = List<List<Text>>()
  if rates.vat_percent > 0 {
    lines.push(["Before VAT", "", euros(total.units - tax.amount.units)])
    lines.push(["VAT at {rates.vat_percent}%", "", euros(tax.amount.units)])
  }

  lines.push([label, "", euros(total.units)])
  lines
}

fn plain_charges(priced: Quote, rates: Rates) -> Text {
  var lines = List<List<Text>>()
  for index, area in priced.areas { lines.append(plain_area(index + 1, area, [], rates)) }
  lines.append(
    plain_extras(priced.color_trials, priced.treatment_minimums, priced.job_minimum, rates)
  )
  lines.append(plain_total("Total in euros", priced.vat, priced.total, rates))
  in_columns(lines)
}

fn plain_stages(priced: StagedQuote, rates: Rates) -> Text {
  var lines = List<List<Text>>()
  for index, stage in priced.stages {
    lines.append([["Stage {index + 1}"], []])
    for it in stage.areas {
      lines.append(plain_area(it.number, it.quote, it.made_earlier, rates))
    }

    for it in stage.made_ahead {
      lines.push(["Made ahead for area {it.area}"])
      lines.append(plain_replicas(it.replicas, [], rates))
      lines.push([])
    }

    lines.append(
      plain_extras(stage.color_trials, stage.treatment_minimums, stage.job_minimum, rates)
    )
    lines.append(plain_total("Stage {index + 1} total", stage.vat, stage.total, rates))
    lines.push([])
  }

  lines.append(plain_total("Total in euros", priced.vat, priced.total, rates))
  lines.push(["The same areas in one stage", "", euros(priced.in_one_stage.units)])
  left_out = priced.areas_not_quoted.map(number => " {number}").join("")
  in_columns(lines) + if left_out.is_empty() { "" } else { "Areas not quoted:{left_out}\n" }
}

fn in_columns(lines: [List<Text>]) -> Text {
  widths = List.filled_by(3, i => lines.map(line => line.get(i)?.char_count() else 0).max() else 0)
  lines
    .map(line => match line {
      [name, working, amount] =>
        "{name.pad_end(widths[0])}  {working.pad_start(widths[1])}  {amount.pad_start(widths[2])}\n"
      else => line.join("") + "\n"
    })
    .join("")
}

// Each load comes with the words for where it's paid.
fn plain_loading_list(loads: [(Load, Text)], rates: Rates) -> Text {
  var list = if loads.is_empty() { "" } else { "\n" }
  for index, (load, paid) in loads {
    list.add("Kiln load {index + 1}: {euros(rates.kiln.per_load.units)}, included {paid}\n")
    for place, replica in load.replicas {
      if place == 0 or replica.pattern != load.replicas[place - 1].pattern {
        list.add(if place == 0 { "  {replica.pattern}:" } else { "\n  {replica.pattern}:" })
      }

      list.add(" r{replica.tile.row}c{replica.tile.column}")
    }

    list.add("\n")
  }

  list
}
