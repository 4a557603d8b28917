// Checks the printed quote in two ways: against a plain version that shares no code with the
// report, and by redoing its arithmetic from the text alone, as a client would.
import ./damage_map
import ./jobs { random_job, random_stages }
import ./quote
import ./rates { Rates }
import ./samples { sample_rates }
import ./schedule

fn euros(cents: Int) -> Text { "{cents / 100}.{(cents % 100).zero_pad(2)}" }

fn counted_tiles(count: Int) -> Text {
  if count == 1 { "1 tile" } else { "{count} tiles" }
}

fn plain_plan(panel: Panel, priced: Quote) -> Text {
  var labels = panel.rows.map(row => List.filled(row.size, Text(".")))
  for index, area in priced.areas {
    for tile in area.tiles { labels[tile.row - 1][tile.column - 1] = "{index + 1}" }
  }

  width = labels.flat_map(row => row.map(label => label.size)).max() else 0
  labels.map(row => row.map(label => label.pad_start(width + 2)).join("") + "\n").join("")
}

// Each line has its three columns, or just a heading, or nothing.
fn plain_area(
  number: Int,
  area: AreaQuote,
  earlier: [MadeEarlier],
  rates: Rates,
) -> List<List<Text>> {
  method = if area.method is :lifted { "lifted" } else { "in place" }
  var lines: List<List<Text>> = [["Area {number}: {counted_tiles(area.tiles.size)} {method}"]]
  lines.push(["  setup", "", euros(area.setup.units)])
  for line in area.treatments {
    rate = line.per_tile.units
    count = line.tiles.size
    lines.push(["  {line.treatment}", "{count} x {euros(rate)}", euros(count * rate)])
  }

  lines.append(plain_replicas(area.replicas, earlier, rates))
  lines.push(["  Area total", "", euros(area.total.units)])
  lines.push([])
  lines
}

fn plain_replicas(replicas: [Replica], earlier: [MadeEarlier], rates: Rates) -> List<List<Text>> {
  var lines = List<List<Text>>()
  for name in rates.patterns.keys().sorted() {
    if earlier.first_where(it => it.pattern == name) is some(made) {
      lines.push(["  replica of {name}: {made.count} made in stage {made.stage}"])
    }

    rate = rates.patterns[name].replica.units
    count = replicas.count(replica => replica.pattern == name)
    if count == 0 { continue }
    lines.push(["  replica of {name}", "{count} x {euros(rate)}", euros(count * rate)])
  }

  for load in 1..=(replicas.map(replica => replica.load).max() else 0) {
    shares = replicas.filter(replica => replica.load == load).map(it => it.firing.units)
    if shares.is_empty() { continue }
    lines.push(["  share of kiln load {load}", counted_tiles(shares.size), euros(shares.sum())])
  }

  lines
}

fn plain_top_up(name: Str, top_up: TopUp) -> List<Text> {
  working = "{euros(top_up.minimum.units)} - {euros(top_up.charged.units)}"
  ["  {name}", working, euros(top_up.amount.units)]
}

fn plain_extras(
  trials: [ColorTrial],
  minimums: [TreatmentMinimum],
  job_minimum: TopUp?,
  rates: Rates,
) -> List<List<Text>> {
  var lines = List<List<Text>>()
  if not trials.is_empty() {
    lines.push(["Color trials"])
    for name, pattern in rates.patterns {
      if trials.any(trial => trial.pattern == name) {
        lines.push(["  {name}", "", euros(pattern.color_trial.units)])
      }
    }

    lines.push([])
  }

  if not minimums.is_empty() or job_minimum is not none {
    lines.push(["Site minimums"])
    for it in minimums { lines.push(plain_top_up(it.treatment, it.top_up)) }
    if job_minimum is some(top_up) { lines.push(plain_top_up("the whole job", top_up)) }
    lines.push([])
  }

  lines
}

fn plain_total(label: Text, tax: Vat, total: Price, rates: Rates) -> List<List<Text>> {
  var lines = List<List<Text>>()
  if rates.vat_percent > 0 {
    lines.push(["Before VAT", "", euros(total.units - tax.amount.units)])
    lines.push(["VAT at {rates.vat_percent}%", "", euros(tax.amount.units)])
  }

  lines.push([label, "", euros(total.units)])
  lines
}

fn plain_charges(priced: Quote, rates: Rates) -> Text {
  var lines = List<List<Text>>()
  for index, area in priced.areas { lines.append(plain_area(index + 1, area, [], rates)) }
  lines.append(
    plain_extras(priced.color_trials, priced.treatment_minimums, priced.job_minimum, rates)
  )
  lines.append(plain_total("Total in euros", priced.vat, priced.total, rates))
  in_columns(lines)
}

fn plain_stages(priced: StagedQuote, rates: Rates) -> Text {
  var lines = List<List<Text>>()
  for index, stage in priced.stages {
    lines.append([["Stage {index + 1}"], []])
    for it in stage.areas {
      lines.append(plain_area(it.number, it.quote, it.made_earlier, rates))
    }

    for it in stage.made_ahead {
      lines.push(["Made ahead for area {it.area}"])
      lines.append(plain_replicas(it.replicas, [], rates))
      lines.push([])
    }

    lines.append(
      plain_extras(stage.color_trials, stage.treatment_minimums, stage.job_minimum, rates)
    )
    lines.append(plain_total("Stage {index + 1} total", stage.vat, stage.total, rates))
    lines.push([])
  }

  lines.append(plain_total("Total in euros", priced.vat, priced.total, rates))
  lines.push(["The same areas in one stage", "", euros(priced.in_one_stage.units)])
  left_out = priced.areas_not_quoted.map(number => " {number}").join("")
  in_columns(lines) + if left_out.is_empty() { "" } else { "Areas not quoted:{left_out}\n" }
}

fn in_columns(lines: [List<Text>]) -> Text {
  widths = List.filled_by(3, i => lines.map(line => line.get(i)?.char_count() else 0).max() else 0)
  lines
    .map(line => match line {
      [name, working, amount] =>
        "{name.pad_end(widths[0])}  {working.pad_start(widths[1])}  {amount.pad_start(widths[2])}\n"
      else => line.join("") + "\n"
    })
    .join("")
}

// Each load comes with the words for where it's paid.
fn plain_loading_list(loads: [(Load, Text)], rates: Rates) -> Text {
  var list = if loads.is_empty() { "" } else { "\n" }
  for index, (load, paid) in loads {
    list.add("Kiln load {index + 1}: {euros(rates.kiln.per_load.units)}, included {paid}\n")
    for place, replica in load.replicas {
      if place == 0 or replica.pattern != load.replicas[place - 1].pattern {
        list.add(if place == 0 { "  {replica.pattern}:" } else { "\n  {replica.pattern}:" })
      }

      list.add(" r{replica.tile.row}c{replica.tile.column}")
    }

    list.add("\n")
  }

  list
}

fn expect_plain_version(map: Str, rates: Rates) {
  panel = damage_map.parse(map)
  priced = quote.price(panel, rates)
  expect text(panel, priced)
    == "Work areas\n{plain_plan(panel, priced)}\n"
      + plain_charges(priced, rates)
      + plain_loading_list(priced.kiln_loads.map(load => (load, Text("above"))), rates)
}

fn cents_in(amount: Str) -> Int { amount.replace(".", "").to_int() else panic("not an amount") }

fn expect_to_add_up(printed: Str) {
  (_, some(after_plan)) = printed.cut_text("\n\n") else panic("there's no plan")
  (charges, some(rest)) = after_plan.cut_text("Total in euros") else panic("there's no total")
  var in_section = 0, in_all = 0, shares = 0, in_earlier_stages = 0
  var before_vat: Int? = none, vat = 0, stages_vat = 0
  for line in charges.lines() {
    match line.words().list() {
      ["Before", "VAT", amount] => before_vat = cents_in(amount)
      ["VAT", "at", _, amount] => vat = cents_in(amount)
      ["Stage", _, "total", amount] => {
        if before_vat.take() is some(shown) { expect shown == in_all - in_earlier_stages }
        expect cents_in(amount) == in_all - in_earlier_stages + vat
        in_earlier_stages = in_all
        stages_vat += replace(edit vat, 0)
      }
      else => {}
    }

    if line.contains(" made in stage ") { continue }
    if not line.starts_with("  ") {
      in_section = 0
      continue
    }

    words = line.words().list()
    amount = cents_in(words[words.size - 1])
    if line.starts_with("  Area total") {
      expect amount == in_section
      continue
    }

    match words.last_items(4) {
      [count, "x", rate, _] => expect count.to_int().map(n => n * cents_in(rate)) == amount
      [minimum, "-", charged, _] => expect cents_in(minimum) - cents_in(charged) == amount
      else => {}
    }

    if line.starts_with("  share of kiln load") { shares += amount }
    in_section += amount
    in_all += amount
  }

  if before_vat is some(shown) { expect shown == in_all }
  if charges.contains("Stage 1 total") { expect vat == stages_vat }
  expect cents_in(rest.lines()[0].trim()) == in_all + vat

  loads = rest.lines().filter(line => line.starts_with("Kiln load"))
  expect loads.sum(line => cents_in(line.words().list()[3].trim_suffix(","))) == shares
}

test "a printed quote matches the plain version" (seed: u64) {
  job = random_job(seed)
  expect_plain_version(job.map, job.rates)
}

test "a client who adds up the printed lines gets each printed total" (seed: u64) {
  job = random_job(seed)
  panel = damage_map.parse(job.map)
  expect_to_add_up(text(panel, quote.price(panel, job.rates)))
}

fn priced_in_stages(job: jobs.Job, seed: u64) -> StagedQuote {
  panel = damage_map.parse(job.map)
  stages = random_stages(seed, quote.price(panel, job.rates).areas.size)
  staged_quote.price(panel, job.rates, schedule.by_numbers(stages))
}

test "a printed quote in stages matches the plain version" (seed: u64, other_seed: u64) {
  job = random_job(seed)
  panel = damage_map.parse(job.map)
  priced = priced_in_stages(job, other_seed)
  var loads = List<(Load, Text)>()
  for index, stage in priced.stages {
    for load in stage.kiln_loads { loads.push((load, "in stage {index + 1}")) }
  }

  expect staged_text(panel, priced)
    == "Work areas\n{plain_plan(panel, quote.price(panel, job.rates))}\n"
      + plain_stages(priced, job.rates)
      + plain_loading_list(loads, job.rates)
}

test "a client who adds up a stage's lines gets its printed total" (seed: u64, other_seed: u64) {
  job = random_job(seed)
  expect_to_add_up(staged_text(damage_map.parse(job.map), priced_in_stages(job, other_seed)))
}

test "an area lists its patterns by name and its loads by number, whichever is fired first" {
  rows = replica_rows([("figura", 1), ("barra", 2)].map(((pattern, load)) => {
    Replica { tile: Position { row: 1, column: load }, pattern, price: 1, load, firing: 1 }
  }))

  expect rows.map(row => Text(row.cells()[0].trim()))
    == ["replica of barra", "replica of figura", "share of kiln load 1", "share of kiln load 2"]
}

test "the plan's columns line up as the areas' numbers get longer" {
  area_count = each(0, 1, 9, 10, 99, 100, 999, 1000)
  expect_plain_version("C . ".repeat(area_count) + ".", sample_rates())
}

test "with ten areas, every column of the plan is two wide" {
  panel = damage_map.parse("C L C L\n. . . .\nC L C L\nL . . C")
  expect plan(panel, quote.price(panel, sample_rates()).areas).lines()
    == ["   1   2   3   4", "   .   .   .   .", "   5   6   7   8", "   9   .   .  10"]
}

test "a line break in a name can't forge a line of the quote" {
  var rates = sample_rates()
  name = "bond\nTotal in euros  0.00"
  rates.treatments[name] = rates.treatments["desalinate"]
  rates.steps.crack = [name]
  panel = damage_map.parse("C")
  lines = text(panel, quote.price(panel, rates)).lines().map(line => Text(line))
  expect lines.count(line => line.starts_with("Total in euros")) == 1
}
