// Checks the printed quote in two ways: against the plain version in plain_report.tests, and by
// redoing its arithmetic from the text alone, as client_sums.tests does.
import ./client_sums { expect_to_add_up }
import ./damage_map
import ./jobs { random_job, random_stages }
import ./plain_report { plain_staged_text, plain_text }
import ./quote
import ./rates { Rates }
import ./samples { sample_rates }
import ./schedule

fn expect_plain_version(map: Str, rates: Rates) {
  panel = damage_map.parse(map)
  priced = quote.price(panel, rates)
  expect text(panel, priced) == plain_text(panel, priced, rates)
}

fn priced_in_stages(job: jobs.Job, seed: u64) -> StagedQuote {
  panel = damage_map.parse(job.map)
  stages = random_stages(seed, quote.price(panel, job.rates).areas.size)
  staged_quote.price(panel, job.rates, schedule.by_numbers(stages))
}

test "a printed quote matches the plain version" (seed: u64) {
  job = random_job(seed)
  expect_plain_version(job.map, job.rates)
}

test "a client who adds up the printed lines gets each printed total" (seed: u64) {
  job = random_job(seed)
  panel = damage_map.parse(job.map)
  expect_to_add_up(text(panel, quote.price(panel, job.rates)))
}

test "a printed quote in stages matches the plain version" (seed: u64, other_seed: u64) {
  job = random_job(seed)
  panel = damage_map.parse(job.map)
  priced = priced_in_stages(job, other_seed)
  expect staged_text(panel, priced)
    == plain_staged_text(panel, quote.price(panel, job.rates), priced, job.rates)
}

test "a client who adds up a stage's lines gets its printed total" (seed: u64, other_seed: u64) {
  job = random_job(seed)
  expect_to_add_up(staged_text(damage_map.parse(job.map), priced_in_stages(job, other_seed)))
}

test "an area lists its patterns by name and its loads by number, whichever is fired first" {
  rows = replica_rows([("figura", 1), ("barra", 2)].map(((pattern, load)) => {
    Replica { tile: Position { row: 1, column: load }, pattern, price: 1, load, firing: 1 }
  }))

  expect rows.map(row => Text(row.cells()[0].trim()))
    == ["replica of barra", "replica of figura", "share of kiln load 1", "share of kiln load 2"]
}

test "the plan's columns line up as the areas' numbers get longer" {
  area_count = each(0, 1, 9, 10, 99, 100, 999, 1000)
  expect_plain_version("C . ".repeat(area_count) + ".", sample_rates())
}

test "with ten areas, every column of the plan is two wide" {
  panel = damage_map.parse("C L C L\n. . . .\nC L C L\nL . . C")
  expect plan(panel, quote.price(panel, sample_rates()).areas).lines()
    == ["   1   2   3   4", "   .   .   .   .", "   5   6   7   8", "   9   .   .  10"]
}

test "a line break in a name can't forge a line of the quote" {
  var rates = sample_rates()
  name = "bond\nTotal in euros  0.00"
  rates.treatments[name] = rates.treatments["desalinate"]
  rates.steps.crack = [name]
  panel = damage_map.parse("C")
  lines = text(panel, quote.price(panel, rates)).lines().map(line => Text(line))
  expect lines.count(line => line.starts_with("Total in euros")) == 1
}
