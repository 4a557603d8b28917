// Compares whole quotes with a slow model, which works in cents from the marks on the map and calls
// nothing of the library's.
import random
import ./damage_map
import ./money { Euros, Price }
import ./quote
import ./rates { Kiln, Pattern, Rates, Setup, Treatment }
import ./steps { Steps }

table Tile      | marks: Str | pattern: Str {
  sound         | "."        | ""
  cracked       | "C"        | ""
  worn          | "G"        | ""
  loose         | "L"        | ""
  cracked_worn  | "CG"       | ""
  everything    | "CGL"      | ""
  gap_in_border | "M"        | "border"
  gap_in_field  | "M"        | "field"
  ruined        | "CX"       | "field"
  ruined_loose  | "LGX"      | "border"
}

type Step = clean | fill | set
type Cents = Int where 0 <= it <= 20_000
type Percent = Int where 0 <= it <= 100
type Few = Int where 1 <= it <= 5

// The arrays have an item for each Step, for each mark in "CGLXM", or for the border and the field.
data Terms {
  per_tile: [Cents; 3],
  least: [Cents; 3],
  steps: [List<Step>; 5],
  replica: [Cents; 2],
  trial: [Cents; 2],
  lifted_setup: Cents,
  in_place_setup: Cents,
  capacity: Few,
  per_load: Cents,
  least_job: Cents,
  vat_percent: Percent,
}

data Totals { areas: List<Int>, loads: Int, trials: Int, minimums: Int, vat: Int, total: Int }

fn share_an_edge(a: Int, b: Int, width: Int) -> Bool {
  (a / width - b / width).abs() + (a % width - b % width).abs() == 1
}

// Starts from the loose tiles, and adds any gap beside a lifted tile until there's none to add.
fn lifted_flags(tiles: [Tile], width: Int) -> List<Bool> {
  var is_lifted = tiles.map(tile => tile.marks.has('L')), has_changed = true
  while has_changed {
    has_changed = false
    for a in 0..tiles.size {
      for b in 0..tiles.size {
        if tiles[a].marks == "M"
            and not is_lifted[a]
            and is_lifted[b]
            and share_an_edge(a, b, width) {
          is_lifted[a] = true
          has_changed = true
        }
      }
    }
  }

  is_lifted
}

// Gives each tile the lowest index in its area, by passing indexes between neighbors.
fn area_labels(tiles: [Tile], is_lifted: [Bool], width: Int) -> List<Int> {
  var labels = List.filled_by(tiles.size, i => i), has_changed = true
  while has_changed {
    has_changed = false
    for a in 0..tiles.size {
      for b in 0..tiles.size {
        are_alike = tiles[a] != :sound and tiles[b] != :sound and is_lifted[a] == is_lifted[b]
        if share_an_edge(a, b, width) and are_alike and labels[b] < labels[a] {
          labels[a] = labels[b]
          has_changed = true
        }
      }
    }
  }

  labels
}

fn gets(tile: Tile, step: Step, terms: Terms) -> Bool {
  marks = if tile.marks.has('X') { "X" } else { tile.marks }
  marks.bytes.any(mark => "CGLXM".find(mark) is some(kind) and terms.steps[kind].has(step))
}

// Works in hundredths of a cent, and goes up to the next cent from 50 of them.
pub fn plain_vat(cents: Int, percent: Int) -> Int {
  exact = cents * percent
  exact / 100 + if exact % 100 >= 50 { 1 } else { 0 }
}

fn model(tiles: [Tile], width: Int, terms: Terms) -> Totals {
  var costs = List.filled(tiles.size, 0), minimums = 0
  for step in Step.all {
    var charged = 0
    for i, tile in tiles {
      if not gets(tile, step, terms) { continue }
      costs[i] += terms.per_tile[Int(step)]
      charged += terms.per_tile[Int(step)]
    }

    if tiles.any(tile => gets(tile, step, terms)) {
      minimums += max(terms.least[Int(step)] - charged, 0)
    }
  }

  var loads = List<List<Int>>(), left_over = List<List<Int>>(), trials = 0
  for kind, pattern in ["border", "field"] {
    if tiles.any(tile => tile.pattern == pattern) { trials += terms.trial[kind] }
    var batch = List<Int>()
    for i, tile in tiles {
      if tile.pattern != pattern { continue }
      costs[i] += terms.replica[kind]
      batch.push(i)
      if batch.size == terms.capacity { loads.push(replace(edit batch, [])) }
    }

    if not batch.is_empty() { left_over.push(batch) }
  }

  // With two patterns, the only question is whether what's left of them shares a load.
  if left_over.size == 2 and left_over[1].size > left_over[0].size { left_over.reverse() }
  if left_over.size == 2 and left_over[0].size + left_over[1].size <= terms.capacity {
    loads.push(left_over[0] + left_over[1])
  } else {
    loads.append(left_over)
  }

  for load in loads {
    for place, i in load {
      costs[i] += terms.per_load / load.size
        + if place < terms.per_load % load.size { 1 } else { 0 }
    }
  }

  var areas = Map<Int, Int>()
  is_lifted = lifted_flags(tiles, width)
  for i, label in area_labels(tiles, is_lifted, width) {
    if tiles[i] == :sound { continue }
    setup = if is_lifted[i] { terms.lifted_setup } else { terms.in_place_setup }
    areas.get_or_insert(label, setup) += costs[i]
  }

  work = areas.values().sum() + trials
  before_vat = if areas.is_empty() { 0 } else { max(work + minimums, terms.least_job) }
  vat = plain_vat(before_vat, terms.vat_percent)
  Totals {
    areas: areas.values(),
    loads: loads.size,
    trials,
    minimums: before_vat - work,
    vat,
    total: before_vat + vat,
  }
}

fn euros(cents: Cents) -> Price { Euros.units(cents) }

fn rates_of(terms: Terms) -> Rates {
  names = terms.steps.map(steps => steps.map(step => Text(step.name)))
  Rates {
    treatments: Map.of(
      Step.all,
      step => (
        Text(step.name),
        Treatment {
          per_tile: euros(terms.per_tile[Int(step)]),
          site_minimum: euros(terms.least[Int(step)]),
        },
      ),
    ),
    steps: Steps {
      crack: names[0],
      lost_glaze: names[1],
      loose: names[2],
      beyond_repair: names[3],
      gap: names[4],
    },
    setup: Setup { lifted: euros(terms.lifted_setup), in_place: euros(terms.in_place_setup) },
    patterns: Map.of_pairs([
      ("field", Pattern { replica: euros(terms.replica[1]), color_trial: euros(terms.trial[1]) }),
      ("border", Pattern { replica: euros(terms.replica[0]), color_trial: euros(terms.trial[0]) }),
    ]),
    kiln: Kiln { capacity: terms.capacity, per_load: euros(terms.per_load) },
    site_minimum: euros(terms.least_job),
    vat_percent: terms.vat_percent,
  }
}

fn actual(tiles: [Tile], width: Int, terms: Terms) -> Totals {
  words = tiles.map(tile => if tile.pattern == "" {
    "{tile.marks}"
  } else {
    "{tile.marks}:{tile.pattern}"
  })

  map = words.chunks(width).map(row => row.join(" ")).join("\n")
  priced = quote.price(damage_map.parse(map), rates_of(terms))
  Totals {
    areas: priced.areas.map(area => area.total.units),
    loads: priced.kiln_loads.size,
    trials: priced.color_trials.sum(trial => trial.price.units),
    minimums: priced.treatment_minimums.sum(minimum => minimum.top_up.amount.units)
      + (priced.job_minimum?.amount else 0).units,
    vat: priced.vat.amount.units,
    total: priced.total.units,
  }
}

test "a small panel's quote matches the model" (
  grid: [Tile; 25],
  height: Few,
  width: Few,
  terms: Terms,
) {
  tiles = grid[..height * width]
  expect actual(tiles, width, terms) == model(tiles, width, terms)
}

// Half of these tiles are loose, which makes areas that wind and enclose others.
test "a crowded panel's quote matches the model" (seed: u64, terms: Terms) {
  var rng = random.new(seed)
  tiles = List.filled_by(7 * 9, _ => if rng.below(3) == 0 {
    Tile.loose
  } else {
    Tile.all[rng.below(Tile.all.size)]
  })

  expect actual(tiles, 9, terms) == model(tiles, 9, terms)
}

// With few loose tiles among many gaps, some gaps are lifted from far away, and others aren't.
test "a panel full of gaps matches the model" (seed: u64, terms: Terms) {
  var rng = random.new(seed)
  tiles = List.filled_by(7 * 9, _ => match rng.below(20) {
    0 => Tile.loose
    1..=10 => Tile.gap_in_field
    11..=15 => Tile.cracked
    else => Tile.sound
  })

  expect actual(tiles, 9, terms) == model(tiles, 9, terms)
}
