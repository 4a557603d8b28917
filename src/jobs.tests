// Makes valid jobs at random, with more treatments, patterns and areas than the sample has.
import random { Rng }
import ./money { Euros, Price }
import ./rates { Kiln, Pattern, Rates, Setup, Treatment }
import ./steps { Steps }

// The rates are given both as a caller would build them, and as she would write them.
pub data Job { map: Text, rates: Rates, rates_json: Text }

pub fn random_job(seed: u64) -> Job {
  var rng = random.new(seed)
  rates = random_rates(edit rng)
  Job { map: random_map(edit rng, rates.patterns.keys()), rates, rates_json: json_for(rates) }
}

// Deals the areas out, in no order, to up to six stages. Some may be left in none.
pub fn random_stages(seed: u64, area_count: Size) -> List<List<Int>> {
  var rng = random.new(seed), numbers = List.filled_by(area_count, index => index + 1)
  rng.shuffle(edit numbers)
  var stages = List.filled(1 + rng.below(6), List<Int>())
  left_out_in_four = rng.below(3)
  for number in numbers {
    if rng.below(4) >= left_out_in_four { stages[rng.below(stages.size)].push(number) }
  }

  stages.filter(areas => not areas.is_empty())
}

// Prices are of all lengths, and some are nothing.
fn random_price(edit rng: Rng) -> Price { Euros.units(rng.below(10.pow(rng.below(8)))) }

// The names are in no order, and some differ only in case or in an accent.
fn random_names(edit rng: Rng, stems: [Str], most: Int) -> List<Text> {
  var names = List.filled_by(1 + rng.below(most), i => "{stems[i % stems.size]}{i / stems.size}")
  rng.shuffle(edit names)
  names
}

fn some_of(edit rng: Rng, names: [Text]) -> List<Text> {
  List.filled_by(rng.below(names.size + 1), _ => names[rng.below(names.size)])
}

fn random_rates(edit rng: Rng) -> Rates {
  var treatments = Map<Text, Treatment>(), patterns = Map<Text, Pattern>()
  for name in random_names(edit rng, ["fill", "Fill", "remoção de sais ", "bond"], 30) {
    site_minimum = if rng.below(3) == 0 { 0 } else { random_price(edit rng) }
    treatments[name] = Treatment { per_tile: random_price(edit rng), site_minimum }
  }

  for name in random_names(edit rng, ["camélia", "camelia", "XL", "barra"], 20) {
    patterns[name] = Pattern {
      replica: random_price(edit rng),
      color_trial: random_price(edit rng),
    }
  }

  names = treatments.keys()
  Rates {
    treatments,
    steps: Steps {
      crack: some_of(edit rng, names),
      lost_glaze: some_of(edit rng, names),
      loose: some_of(edit rng, names),
      beyond_repair: some_of(edit rng, names),
      gap: some_of(edit rng, names),
    },
    setup: Setup { lifted: random_price(edit rng), in_place: random_price(edit rng) },
    patterns,
    kiln: Kiln { capacity: 1 + rng.below(12), per_load: random_price(edit rng) },
    site_minimum: Euros.units(rng.below(10.pow(rng.below(14)))),
    vat_percent: if rng.below(3) == 0 { 0 } else { 1 + rng.below(100) },
  }
}

fn random_map(edit rng: Rng, patterns: [Text]) -> Text {
  marks = ["C", "G", "L", "GC", "LC", "GL", "CGL", "M", "M", "X", "XL", "CGX"]
  height = 1 + rng.below(12)
  width = 1 + rng.below(12)
  sound_in_ten = rng.below(8)
  var map = ""
  for _ in 0..height {
    for _ in 0..width {
      mark = if rng.below(10) < sound_in_ten { "." } else { marks[rng.below(marks.size)] }
      map.add(mark)
      if mark.has('M') or mark.has('X') { map.add(":{patterns[rng.below(patterns.size)]}") }
      map.add(" ")
    }

    map.add("\n")
  }

  map
}

// This is written by hand, so that it doesn't share a slip with the code that reads it.
fn json_for(rates: Rates) -> Text {
  Rates { treatments, steps, setup, patterns, kiln, site_minimum, vat_percent } = rates
  treatment_fields = treatments.map((name, it) => {
    "\"{name}\": \{\"per_tile\": {it.per_tile}{minimum_field(it.site_minimum)}}"
  })

  pattern_fields = patterns.map((name, it) => {
    "\"{name}\": \{\"replica\": {it.replica}, \"color_trial\": {it.color_trial}}"
  })

  """
    \{
      "treatments": \{{treatment_fields.join(", ")}},
      "steps": \{
        "crack": {json_list(steps.crack)},
        "lost_glaze": {json_list(steps.lost_glaze)},
        "loose": {json_list(steps.loose)},
        "beyond_repair": {json_list(steps.beyond_repair)},
        "gap": {json_list(steps.gap)}
      },
      "setup": \{"lifted": {setup.lifted}, "in_place": {setup.in_place}},
      "patterns": \{{pattern_fields.join(", ")}},
      "kiln": \{"capacity": {kiln.capacity}, "per_load": {kiln.per_load}}
      {minimum_field(site_minimum)}
      {vat_field(vat_percent)}
    }
    """
}

// A minimum is optional, so one of nothing is left out.
fn minimum_field(minimum: Price) -> Text {
  if minimum == 0 { "" } else { ", \"site_minimum\": {minimum}" }
}

fn vat_field(percent: Int) -> Text {
  if percent == 0 { "" } else { ", \"vat_percent\": {percent}" }
}

fn json_list(names: [Text]) -> Text { "[{names.map(name => "\"{name}\"").join(", ")}]" }
