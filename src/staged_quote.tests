import ./damage_map
import ./jobs { random_job, random_stages }
import ./kiln { plain_loads }
import ./model { plain_vat }
import ./money { Euros, TooLarge }
import ./panel { Position }
import ./quote { UnpricedStep }
import ./replicas { UnpricedPattern }
import ./samples { sample_rates }

fn quote_for(map: Str, stages: [List<Int>], rates: Rates = sample_rates()) -> StagedQuote {
  price(damage_map.parse(map), rates, schedule.by_numbers(stages))
}

// What a stage costs, in cents, and what it fires.
data Visit {
  areas: List<(Int, Int)>,
  made_earlier: List<(Int, Text, Int, Int)>,  // The area, the pattern, the count and the stage.
  made_ahead: List<(Int, Int)>,
  loads: List<List<Position>>,
  trials: List<Text>,
  vat: Int,
  total: Int,
}

// Follows the restorer's words one stage at a time. It takes the areas, with their setups and
// treatments, from the ordinary quote, and shares no code with the pricing of stages.
fn model(ordinary: Quote, rates: Rates, stages: [List<Int>]) -> List<Visit> {
  quoted = stages.flat_map(numbers => copy numbers).sorted()
  wanted = quoted.flat_map(number => ordinary.areas[number - 1].replicas)
  var visits = List<Visit>(), made_in = Map<Text, Int>()
  for index, numbers in stages {
    needed = numbers.flat_map(number => ordinary.areas[number - 1].replicas).map(it => it.pattern)
    trials = rates.patterns.keys().filter(name => needed.has(name) and not made_in.has(name))
    made = wanted.filter(it => trials.has(it.pattern))
    loads = plain_loads(
      made.map(it => Order { tile: it.tile, pattern: it.pattern, price: it.price }),
      rates.kiln.capacity,
    )

    var costs = Map.of(made, it => (it.tile, it.price.units))
    per_load = rates.kiln.per_load.units
    for load in loads {
      for place, tile in load {
        costs[tile] += per_load / load.size + if place < per_load % load.size { 1 } else { 0 }
      }
    }

    var visit = Visit {
      areas: [],
      made_earlier: [],
      made_ahead: [],
      loads,
      trials,
      vat: 0,
      total: 0,
    }

    var treated = Map<Text, Int>()
    for number in quoted {
      area = ordinary.areas[number - 1]
      for_replicas = area.tiles.sum(tile => costs.get(tile) else 0)
      if not numbers.has(number) {
        if area.tiles.any(tile => costs.has(tile)) { visit.made_ahead.push((number, for_replicas)) }
        continue
      }

      for line in area.treatments {
        treated.get_or_insert(line.treatment, 0) += line.amount.units
      }

      for_work = area.setup.units + area.treatments.sum(line => line.amount.units)
      visit.areas.push((number, for_work + for_replicas))
      for name in made_in.keys().sorted() {
        count = area.replicas.count(it => it.pattern == name)
        if count > 0 {
          visit.made_earlier.push((number, name, count, made_in[name]))
        }
      }
    }

    var paid = (visit.areas + visit.made_ahead).sum(it => it.1)
    for name, cents in treated {
      paid += max(rates.treatments[name].site_minimum.units - cents, 0)
    }

    for name in trials {
      paid += rates.patterns[name].color_trial.units
      made_in[name] = index + 1
    }

    before_vat = max(paid, rates.site_minimum.units)
    visit.vat = plain_vat(before_vat, rates.vat_percent)
    visit.total = before_vat + visit.vat
    visits.push(visit)
  }

  visits
}

fn visit_of(stage: Stage) -> Visit {
  Visit {
    areas: stage.areas.map(area => (area.number, area.quote.total.units)),
    made_earlier: stage.areas.flat_map(area => {
      area.made_earlier.map(it => (area.number, it.pattern, it.count, it.stage))
    }),
    made_ahead: stage.made_ahead.map(ahead => {
      (ahead.area, ahead.replicas.sum(it => it.price.units + it.firing.units))
    }),
    loads: stage.kiln_loads.map(load => load.replicas.map(it => it.tile)),
    trials: stage.color_trials.map(trial => trial.pattern),
    vat: stage.vat.amount.units,
    total: stage.total.units,
  }
}

test "a quote in stages matches the model" (seed: u64, other_seed: u64) {
  job = random_job(seed)
  ordinary = quote.price(damage_map.parse(job.map), job.rates)
  stages = random_stages(other_seed, ordinary.areas.size)
  quoted = stages.flat_map(numbers => copy numbers)
  priced = quote_for(job.map, stages, job.rates)

  expected = model(ordinary, job.rates, stages)
  expect priced.stages.map(stage => visit_of(stage)) == expected
  expect priced.vat.amount.units == expected.sum(visit => visit.vat)
  expect priced.total.units == expected.sum(visit => visit.total)
  expect priced.in_one_stage.units
    == if quoted.is_empty() { 0 } else { model(ordinary, job.rates, [quoted])[0].total }
  expect priced.areas_not_quoted
    == List.filled_by(ordinary.areas.size, at => at + 1).filter(number => not quoted.has(number))
  for index, load in priced.stages.flat_map(stage => stage.kiln_loads) {
    expect load.replicas.all(replica => replica.load == index + 1)
  }
}

test "one stage with every area is the ordinary quote" (seed: u64) {
  job = random_job(seed)
  wall = damage_map.parse(job.map)
  ordinary = quote.price(wall, job.rates)
  if ordinary.areas.is_empty() { return }

  priced = price(wall, job.rates, [:rest])
  [stage] = priced.stages else panic("one stage was asked for")
  expect ordinary == Quote {
    areas: stage.areas.map(area => area.quote),
    kiln_loads: stage.kiln_loads,
    color_trials: stage.color_trials,
    treatment_minimums: stage.treatment_minimums,
    job_minimum: stage.job_minimum,
    vat: priced.vat,
    total: priced.total,
  }
}

test "no stages cost nothing" {
  priced = quote_for("C . M:barra", [])
  expect (priced.total, priced.in_one_stage, priced.areas_not_quoted) == (0, 0, [1, 2])
}

test "the map and the rates are checked even for areas in no stage" {
  expect quote_for("C . M:rosa", [[1]]) fails UnpricedPattern { .. }

  var rates = sample_rates()
  rates.steps.loose.push("polish")
  expect quote_for("C . L", [[1]], rates) fails UnpricedStep { name: "polish" }
}

test "stages whose minimums are too large to add up are refused" {
  var rates = sample_rates()
  rates.site_minimum = Euros.units(Int.max_value())
  expect quote_for("C . C", [[1, 2]], rates).total == rates.site_minimum
  expect quote_for("C . C", [[1], [2]], rates) fails TooLarge {}
}

test "VAT changes no other charge of a stage" (
  seed: u64,
  other_seed: u64,
  vat_percent: vat.Percent,
) {
  job = random_job(seed)
  stages = random_stages(other_seed, quote.price(damage_map.parse(job.map), job.rates).areas.size)
  without = quote_for(job.map, stages, Rates { ..job.rates, vat_percent: 0 })
  priced = quote_for(job.map, stages, Rates { ..job.rates, vat_percent })
  expect priced.vat.charged_on == without.total
  for index, stage in priced.stages {
    plain = without.stages[index]
    expect stage.vat.charged_on == plain.total
    expect Stage { ..stage, vat: plain.vat, total: plain.total } == plain
  }
}

test "the stages add up to the total, even if each one's VAT was rounded up" {
  priced = quote_for("C . C", [[1], [2]], Rates {
    ..sample_rates(),
    site_minimum: 350.50,
    vat_percent: 23,
  })

  expect priced.stages.map(stage => stage.vat.amount) == [80.62, 80.62]  // 80.615
  expect priced.vat == Vat { percent: 23, charged_on: 701, amount: 161.24 }
  expect priced.total == 862.24
}
