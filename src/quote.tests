import ./damage_map
import ./jobs { random_job }
import ./money { Euros, TooLarge }
import ./samples { sample_rates }

fn quote_for(map: Str, rates: Rates = sample_rates()) -> Quote {
  price(damage_map.parse(map), rates)
}

fn AreaQuote.work(self) -> List<Text> {
  @treatments.map(line => "{line.tiles.size} {line.treatment}")
}

test "a sound panel costs nothing, whatever the minimums" {
  expect quote_for(". .") == Quote {
    areas: [],
    kiln_loads: [],
    color_trials: [],
    treatment_minimums: [],
    job_minimum: none,
    vat: Vat { percent: 0, charged_on: 0, amount: 0 },
    total: 0,
  }
}

test "a tile with three defects is cleaned, filled and retouched once" {
  [area] = quote_for("CGL").areas else panic("one tile is one area")
  expect area.work().join(", ")
    == "1 face, 1 lift, 1 clear mortar, 1 clean, 1 desalinate, 1 bond, 1 fill, 1 retouch, 1 set"
  expect area.total == 136.50
}

test "a step that's listed twice for one defect is charged once" {
  var rates = sample_rates()
  rates.steps.crack = ["bond", "bond"]
  expect quote_for("C", rates).areas[0].work() == ["1 bond"]
}

test "in an area, a treatment is charged only for the tiles that require it" {
  expect quote_for("C G G").areas[0].work() == ["3 clean", "1 bond", "3 fill", "3 retouch"]
}

test "neighbors share a setup" {
  expect quote_for("L . L").areas.map(area => area.total) == [98.50, 98.50]
  expect quote_for("L L .").areas.map(area => area.total) == [137]
  expect quote_for("G G L").areas.map(area => area.setup) == [15, 60]
}

test "an original is repaired however bad it is, until she marks it beyond repair" {
  expect quote_for("CGL").areas[0].replicas.is_empty()

  [area] = quote_for("CGLX:camelia").areas else panic("one tile is one area")
  expect area.work() == ["1 cut out", "1 clear mortar", "1 set"]
  expect area.total == 200  // 60 for setup, 28 for treatments, 42 for the replica and 70 to fire it
}

test "areas that are far apart share a kiln load" {
  priced = quote_for("M:barra . M:camelia")
  expect priced.kiln_loads.size == 1
  expect priced.areas.map(area => area.total) == [94, 108]
}

test "a pattern has one color trial, however many areas and loads it's in" {
  priced = quote_for("M:barra . X:barra . M:barra M:barra")
  expect priced.color_trials == [ColorTrial { pattern: "barra", price: 35 }]
  expect priced.total == priced.areas.sum(area => area.total) + 35
}

test "a treatment's minimum is for the whole site, and only if it's used" {
  [minimum] = quote_for("L . L").treatment_minimums else panic("only one treatment has a minimum")
  expect minimum.treatment == "desalinate"
  expect minimum.top_up == TopUp { minimum: 80, charged: 12, amount: 68 }
  expect quote_for("L ".repeat(14)).treatment_minimums.is_empty()
  expect quote_for("C").treatment_minimums.is_empty()
}

test "color trials count toward the job's minimum, which adds nothing once it's met" {
  var rates = sample_rates()
  expect quote_for("M:barra", rates).job_minimum
    == TopUp { minimum: 350, charged: 164, amount: 186 }
  rates.site_minimum = 164
  expect quote_for("M:barra", rates).job_minimum is none
  expect quote_for("M:barra", rates).total == 164
}

test "a step with no rate is refused, and not left out" {
  var rates = sample_rates()
  rates.steps.crack.push("polish")
  expect quote_for("C", rates) fails UnpricedStep { name: "polish" }
}

test "a total that's too large is refused" {
  var rates = sample_rates()
  rates.setup.lifted = Euros.units(Int.max_value() / 2)
  expect quote_for("L L", rates).areas.size == 1
  expect quote_for("L . L", rates) fails TooLarge {}
}

test "VAT is charged on what the minimums add, and doesn't count toward them" {
  priced = quote_for("L L L L L", Rates { ..sample_rates(), vat_percent: 23 })
  expect priced.job_minimum == TopUp { minimum: 350, charged: 302.50, amount: 47.50 }
  expect priced.vat == Vat { percent: 23, charged_on: 350, amount: 80.50 }
  expect priced.total == 430.50
}

test "VAT changes no other charge" (seed: u64, vat_percent: vat.Percent) {
  job = random_job(seed)
  without = quote_for(job.map, Rates { ..job.rates, vat_percent: 0 })
  priced = quote_for(job.map, Rates { ..job.rates, vat_percent })
  expect priced.vat.charged_on == without.total
  expect Quote { ..priced, vat: without.vat, total: without.total } == without
}

test "a total that's too large only with its VAT is refused" {
  var rates = Rates { ..sample_rates(), vat_percent: 100 }
  rates.site_minimum = Euros.units(Int.max_value() / 2)
  expect quote_for("C", rates).total.units == Int.max_value() - 1
  rates.site_minimum += 0.01
  expect quote_for("C", rates) fails TooLarge {}
}
