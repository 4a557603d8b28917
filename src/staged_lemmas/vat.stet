// Why VAT changes no other charge of a stage, and why the stages' VAT adds up.
part of staged_quote

// Each stage is the same as it would be without VAT, apart from its VAT and its total.
pub proof fn vat_changes_no_stage(panel: Panel, rates: Rates, choices: [Choice]) {
  claim if price(panel, rates, choices) returns priced
      and price(panel, Rates { ..rates, vat_percent: 0 }, choices) returns without {
    priced.stages.size == without.stages.size
      and every index, plain in without.stages { only_adds_vat(priced.stages[index], plain) }
  }

  spec untaxed = Rates { ..rates, vat_percent: 0 }
  if price(panel, rates, choices) returns priced
      and price(panel, untaxed, choices) returns without {
    quote.vat_changes_no_charge(panel, rates)
    spec stage_of = schedule.assign(choices, priced.ordinary.areas.map(area => area.method))
    spec orders = replicas.orders(panel, rates)

    // VAT changes neither the areas nor the orders.
    prove priced.ordinary.areas == without.ordinary.areas
    prove orders == replicas.orders(panel, untaxed)
    spec divided = division.divide(priced.ordinary, orders, stage_of, choices.size)

    // So the work is divided in the same way with VAT as without it.
    prove identical(divided, division.divide(without.ordinary, orders, stage_of, choices.size))
    prove are_priced_in_turn(priced.stages, divided, priced.ordinary.areas, rates)
    prove are_priced_in_turn(without.stages, divided, priced.ordinary.areas, untaxed)
    vat_changes_none_in_turn(priced.stages, without.stages, divided, priced.ordinary.areas, rates)
  }
}

// Whether one stage is the other, with VAT added and nothing else changed.
spec fn only_adds_vat(taxed: Stage, plain: Stage) -> Bool {
  Stage { ..taxed, vat: plain.vat, total: plain.total } == plain
    and taxed.vat.charged_on == plain.total
}

// VAT leaves the loads alone, so each stage begins at the same load with it as without it.
proof fn vat_changes_none_in_turn(
  priced: [Stage],
  without: [Stage],
  divided: Division,
  ordinary_areas: [AreaQuote],
  rates: Rates,
) {
  require priced.size == without.size, are_priced_in_turn(priced, divided, ordinary_areas, rates)
  require are_priced_in_turn(without, divided, ordinary_areas, Rates { ..rates, vat_percent: 0 })
  claim every index, plain in without { only_adds_vat(priced[index], plain) }
  claim priced.sum(done => done.kiln_loads.size) == without.sum(done => done.kiln_loads.size)

  if priced.size > 0 {
    spec last = priced.size - 1
    vat_changes_none_in_turn(priced[..last], without[..last], divided, ordinary_areas, rates)
    spec fired = priced[..last].sum(done => done.kiln_loads.size)
    vat_changes_no_charge(last + 1, divided, ordinary_areas, rates, fired)
  }
}

proof fn vat_changes_no_charge(
  stage: Int,
  divided: Division,
  ordinary_areas: [AreaQuote],
  rates: Rates,
  fired: Size,
) {
  require can_be_priced(divided, ordinary_areas, rates), 1 <= stage <= divided.stages.size

  spec untaxed = Rates { ..rates, vat_percent: 0 }
  claim if stage_quotes.price_one(stage, divided, ordinary_areas, rates, fired) returns priced
      and stage_quotes.price_one(stage, divided, ordinary_areas, untaxed, fired) returns plain {
    only_adds_vat(priced, plain)
  }
}

// Each stage's VAT is rounded by up to half a cent, and is the rest of its total.
proof fn vat_adds_up_over_stages(stages: [Stage], percent: Percent) {
  require every stage in stages {
    stage.vat.is_added_to(stage.vat.charged_on.units, percent, stage.total)
  }

  spec before_vat = stages.sum(stage => stage.vat.charged_on.units)
  spec tax = stages.sum(stage => stage.vat.amount.units)
  claim stages.sum(stage => stage.total.units) == before_vat + tax
  claim (tax * 100 - before_vat * percent).abs() <= 50 * stages.size

  if stages.size > 0 { vat_adds_up_over_stages(stages[..stages.size - 1], percent) }
}
