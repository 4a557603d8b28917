// Prices the restoration of a panel in stages.
part staged_lemmas

import ./area_quotes { AreaQuote, are_numbered_by }
import ./color_trials { has_one_for_each_pattern }
import ./division { Division, are_first_stages, stage_at }
import ./kiln { Replica, fires_patterns_together, places_for, wastes_no_firing }
import ./money { Price, TooLarge }
import ./panel { Panel, Position }
import ./quote { Quote }
import ./rates { Rates }
import ./replicas { Order, is_marked_for, needs_replica }
import ./schedule { BadStage, Choice, Schedule, are_valid, asks_for }
import ./stage_quotes { Stage, are_priced_in_turn, can_be_priced, is_well_formed }
import ./vat { Percent, Vat }

pub data StagedQuote {
  ordinary: Quote,  // The whole panel at once, which gives the areas their numbers.
  stages: List<Stage>,
  vat: Vat,             // The sum of the stages' VAT, which is rounded for each of them.
  total: Price,         // This includes the VAT.
  in_one_stage: Price,  // What the same areas would cost, with VAT, if none had to wait.
  areas_not_quoted: List<Int>,
}

spec fn times_listed(stage: Stage, number: Int) -> Int {
  stage.areas.count(area => area.number == number)
}

spec fn works_on(stage: Stage, tile: Position) -> Bool {
  any area in stage.areas { area.quote.tiles.has(tile) }
}

spec fn has_trial(stage: Stage, pattern: Text) -> Bool {
  any trial in stage.color_trials { trial.pattern == pattern }
}

// Each stage lists just the areas that she asked for, once.
spec fn StagedQuote.is_as_chosen(self, choices: [Choice]) -> Bool {
  methods = @ordinary.areas.map(area => area.method)
  @stages.size == choices.size and every index, stage in @stages {
    every number: Int {
      times_listed(stage, number)
        == if asks_for(choices[index], choices, methods, number) { 1 } else { 0 }
    }
  }
}

// An area is either charged for in one stage, or else said not to be quoted.
spec fn StagedQuote.has_each_area_once(self) -> Bool {
  every number: Int {
    @stages.sum(stage => times_listed(stage, number)) + @areas_not_quoted.count_of(number)
      == if 1 <= number <= @ordinary.areas.size { 1 } else { 0 }
  }
}

// A replica for a quoted area is charged once, and has one place in the kiln. No other tile has
// either.
spec fn charge_each_replica_once(stages: [Stage], panel: Panel) -> Bool {
  every tile: Position {
    is_wanted = needs_replica(panel.at(tile)) and any stage in stages { works_on(stage, tile) }
    stages.sum(stage => stage.replicas_charged(tile)) == (if is_wanted { 1 } else { 0 })
      and stages.sum(stage => places_for(stage.kiln_loads, tile)) == (if is_wanted { 1 } else { 0 })
  }
}

// No stage has to set a replica that hasn't been fired yet.
spec fn fire_in_time(stages: [Stage], panel: Panel) -> Bool {
  every index, stage in stages {
    every tile: Position {
      if works_on(stage, tile) and needs_replica(panel.at(tile)) {
        any at in 0..=index { places_for(stages[at].kiln_loads, tile) > 0 }
      }
    }
  }
}

// A stage fires only what she marked, and only patterns whose trial it pays. It pays a trial, at
// her price, only for a pattern that its own areas need.
spec fn makes_what_it_tries(stage: Stage, panel: Panel, rates: Rates) -> Bool {
  (every load in stage.kiln_loads {
    every replica in load.replicas {
      replica.order().is_as_marked(panel, rates) and has_trial(stage, replica.pattern)
    }
  })
    and every trial in stage.color_trials {
      (rates.patterns.get(trial.pattern) is some(pattern) and trial.price == pattern.color_trial)
        and any tile: Position {
          works_on(stage, tile) and is_marked_for(panel.at(tile), trial.pattern)
        }
    }
}

spec fn repeat_no_trial(stages: [Stage]) -> Bool {
  every pattern: Text {
    stages.sum(stage => stage.color_trials.count(trial => trial.pattern == pattern)) <= 1
  }
}

// Each stage pays for just its own loads, whose numbers run on from the stages before it.
spec fn pay_for_their_loads(stages: [Stage], rates: Rates) -> Bool {
  every index, stage in stages {
    stage.fires_what_it_charges(rates, stages[..index].sum(done => done.kiln_loads.size))
  }
}

pub fn price(panel: Panel, rates: Rates, choices: [Choice]) -> StagedQuote {
  claim never panics

  // The map and the rates are checked as for an ordinary quote, and then the stages are.
  claim if succeeds {
    quote.price(panel, rates) returns whole and whole == result.ordinary
  }

  claim if quote.price(panel, rates) returns whole {
    if are_valid(choices, whole.areas.map(area => area.method)) {
      succeeds or fails TooLarge
    } else {
      fails BadStage
    }
  }

  claim if succeeds { result.is_as_chosen(choices) }
  claim if succeeds { result.has_each_area_once() }
  claim if succeeds {
    every stage in result.stages { stage.has_ordinary_work(result.ordinary.areas) }
  }

  claim if succeeds { charge_each_replica_once(result.stages, panel) }
  claim if succeeds { fire_in_time(result.stages, panel) }
  claim if succeeds { pay_for_their_loads(result.stages, rates) }
  claim if succeeds {
    every stage in result.stages { makes_what_it_tries(stage, panel, rates) }
  }

  claim if succeeds { repeat_no_trial(result.stages) }
  claim if succeeds {
    every stage in result.stages {
      fires_patterns_together(stage.kiln_loads, rates.kiln)
        and wastes_no_firing(stage.kiln_loads, rates.kiln)
    }
  }

  claim if succeeds {
    every stage in result.stages { stage.adds_up(rates) }
  }

  claim if succeeds {
    result.total.units == result.stages.sum(stage => stage.total.units)
  }

  // The whole job's VAT is what the stages charge, and none is added on top of theirs.
  claim if succeeds {
    result.vat.percent == rates.vat_percent
      and result.vat.charged_on.units == result.stages.sum(stage => stage.vat.charged_on.units)
      and result.vat.amount.units == result.stages.sum(stage => stage.vat.amount.units)
      and result.vat.makes(result.total)
  }

  // However the work is divided, rounding moves that by no more than half a cent for each stage.
  claim if succeeds {
    excess = result.vat.amount.units * 100 - result.vat.charged_on.units * rates.vat_percent
    excess.abs() <= 50 * result.stages.size
  }

  // One stage with every area costs what the ordinary quote does.
  claim if succeeds and result.areas_not_quoted.is_empty() {
    result.in_one_stage == result.ordinary.total
      and (choices.size != 1 or result.total == result.ordinary.total)
  }

  // This says enough to show that VAT changes nothing else.
  claim if succeeds {
    stage_of = schedule.assign(choices, result.ordinary.areas.map(area => area.method))
    divided =
      division.divide(result.ordinary, replicas.orders(panel, rates), stage_of, choices.size)
    are_priced_in_turn(result.stages, divided, result.ordinary.areas, rates)
  }

  ordinary = quote.price(panel, rates)
  stage_of = schedule.assign(choices, ordinary.areas.map(area => area.method))
  orders = replicas.orders(panel, rates)
  divided = division.divide(ordinary, orders, stage_of, choices.size)
  spec job = Job { panel, rates, ordinary, orders, stage_of, divided }
  proof work_can_be_priced(job)
  stages = stage_quotes.price_all(divided, ordinary.areas, rates)

  proof stages_do_their_work(job, stages)
  proof areas_are_listed_once(job, stages)
  proof replicas_are_fired_once(job, stages)
  proof trials_are_made_once(job, stages)
  proof one_stage_costs_the_same(job)
  proof totals_are_with_vat(stages)
  proof rounding_stays_small(stages, rates.vat_percent)
  StagedQuote {
    vat: vat_of_all(stages, rates.vat_percent),
    total: money.total(stages.map(stage => stage.total)),
    in_one_stage: cost_in_one_stage(proof_only(panel), rates, ordinary, orders, stage_of),
    areas_not_quoted: left_out(stage_of, ordinary.areas.size),
    ordinary,
    stages,
  }
}

// Each stage is the same as it would be without VAT, apart from its VAT and its total.
pub proof fn vat_changes_no_stage(panel: Panel, rates: Rates, choices: [Choice]) {
  claim if price(panel, rates, choices) returns priced
      and price(panel, Rates { ..rates, vat_percent: 0 }, choices) returns without {
    priced.stages.size == without.stages.size
      and every index, plain in without.stages { priced.stages[index].only_adds_vat_to(plain) }
  }

  spec untaxed = Rates { ..rates, vat_percent: 0 }
  if price(panel, rates, choices) returns priced
      and price(panel, untaxed, choices) returns without {
    quote.vat_changes_no_charge(panel, rates)
    spec stage_of = schedule.assign(choices, priced.ordinary.areas.map(area => area.method))
    spec orders = replicas.orders(panel, rates)
    prove priced.ordinary.areas == without.ordinary.areas
    prove orders == replicas.orders(panel, untaxed)
    spec divided = division.divide(priced.ordinary, orders, stage_of, choices.size)
    prove identical(divided, division.divide(without.ordinary, orders, stage_of, choices.size))
    prove are_priced_in_turn(priced.stages, divided, priced.ordinary.areas, rates)
    prove are_priced_in_turn(without.stages, divided, priced.ordinary.areas, untaxed)
    vat_changes_no_visit(priced.stages, without.stages, divided, priced.ordinary.areas, rates)
  }
}

pub fn price_by_numbers(panel: Panel, rates: Rates, stages: [List<Int>]) -> StagedQuote {
  price(panel, rates, schedule.by_numbers(stages))
}

// Each stage is invoiced separately, so the whole job's VAT isn't rounded afresh.
fn vat_of_all(stages: [Stage], percent: Percent) -> Vat {
  Vat {
    percent,
    charged_on: money.total(stages.map(stage => stage.vat.charged_on)),
    amount: money.total(stages.map(stage => stage.vat.amount)),
  }
}

// Prices the quoted areas again, as a single stage. The ordinary quote's total wouldn't do, since
// it includes any areas that are left out, and their replicas change the loads.
fn cost_in_one_stage(
  panel: ProofOnly<Panel>,
  rates: Rates,
  ordinary: Quote,
  orders: [Order],
  stage_of: Schedule,
) -> Price {
  proved require is_whole_job(ordinary, orders, panel, rates)
  proved require every area, _ in stage_of { 1 <= area <= ordinary.areas.size }
  claim if succeeds and has_every_area(stage_of, ordinary) { result == ordinary.total }

  together = all_at_once(stage_of)
  divided = division.divide(ordinary, orders, together, 1)
  spec job = Job { panel, rates, ordinary, orders, stage_of: together, divided }
  proof work_can_be_priced(job)
  stage = stage_quotes.price_one(1, divided, ordinary.areas, rates, fired_before: 0)
  proof one_stage_costs_the_same(job)
  stage.total
}

fn all_at_once(stage_of: Schedule) -> Schedule {
  claim every area: Int {
    result.get(area) == if stage_of.has(area) { 1 } else { none }
  }

  var together = Map<Int, Int>()
  for area, _ in stage_of { together[area] = 1 }
  together
}

// Lists the areas that are in no stage.
fn left_out(stage_of: Schedule, area_count: Size) -> List<Int> {
  claim every number: Int {
    result.count_of(number)
      == if 1 <= number <= area_count and not stage_of.has(number) { 1 } else { 0 }
  }

  numbers = List.filled_by(area_count, index => index + 1)
  prove numbers == range_list(1, area_count + 1)
  proof each_number_once(area_count, number => not stage_of.has(number))
  numbers.filter(number => not stage_of.has(number))
}
