// Prices the restoration of a panel in stages. It divides the work of the ordinary quote among
// them, and then prices each as a visit of its own.
part staged_rules, staged_lemmas/division_of_work, staged_lemmas/one_stage, staged_lemmas/vat

import ./area_quotes { AreaQuote, are_numbered_by }
import ./color_trials { has_one_for_each_pattern }
import ./division { Division, are_first_stages, stage_at }
import ./kiln { fires_patterns_together, places_for, wastes_no_firing }
import ./money { Price, TooLarge }
import ./panel { Panel, Position }
import ./quote { Quote }
import ./rates { Rates }
import ./replicas { Order, is_marked_for, needs_replica }
import ./schedule { BadStage, Choice, Schedule, are_valid, asks_for }
import ./stage_quotes { Stage, are_priced_in_turn, can_be_priced, is_well_formed }
import ./vat { Percent, Vat }

pub data StagedQuote {
  ordinary: Quote,  // The whole panel at once, which gives the areas their numbers.
  stages: List<Stage>,
  vat: Vat,             // The sum of the stages' VAT, which is rounded for each of them.
  total: Price,         // This includes the VAT.
  in_one_stage: Price,  // What the same areas would cost, with VAT, if none had to wait.
  areas_not_quoted: List<Int>,
}

pub fn price(panel: Panel, rates: Rates, choices: [Choice]) -> StagedQuote {
  claim never panics

  // The map and the rates are checked as for an ordinary quote, and then the stages are.
  claim if succeeds {
    quote.price(panel, rates) returns whole and whole == result.ordinary
  }

  claim if quote.price(panel, rates) returns whole {
    if are_valid(choices, whole.areas.map(area => area.method)) {
      succeeds or fails TooLarge
    } else {
      fails BadStage
    }
  }

  // An area is worked on once, in the stage that she chose.
  claim if succeeds { result.is_as_chosen(choices) }
  claim if succeeds { result.has_each_area_once() }
  claim if succeeds {
    every stage in result.stages { stage.has_ordinary_work(result.ordinary.areas) }
  }

  // A pattern is tried and fired once, in time, and paid for in that stage.
  claim if succeeds { charge_each_replica_once(result.stages, panel) }
  claim if succeeds { fire_in_time(result.stages, panel) }
  claim if succeeds { pay_for_their_loads(result.stages, rates) }
  claim if succeeds {
    every stage in result.stages { makes_what_it_tries(stage, panel, rates) }
  }

  claim if succeeds { repeat_no_trial(result.stages) }
  claim if succeeds {
    every stage in result.stages {
      fires_patterns_together(stage.kiln_loads, rates.kiln)
        and wastes_no_firing(stage.kiln_loads, rates.kiln)
    }
  }

  // Each stage adds up, and the stages add up to the total.
  claim if succeeds {
    every stage in result.stages { stage.adds_up(rates) }
  }

  claim if succeeds {
    result.total.units == result.stages.sum(stage => stage.total.units)
  }

  // The whole job's VAT is what the stages charge, and none is added on top of theirs.
  claim if succeeds {
    result.vat.percent == rates.vat_percent
      and result.vat.charged_on.units == result.stages.sum(stage => stage.vat.charged_on.units)
      and result.vat.amount.units == result.stages.sum(stage => stage.vat.amount.units)
      and result.vat.makes(result.total)
  }

  // However the work is divided, rounding moves that by no more than half a cent for each stage.
  claim if succeeds {
    excess = result.vat.amount.units * 100 - result.vat.charged_on.units * rates.vat_percent
    excess.abs() <= 50 * result.stages.size
  }

  // One stage with every area costs what the ordinary quote does.
  claim if succeeds and result.areas_not_quoted.is_empty() {
    result.in_one_stage == result.ordinary.total
      and (choices.size != 1 or result.total == result.ordinary.total)
  }

  // This says enough to show that VAT changes nothing else.
  claim if succeeds {
    stage_of = schedule.assign(choices, result.ordinary.areas.map(area => area.method))
    divided =
      division.divide(result.ordinary, replicas.orders(panel, rates), stage_of, choices.size)
    are_priced_in_turn(result.stages, divided, result.ordinary.areas, rates)
  }

  ordinary = quote.price(panel, rates)
  stage_of = schedule.assign(choices, ordinary.areas.map(area => area.method))
  orders = replicas.orders(panel, rates)
  in_one_stage = cost_in_one_stage(proof_only(panel), rates, ordinary, orders, stage_of)

  divided = division.divide(ordinary, orders, stage_of, choices.size)
  spec job = Job { panel, rates, ordinary, orders, stage_of, divided }
  proof work_can_be_priced(job)
  stages = stage_quotes.price_all(divided, ordinary.areas, rates)

  proof stages_do_their_work(job, stages)
  proof areas_are_listed_once(job, stages)
  proof replicas_are_fired_once(job, stages)
  proof trials_are_made_once(job, stages)
  proof one_stage_costs_the_same(job)
  proof vat_adds_up_over_stages(stages, rates.vat_percent)
  StagedQuote {
    vat: vat_of_all(stages, rates.vat_percent),
    total: money.total(stages.map(stage => stage.total)),
    in_one_stage,
    areas_not_quoted: left_out(stage_of, ordinary.areas.size),
    ordinary,
    stages,
  }
}

pub fn price_by_numbers(panel: Panel, rates: Rates, stages: [List<Int>]) -> StagedQuote {
  price(panel, rates, schedule.by_numbers(stages))
}

// Each stage is invoiced separately, so the whole job's VAT isn't rounded afresh.
fn vat_of_all(stages: [Stage], percent: Percent) -> Vat {
  Vat {
    percent,
    charged_on: money.total(stages.map(stage => stage.vat.charged_on)),
    amount: money.total(stages.map(stage => stage.vat.amount)),
  }
}

// Prices the quoted areas again, as a single stage. The ordinary quote's total wouldn't do, since
// it includes any areas that are left out, and their replicas change the loads.
fn cost_in_one_stage(
  panel: ProofOnly<Panel>,
  rates: Rates,
  ordinary: Quote,
  orders: [Order],
  stage_of: Schedule,
) -> Price {
  proved require is_whole_job(ordinary, orders, panel, rates)
  proved require every area, _ in stage_of { 1 <= area <= ordinary.areas.size }
  claim if succeeds and has_every_area(stage_of, ordinary) { result == ordinary.total }

  together = all_at_once(stage_of)
  divided = division.divide(ordinary, orders, together, 1)
  spec job = Job { panel, rates, ordinary, orders, stage_of: together, divided }
  proof work_can_be_priced(job)
  stage = stage_quotes.price_one(1, divided, ordinary.areas, rates, fired_before: 0)
  proof one_stage_costs_the_same(job)
  stage.total
}

fn all_at_once(stage_of: Schedule) -> Schedule {
  claim every area: Int {
    result.get(area) == if stage_of.has(area) { 1 } else { none }
  }

  var together = Map<Int, Int>()
  for area, _ in stage_of { together[area] = 1 }
  together
}

// Lists the areas that are in no stage.
fn left_out(stage_of: Schedule, area_count: Size) -> List<Int> {
  claim every number: Int {
    result.count_of(number)
      == if 1 <= number <= area_count and not stage_of.has(number) { 1 } else { 0 }
  }

  numbers = List.filled_by(area_count, index => index + 1)
  prove numbers == range_list(1, area_count + 1)
  proof each_number_once(area_count, number => not stage_of.has(number))
  numbers.filter(number => not stage_of.has(number))
}
