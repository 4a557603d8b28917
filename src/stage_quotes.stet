// Prices each stage of the work, once it has been divided. A stage is a separate visit.
import ./area_quotes { AreaQuote, are_numbered_by }
import ./color_trials { ColorTrial }
import ./division { Division, Work }
import ./kiln {
  Load, Replica, fires_patterns_together, made_and_fired, places_for, wastes_no_firing,
}
import ./minimums { TopUp, TreatmentMinimum }
import ./money { Price }
import ./panel { Position }
import ./rates { Rates }
import ./vat { Vat }
import ./visits { Bill }

pub data Stage {
  areas: List<StagedArea>,
  made_ahead: List<MadeAhead>,
  kiln_loads: List<Load>,  // These are paid for through the replicas in the two lists above.
  color_trials: List<ColorTrial>,
  treatment_minimums: List<TreatmentMinimum>,
  job_minimum: TopUp?,
  vat: Vat,
  total: Price,  // This includes the VAT.
}

pub data StagedArea {
  number: Int,       // As in the ordinary quote.
  quote: AreaQuote,  // This has only the replicas that are made in the area's own stage.
  made_earlier: List<MadeEarlier>,
}

// An area's replicas of one pattern, which an earlier stage paid for.
pub data MadeEarlier { pattern: Text, count: Int, stage: Int }

// The replicas that a stage pays for, for an area of a later one.
pub data MadeAhead { area: Int, replicas: List<Replica> }

pub spec fn MadeAhead.cents(self) -> Int { made_and_fired(@replicas) }

pub spec fn Stage.replicas_charged(self, tile: Position) -> Int {
  @areas.sum(area => area.quote.replicas.count(replica => replica.tile == tile))
    + @made_ahead.sum(ahead => ahead.replicas.count(replica => replica.tile == tile))
}

// The replicas that a stage pays for are the ones in its loads, and they pay for every load.
pub spec fn Stage.fires_what_it_charges(self, rates: Rates, fired_before: Int) -> Bool {
  (every tile: Position { @replicas_charged(tile) == places_for(@kiln_loads, tile) })
    and (every area in @areas {
      every replica in area.quote.replicas {
        area.quote.tiles.has(replica.tile)
          and any load in @kiln_loads { load.replicas.has(replica) }
      }
    })
    and (every ahead in @made_ahead {
      every replica in ahead.replicas {
        any load in @kiln_loads { load.replicas.has(replica) }
      }
    })
    and every index, load in @kiln_loads {
      load.is_paid_and_fits(fired_before + index + 1, rates.kiln) and load.is_shared_evenly()
    }
}

// Each area has the setup and treatments that it has in the ordinary quote.
pub spec fn Stage.has_ordinary_work(self, ordinary_areas: [AreaQuote]) -> Bool {
  every area in @areas {
    1 <= area.number <= ordinary_areas.size
      and area.quote.has_work_of(ordinary_areas[area.number - 1])
  }
}

internal spec fn Stage.bill(self) -> Bill {
  Bill {
    treatment_minimums: @treatment_minimums,
    job_minimum: @job_minimum,
    vat: @vat,
    total: @total,
  }
}

pub spec fn Stage.adds_up(self, rates: Rates) -> Bool {
  made_ahead = @made_ahead.sum(ahead => ahead.cents())
  @bill().adds_up(@areas.map(area => area.quote), @color_trials, rates, made_ahead)
}

// Whether a stage has just these areas and trials, and fires just these orders, by the kiln's
// rules.
internal spec fn Stage.carries_out(self, work: Work, rates: Rates) -> Bool {
  @areas.map(area => area.number) == work.areas
    and @color_trials == work.trials
    and (every tile: Position {
      places_for(@kiln_loads, tile) == work.orders.count(order => order.tile == tile)
    })
    and (every load in @kiln_loads {
      every replica in load.replicas { work.orders.has(replica.order()) }
    })
    and wastes_no_firing(@kiln_loads, rates.kiln)
    and fires_patterns_together(@kiln_loads, rates.kiln)
}

// Whether the work names each of its areas and replicas once, and each replica is for some area.
pub spec fn is_well_formed(work: Work, area_of: Map<Position, Int>, area_count: Int) -> Bool {
  (every number in work.areas { 1 <= number <= area_count })
    and (every number: Int { work.areas.count_of(number) <= 1 })
    and (every tile: Position {
      work.orders.count(order => order.tile == tile) <= if area_of.has(tile) { 1 } else { 0 }
    })
}

// What pricing a stage relies on.
pub spec fn can_be_priced(divided: Division, ordinary_areas: [AreaQuote], rates: Rates) -> Bool {
  (every work in divided.stages { is_well_formed(work, divided.area_of, ordinary_areas.size) })
    and divided.stages.sum(work => work.orders.size) <= Size.max_items()
    and are_numbered_by(ordinary_areas, divided.area_of)
    and every area in ordinary_areas { area.adds_up(rates) }
}

// Whether each stage is the price of its own work, after the loads of the stages before it.
pub spec fn are_priced_in_turn(
  stages: [Stage],
  divided: Division,
  ordinary_areas: [AreaQuote],
  rates: Rates,
) -> Bool {
  can_be_priced(divided, ordinary_areas, rates)
    and stages.size <= divided.stages.size
    and every index, stage in stages {
      Size.of(stages[..index].sum(done => done.kiln_loads.size)) is some(fired)
        and price_one(index + 1, divided, ordinary_areas, rates, fired) returns _
        and price_one(index + 1, divided, ordinary_areas, rates, fired) == stage
    }
}

// The stages go in turn, since the numbers of their loads run on.
pub fn price_all(divided: Division, ordinary_areas: [AreaQuote], rates: Rates) -> List<Stage> {
  proved require can_be_priced(divided, ordinary_areas, rates)
  claim if succeeds {
    result.size == divided.stages.size
      and are_priced_in_turn(result, divided, ordinary_areas, rates)
  }

  var stages = List<Stage>(), fired: Size = 0
  for index in 0..divided.stages.size {
    invariant stages.size == index and fired == stages.sum(done => done.kiln_loads.size)
    invariant fired <= divided.stages[..index].sum(work => work.orders.size)

    stage = price_one(index + 1, divided, ordinary_areas, rates, fired)
    fired += stage.kiln_loads.size
    stages.push(stage)
  }

  stages
}

// Stages count from 1, and `fired_before` is how many loads the earlier ones have.
pub fn price_one(
  stage: Int,
  divided: Division,
  ordinary_areas: [AreaQuote],
  rates: Rates,
  fired_before: Size,
) -> Stage {
  proved require can_be_priced(divided, ordinary_areas, rates), 1 <= stage <= divided.stages.size

  spec given = divided.stages[stage - 1]
  claim if succeeds { result.carries_out(given, rates) }
  claim if succeeds {
    result.kiln_loads == kiln.plan(given.orders, rates.kiln, fired_before)
  }

  claim if succeeds { result.has_ordinary_work(ordinary_areas) }
  claim if succeeds { result.fires_what_it_charges(rates, fired_before) }
  claim if succeeds { result.adds_up(rates) }
  claim if succeeds { result.kiln_loads.size <= given.orders.size }
  claim if succeeds {
    every area in result.areas { area.quote.has_its_share_of(kiln.by_tile(result.kiln_loads)) }
  }

  claim if succeeds {
    every ahead in result.made_ahead {
      1 <= ahead.area <= ordinary_areas.size and not given.areas.has(ahead.area)
    }
  }

  work = divided.stages[stage - 1]
  prove is_well_formed(work, divided.area_of, ordinary_areas.size)
  kiln_loads = kiln.plan(work.orders, rates.kiln, fired_before)
  quotes = quote_areas(work.areas, ordinary_areas, kiln.by_tile(kiln_loads))
  made_ahead = for_other_areas(kiln_loads, work.areas, divided.area_of)
  prove every tile: Position {
    work.areas.sum(number => ordinary_areas[number - 1].tiles.count_of(tile))
      == if divided.area_of.get(tile) is some(number) { work.areas.count_of(number) } else { 0 }
  }

  prove every tile: Position {
    area_quotes.replicas_charged(quotes, tile)
        + made_ahead.sum(ahead => ahead.replicas.count(replica => replica.tile == tile))
      == places_for(kiln_loads, tile)
  }

  bill = visits.add_up(quotes, work.trials, rates, cost_of(made_ahead))
  Stage {
    areas: staged_areas(stage, work.areas, quotes, ordinary_areas, divided.made_in),
    made_ahead,
    kiln_loads,
    color_trials: work.trials,
    treatment_minimums: bill.treatment_minimums,
    job_minimum: bill.job_minimum,
    vat: bill.vat,
    total: bill.total,
  }
}

fn cost_of(made_ahead: [MadeAhead]) -> Price {
  claim if succeeds { result.units == made_ahead.sum(ahead => ahead.cents()) }

  var cost: Price = 0
  for ahead in made_ahead {
    cost = money.total([
      cost,
      money.total(ahead.replicas.map(replica => replica.price)),
      money.total(ahead.replicas.map(replica => replica.firing)),
    ])
  }

  cost
}

// Prices the areas that have these numbers, with only the replicas that their stage has fired.
fn quote_areas(
  numbers: [Int],
  ordinary_areas: [AreaQuote],
  fired: Map<Position, Replica>,
) -> List<AreaQuote> {
  proved require every number in numbers { 1 <= number <= ordinary_areas.size }
  proved require every tile, replica in fired { replica.tile == tile }
  claim if succeeds {
    result.size == numbers.size and every index, area in result {
      ordinary_areas[numbers[index] - 1].with_replicas(fired) returns own and area == own
    }
  }

  claim if succeeds {
    every tile: Position {
      area_quotes.replicas_charged(result, tile)
        == if fired.has(tile) {
          numbers.sum(number => ordinary_areas[number - 1].tiles.count_of(tile))
        } else {
          0
        }
    }
  }

  var quotes = List<AreaQuote>()
  for number in numbers { quotes.push(ordinary_areas[number - 1].with_replicas(fired)) }
  quotes
}

// Gives each area's quote its number, and says which of its replicas earlier stages made.
fn staged_areas(
  stage: Int,
  numbers: [Int],
  take quotes: List<AreaQuote>,
  ordinary_areas: [AreaQuote],
  made_in: Map<Text, Int>,
) -> List<StagedArea> {
  proved require quotes.size == numbers.size,
    every number in numbers { 1 <= number <= ordinary_areas.size }
  claim result.map(area => area.number) == numbers
  claim result.map(area => area.quote) == old quotes

  var areas = List<StagedArea>()
  for index, quote in take quotes {
    number = numbers[index]
    made_earlier = made_before(stage, ordinary_areas[number - 1].replicas, made_in)
    areas.push(StagedArea { number, quote, made_earlier })
  }

  areas
}

// Lists the patterns in the order of their names.
fn made_before(stage: Int, replicas: [Replica], made_in: Map<Text, Int>) -> List<MadeEarlier> {
  var found = List<MadeEarlier>()
  for pattern, group in replicas.group_by(replica => replica.pattern) {
    if made_in.get(pattern) is some(first) and first < stage {
      found.push(MadeEarlier { pattern, count: group.size, stage: first })
    }
  }

  found.sorted_by(it => it.pattern)
}

fn for_other_areas(loads: [Load], numbers: [Int], area_of: Map<Position, Int>) -> List<MadeAhead> {
  proved require every load in loads {
    every replica in load.replicas { area_of.has(replica.tile) }
  }

  claim every ahead in result {
    not numbers.has(ahead.area) and ahead.replicas.size > 0 and every replica in ahead.replicas {
      area_of.get(replica.tile) == ahead.area and any load in loads { load.replicas.has(replica) }
    }
  }

  claim every tile: Position {
    result.sum(ahead => ahead.replicas.count(replica => replica.tile == tile))
      == if area_of.get(tile) is some(area) and not numbers.has(area) {
        places_for(loads, tile)
      } else {
        0
      }
  }

  own = Set.of(numbers)
  fired = loads.flat_map(load => load.replicas)
  ahead = fired.filter(replica => not own.has(area_of[replica.tile]))
  prove every tile: Position {
    fired.count(replica => replica.tile == tile) == places_for(loads, tile)
  }

  prove every replica in fired {
    any load in loads { load.replicas.has(replica) }
  }

  prove every tile: Position {
    ahead.count(replica => replica.tile == tile)
      == if area_of.get(tile) is some(area) and not numbers.has(area) {
        fired.count(replica => replica.tile == tile)
      } else {
        0
      }
  }

  by_area(ahead, area_of)
}

// Lists the areas by number.
fn by_area(replicas: [Replica], area_of: Map<Position, Int>) -> List<MadeAhead> {
  proved require every replica in replicas { area_of.has(replica.tile) }
  claim every ahead in result {
    ahead.replicas.size > 0 and every replica in ahead.replicas {
      area_of.get(replica.tile) == ahead.area and replicas.has(replica)
    }
  }

  claim every tile: Position {
    result.sum(ahead => ahead.replicas.count(replica => replica.tile == tile))
      == replicas.count(replica => replica.tile == tile)
  }

  groups = replicas.group_by(replica => area_of[replica.tile])
  prove every tile: Position {
    groups.entry_list().sum(it => it.value.count(replica => replica.tile == tile))
      == replicas.count(replica => replica.tile == tile)
  } by {
    sum_by_groups(
      replicas,
      replica => area_of[replica.tile],
      groups,
      replica => Int(replica.tile == tile),
    )
  }

  prove every area, group in groups {
    group.size > 0
      and every replica in group { area_of.get(replica.tile) == area and replicas.has(replica) }
  }

  groups.entry_list()
    .map(it => MadeAhead { area: it.key, replicas: it.value })
    .sorted_by(it => it.area)
}
