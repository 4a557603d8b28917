// Prices one stage of the work, which is a separate visit.
import ./area_quotes { AreaQuote }
import ./color_trials { ColorTrial }
import ./division { Division, Work }
import ./kiln { Load, Replica }
import ./minimums { TopUp, TreatmentMinimum }
import ./money { Price }
import ./panel { Position }
import ./rates { Rates }

pub data Stage {
  areas: List<StagedArea>,
  made_ahead: List<MadeAhead>,
  kiln_loads: List<Load>,  // These are paid for through the replicas in the two lists above.
  color_trials: List<ColorTrial>,
  treatment_minimums: List<TreatmentMinimum>,
  job_minimum: TopUp?,
  total: Price,
}

pub data StagedArea {
  number: Int,       // As in the ordinary quote.
  quote: AreaQuote,  // This has only the replicas that are made in the area's own stage.
  made_earlier: List<MadeEarlier>,
}

// An area's replicas of one pattern, which an earlier stage paid for.
pub data MadeEarlier { pattern: Text, count: Int, stage: Int }

// The replicas that a stage pays for, for an area of a later one.
pub data MadeAhead { area: Int, replicas: List<Replica> }

// `ordinary` has all the areas of the ordinary quote.
pub fn price(
  stage: Int,
  division: Division,
  ordinary: [AreaQuote],
  rates: Rates,
  fired_before: Size,
) -> Stage {
  work = division.stages[stage - 1]
  kiln_loads = kiln.plan(work.orders, rates.kiln, fired_before)
  areas = own_areas(stage, work.areas, ordinary, kiln.by_tile(kiln_loads), division.made_in)
  made_ahead = for_other_areas(kiln_loads, work.areas, division.area_of)
  treatment_minimums = minimums.for_treatments(areas.flat_map(area => area.quote.treatments), rates)
  ahead = made_ahead.flat_map(it => it.replicas)
  charged = money.total([
    money.total(areas.map(area => area.quote.total)),
    money.total(ahead.map(replica => replica.price)),
    money.total(ahead.map(replica => replica.firing)),
    money.total(work.trials.map(trial => trial.price)),
    money.total(treatment_minimums.map(minimum => minimum.top_up.amount)),
  ])

  job_minimum = if areas.is_empty() { none } else { minimums.top_up(charged, rates.site_minimum) }
  total = job_minimum?.minimum else charged
  Stage {
    areas,
    made_ahead,
    kiln_loads,
    color_trials: work.trials,
    treatment_minimums,
    job_minimum,
    total,
  }
}

fn own_areas(
  stage: Int,
  numbers: [Int],
  ordinary: [AreaQuote],
  fired: Map<Position, Replica>,
  made_in: Map<Text, Int>,
) -> List<StagedArea> {
  var areas = List<StagedArea>()
  for number in numbers {
    area = ordinary[number - 1]
    made_earlier = made_before(stage, area.replicas, made_in)
    areas.push(StagedArea { number, quote: area.with_replicas(fired), made_earlier })
  }

  areas
}

// Lists the patterns in the order of their names.
fn made_before(stage: Int, replicas: [Replica], made_in: Map<Text, Int>) -> List<MadeEarlier> {
  var found = List<MadeEarlier>()
  for pattern, group in replicas.group_by(replica => replica.pattern) {
    if made_in.get(pattern) is some(first) and first < stage {
      found.push(MadeEarlier { pattern, count: group.size, stage: first })
    }
  }

  found.sorted_by(it => it.pattern)
}

// Lists the areas by number.
fn for_other_areas(loads: [Load], numbers: [Int], area_of: Map<Position, Int>) -> List<MadeAhead> {
  own = Set.of(numbers)
  var found = List<MadeAhead>()
  for area, replicas in loads
      .flat_map(load => load.replicas)
      .group_by(replica => area_of[replica.tile]) {
    if not own.has(area) { found.push(MadeAhead { area, replicas }) }
  }

  found.sorted_by(it => it.area)
}
