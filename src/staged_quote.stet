// Prices the restoration of a panel in stages.
import ./division
import ./money { Price }
import ./panel { Panel }
import ./quote { Quote }
import ./rates { Rates }
import ./replicas { Order }
import ./schedule { Choice, Schedule }
import ./stage_quotes { Stage }

pub data StagedQuote {
  ordinary: Quote,  // The whole panel at once, which gives the areas their numbers.
  stages: List<Stage>,
  total: Price,
  in_one_stage: Price,  // What the same areas would cost if none had to wait.
  areas_not_quoted: List<Int>,
}

pub fn price(panel: Panel, rates: Rates, choices: [Choice]) -> StagedQuote {
  ordinary = quote.price(panel, rates)
  stage_of = schedule.assign(choices, ordinary.areas.map(area => area.method))
  orders = replicas.orders(panel, rates)
  stages = price_each(ordinary, orders, rates, stage_of, choices.size)
  total = money.total(stages.map(stage => stage.total))
  in_one_stage = price_each(ordinary, orders, rates, all_at_once(stage_of), 1)[0].total
  numbers = List.filled_by(ordinary.areas.size, index => index + 1)
  areas_not_quoted = numbers.filter(number => not stage_of.has(number))
  StagedQuote { ordinary, stages, total, in_one_stage, areas_not_quoted }
}

pub fn price_by_numbers(panel: Panel, rates: Rates, stages: [List<Int>]) -> StagedQuote {
  price(panel, rates, schedule.by_numbers(stages))
}

fn price_each(
  ordinary: Quote,
  orders: [Order],
  rates: Rates,
  stage_of: Schedule,
  stage_count: Size,
) -> List<Stage> {
  divided = division.divide(ordinary, orders, stage_of, stage_count)
  var stages = List<Stage>(), fired: Size = 0
  for index in 0..stage_count {
    stage = stage_quotes.price(index + 1, divided, ordinary.areas, rates, fired)
    fired += stage.kiln_loads.size
    stages.push(stage)
  }

  stages
}

fn all_at_once(stage_of: Schedule) -> Schedule {
  var together = Map<Int, Int>()
  for area, _ in stage_of { together[area] = 1 }
  together
}
