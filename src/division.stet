// Divides the work of an ordinary quote among the stages.
import ./area_quotes
import ./color_trials { ColorTrial }
import ./panel { Position }
import ./quote { Quote }
import ./replicas { Order }
import ./schedule { Schedule }

// What's done in one stage. Each list is in the order that it has in the whole job.
pub data Work { areas: List<Int>, orders: List<Order>, trials: List<ColorTrial> }

pub data Division {
  stages: List<Work>,
  area_of: Map<Position, Int>,  // The number of each damaged tile's area.
  made_in: Map<Text, Int>,      // The stage that makes each pattern, if any needs it.
}

pub fn divide(ordinary: Quote, orders: [Order], schedule: Schedule, stage_count: Size) -> Division {
  area_of = area_quotes.numbers_by_tile(ordinary.areas)
  quoted = orders.filter(order => stage_at(order.tile, area_of, schedule) is not none)
  made_in = first_stages(quoted, area_of, schedule)

  numbers = List.filled_by(ordinary.areas.size, index => index + 1)
  areas_by_stage = numbers.group_by(number => schedule.get(number))
  orders_by_stage = quoted.group_by(order => made_in.get(order.pattern))
  trials_by_stage = ordinary.color_trials.group_by(trial => made_in.get(trial.pattern))
  stages = List.filled_by(stage_count, index => Work {
    areas: areas_by_stage.get(index + 1) else [],
    orders: orders_by_stage.get(index + 1) else [],
    trials: trials_by_stage.get(index + 1) else [],
  })

  Division { stages, area_of, made_in }
}

// The stage that works on this tile, if one does.
pub fn stage_at(tile: Position, area_of: Map<Position, Int>, schedule: Schedule) -> Int? {
  schedule.get(try area_of.get(tile))
}

// Colors have to match, so a pattern is made all at once, in the first stage that needs it.
fn first_stages(
  orders: [Order],
  area_of: Map<Position, Int>,
  schedule: Schedule,
) -> Map<Text, Int> {
  var made_in = Map<Text, Int>()
  for order in orders {
    stage = stage_at(order.tile, area_of, schedule) else continue
    made_in[order.pattern] = min(stage, made_in.get(order.pattern) else stage)
  }

  made_in
}
