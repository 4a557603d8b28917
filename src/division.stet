// Divides the work of an ordinary quote among the stages.
import ./area_quotes
import ./color_trials { ColorTrial }
import ./panel { Position }
import ./quote { Quote }
import ./replicas { Order }
import ./schedule { Schedule }

// What's done in one stage. Each list is in the order that it has in the whole job.
pub data Work { areas: List<Int>, orders: List<Order>, trials: List<ColorTrial> }

pub data Division {
  stages: List<Work>,
  area_of: Map<Position, Int>,  // The number of each damaged tile's area.
  made_in: Map<Text, Int>,      // The stage that makes each pattern, if any needs it.
}

// Whether each pattern that's wanted is made in the first stage that wants it, and no other is
// made.
pub spec fn are_first_stages(
  made_in: Map<Text, Int>,
  orders: [Order],
  area_of: Map<Position, Int>,
  schedule: Schedule,
) -> Bool {
  (every order in orders {
    if stage_at(order.tile, area_of, schedule) is some(stage) {
      made_in.get(order.pattern) is some(first) and first <= stage
    }
  })
    and every pattern, first in made_in {
      any order in orders {
        order.pattern == pattern and stage_at(order.tile, area_of, schedule) == first
      }
    }
}

pub spec fn Division.gives_out(
  self,
  stage: Int,
  work: Work,
  ordinary: Quote,
  orders: [Order],
  schedule: Schedule,
) -> Bool {
  work.areas
      == range_list(1, ordinary.areas.size + 1).filter(number => schedule.get(number) == stage)
    and work.orders
      == orders
        .filter(order => stage_at(order.tile, @area_of, schedule) is not none)
        .filter(order => @made_in.get(order.pattern) == stage)
    and work.trials == ordinary.color_trials.filter(trial => @made_in.get(trial.pattern) == stage)
}

pub fn divide(ordinary: Quote, orders: [Order], schedule: Schedule, stage_count: Size) -> Division {
  proved require every _, stage in schedule { 1 <= stage <= stage_count }
  claim never panics
  claim result.stages.sum(work => work.orders.size) <= orders.size
  claim identical(result.area_of, area_quotes.numbers_by_tile(ordinary.areas))
  claim every tile: Position {
    result.area_of.has(tile) == (ordinary.areas.sum(area => area.tiles.count_of(tile)) > 0)
  }

  claim are_first_stages(result.made_in, orders, result.area_of, schedule)
  claim result.stages.size == stage_count
  claim every index, work in result.stages {
    result.gives_out(index + 1, work, ordinary, orders, schedule)
  }

  area_of = area_quotes.numbers_by_tile(ordinary.areas)
  quoted = orders.filter(order => stage_at(order.tile, area_of, schedule) is not none)
  made_in = first_stages(quoted, area_of, schedule)

  numbers = List.filled_by(ordinary.areas.size, index => index + 1)
  prove numbers == range_list(1, ordinary.areas.size + 1)
  areas = by_stage(numbers, stage_count, number => schedule.get(number))
  made = by_stage(quoted, stage_count, order => made_in.get(order.pattern))
  trials = by_stage(ordinary.color_trials, stage_count, trial => made_in.get(trial.pattern))
  stages = List.filled_by(stage_count, at => Work {
    areas: areas[at],
    orders: made[at],
    trials: trials[at],
  })

  prove stages.map(work => work.orders) == made

  // These keep the proof short enough for a program that has this library as a package.
  prove every index, work in stages {
    work.areas == numbers.filter(number => schedule.get(number) == index + 1)
  }

  prove every index, work in stages {
    work.orders == quoted.filter(order => made_in.get(order.pattern) == index + 1)
  }

  prove every index, work in stages {
    work.trials == ordinary.color_trials.filter(trial => made_in.get(trial.pattern) == index + 1)
  }

  Division { stages, area_of, made_in }
}

// Gives each stage its items, in one pass however many stages there are.
inline fn by_stage<T: Copy>(
  items: [T],
  stage_count: Size,
  stage_of: fn(T) -> Int?,
) -> List<List<T>> {
  proved require every item in items {
    if stage_of(item) is some(stage) { 1 <= stage <= stage_count }
  }

  claim result.size == stage_count and result.sum(own => own.size) <= items.size
  claim every index, own in result {
    identical(own, items.filter(item => stage_of(item) == index + 1))
  }

  var lists = List.filled_by(stage_count, _ => List<T>())
  for at, item in items {
    invariant lists.size == stage_count and lists.sum(own => own.size) <= at
    invariant every index, own in lists {
      identical(own, items[..at].filter(it => stage_of(it) == index + 1))
    }

    if stage_of(item) is some(stage) { lists[stage - 1].push(item) }
  }

  lists
}

// The stage that works on this tile, if one does.
pub fn stage_at(tile: Position, area_of: Map<Position, Int>, schedule: Schedule) -> Int? {
  schedule.get(try area_of.get(tile))
}

// Colors have to match, so a pattern is made all at once, in the first stage that needs it.
fn first_stages(
  orders: [Order],
  area_of: Map<Position, Int>,
  schedule: Schedule,
) -> Map<Text, Int> {
  claim are_first_stages(result, orders, area_of, schedule)

  var made_in = Map<Text, Int>()
  for index, order in orders {
    invariant are_first_stages(made_in, orders[..index], area_of, schedule)

    stage = stage_at(order.tile, area_of, schedule) else continue
    made_in[order.pattern] = min(stage, made_in.get(order.pattern) else stage)
  }

  made_in
}
