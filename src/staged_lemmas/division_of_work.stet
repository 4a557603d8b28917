// Why the rules of a quote in stages follow from how the work is divided. Each area, replica and
// trial is given to one stage, and each stage is priced for just what it's given.
part of staged_quote

// A job whose work has been divided, which is what the lemmas are about.
spec data Job {
  panel: Panel,
  rates: Rates,
  ordinary: Quote,
  orders: List<Order>,
  stage_of: Schedule,
  divided: Division,
}

spec fn are_all_orders(orders: [Order], panel: Panel, rates: Rates) -> Bool {
  (every order in orders { order.is_as_marked(panel, rates) }) and every tile: Position {
    orders.count(order => order.tile == tile) == if needs_replica(panel.at(tile)) { 1 } else { 0 }
  }
}

spec fn is_divided(job: Job) -> Bool {
  Job { panel, rates, ordinary, orders, stage_of, divided } = job
  are_all_orders(orders, panel, rates)
    and has_one_for_each_pattern(ordinary.color_trials, panel, rates)
    and are_numbered_by(ordinary.areas, divided.area_of)
    and (every tile: Position {
      if panel.at(tile).needs_work() { divided.area_of.has(tile) }
    })
    and (every area, stage in stage_of {
      1 <= area <= ordinary.areas.size and 1 <= stage <= divided.stages.size
    })
    and are_first_stages(divided.made_in, orders, divided.area_of, stage_of)
    and every index, work in divided.stages {
      divided.gives_out(index + 1, work, ordinary, orders, stage_of)
    }
}

spec fn do_their_work(job: Job, stages: [Stage]) -> Bool {
  stages.size == job.divided.stages.size and every index, stage in stages {
    stage.carries_out(job.divided.stages[index], job.rates)
      and stage.has_ordinary_work(job.ordinary.areas)
  }
}

// The stage that sets this tile, if one does.
spec fn setter(job: Job, tile: Position) -> Int? {
  stage_at(tile, job.divided.area_of, job.stage_of)
}

// The stage that makes this tile's replica, if one does.
spec fn maker(job: Job, tile: Position) -> Int? {
  if setter(job, tile) is none { return none }
  match job.panel.at(tile) {
    :beyond_repair(pattern, _) | :gap(pattern) => job.divided.made_in.get(pattern)
    :sound | :repairable(_) => none
  }
}

proof fn each_number_once(area_count: Int, keep: fn(Int) -> Bool) {
  require area_count >= 0
  claim every number: Int {
    range_list(1, area_count + 1).filter(keep).count_of(number)
      == if 1 <= number <= area_count and keep(number) { 1 } else { 0 }
  }

  if area_count > 0 { each_number_once(area_count - 1, keep) }
}

// A stage is given just its own areas, and the replicas that it makes.
proof fn work_is_well_formed(job: Job, index: Int) {
  require is_divided(job), 0 <= index < job.divided.stages.size

  spec work = job.divided.stages[index]
  claim every number: Int {
    work.areas.count_of(number) == if job.stage_of.get(number) == index + 1 { 1 } else { 0 }
  }

  claim every tile: Position {
    work.orders.count(order => order.tile == tile)
      == if maker(job, tile) == index + 1 { 1 } else { 0 }
  }

  claim is_well_formed(work, job.divided.area_of, job.ordinary.areas.size)

  prove job.divided.gives_out(index + 1, work, job.ordinary, job.orders, job.stage_of)
  each_number_once(job.ordinary.areas.size, number => job.stage_of.get(number) == index + 1)
  prove every tile: Position {
    work.orders.count(order => order.tile == tile)
      == if maker(job, tile) == index + 1 {
        job.orders.count(order => order.tile == tile)
      } else {
        0
      }
  } by {
    // This keeps the proof short enough for a program that has this library as a package.
    prove work.orders.count(order => order.tile == tile) == job.orders.count(order => {
      order.tile == tile
        and setter(job, order.tile) is not none
        and job.divided.made_in.get(order.pattern) == index + 1
    })

    count_same(
      job.orders,
      order => order.tile == tile
        and setter(job, order.tile) is not none
        and job.divided.made_in.get(order.pattern) == index + 1,
      order => order.tile == tile and maker(job, tile) == index + 1,
    )
  }
}

proof fn work_can_be_priced(job: Job) {
  require is_divided(job), job.ordinary.adds_up(job.rates)
  require job.divided.stages.sum(work => work.orders.size) <= Size.max_items()
  claim can_be_priced(job.divided, job.ordinary.areas, job.rates)

  prove every index, work in job.divided.stages {
    is_well_formed(work, job.divided.area_of, job.ordinary.areas.size)
  } by {
    work_is_well_formed(job, index)
  }
}

// This follows from what `stage_quotes.price_one` claims of each stage.
proof fn stages_do_their_work(job: Job, stages: [Stage]) {
  require stages.size == job.divided.stages.size
  require are_priced_in_turn(stages, job.divided, job.ordinary.areas, job.rates)
  claim do_their_work(job, stages)
  claim pay_for_their_loads(stages, job.rates)
  claim every stage in stages { stage.adds_up(job.rates) }
}

// What's counted only in one stage adds up to what's counted there.
proof fn sum_of_one(stages: [Stage], count: fn(Stage) -> Int, only: Int?, amount: Int) {
  require every index, stage in stages {
    count(stage) == if only == index + 1 { amount } else { 0 }
  }

  claim stages.sum(count)
    == if only is some(number) and 1 <= number <= stages.size { amount } else { 0 }

  if stages.size > 0 { sum_of_one(stages[..stages.size - 1], count, only, amount) }
}

proof fn stage_has_its_areas(job: Job, stages: [Stage], index: Int) {
  require is_divided(job), do_their_work(job, stages), 0 <= index < stages.size

  spec stage = stages[index]
  claim every number: Int {
    times_listed(stage, number) == if job.stage_of.get(number) == index + 1 { 1 } else { 0 }
  }

  claim every tile: Position { works_on(stage, tile) == (setter(job, tile) == index + 1) }

  work_is_well_formed(job, index)
  prove every number: Int {
    times_listed(stage, number) == job.divided.stages[index].areas.count_of(number)
  }

  prove every area in stage.areas { job.stage_of.get(area.number) == index + 1 }
  prove every area in stage.areas {
    every tile: Position {
      area.quote.tiles.has(tile) == (job.divided.area_of.get(tile) == area.number)
    }
  }
}

proof fn areas_are_listed_once(job: Job, stages: [Stage]) {
  require is_divided(job), do_their_work(job, stages)
  claim every index, stage in stages {
    every number: Int {
      times_listed(stage, number) == if job.stage_of.get(number) == index + 1 { 1 } else { 0 }
    }
  } by {
    stage_has_its_areas(job, stages, index)
  }

  claim every number: Int {
    stages.sum(stage => times_listed(stage, number)) == if job.stage_of.has(number) { 1 } else { 0 }
  } by {
    sum_of_one(stages, stage => times_listed(stage, number), job.stage_of.get(number), 1)
  }
}

proof fn is_made_in_time(job: Job, tile: Position) {
  require is_divided(job)
  claim if setter(job, tile) is some(stage) and needs_replica(job.panel.at(tile)) {
    maker(job, tile) is some(first) and 1 <= first <= stage <= job.divided.stages.size
  } else {
    maker(job, tile) is none
  }
}

proof fn replica_is_fired_once(job: Job, stages: [Stage], tile: Position) {
  require is_divided(job), do_their_work(job, stages), pay_for_their_loads(stages, job.rates)

  spec is_wanted = needs_replica(job.panel.at(tile))
    and any stage in stages { works_on(stage, tile) }
  claim stages.sum(stage => stage.replicas_charged(tile)) == if is_wanted { 1 } else { 0 }
  claim stages.sum(stage => places_for(stage.kiln_loads, tile)) == if is_wanted { 1 } else { 0 }
  claim every index, stage in stages {
    if works_on(stage, tile) and needs_replica(job.panel.at(tile)) {
      any at in 0..=index { places_for(stages[at].kiln_loads, tile) > 0 }
    }
  }

  is_made_in_time(job, tile)
  prove every index, stage in stages {
    works_on(stage, tile) == (setter(job, tile) == index + 1)
  } by {
    stage_has_its_areas(job, stages, index)
  }

  prove every index, stage in stages {
    places_for(stage.kiln_loads, tile) == if maker(job, tile) == index + 1 { 1 } else { 0 }
  } by {
    work_is_well_formed(job, index)
  }

  prove every stage in stages {
    stage.replicas_charged(tile) == places_for(stage.kiln_loads, tile)
  }

  sum_of_one(stages, stage => places_for(stage.kiln_loads, tile), maker(job, tile), 1)
  if maker(job, tile) is some(first) and setter(job, tile) is some(last) {
    prove places_for(stages[first - 1].kiln_loads, tile) > 0 and works_on(stages[last - 1], tile)
  }
}

proof fn replicas_are_fired_once(job: Job, stages: [Stage]) {
  require is_divided(job), do_their_work(job, stages), pay_for_their_loads(stages, job.rates)
  claim charge_each_replica_once(stages, job.panel)
  claim fire_in_time(stages, job.panel)

  prove every tile: Position {
    is_wanted = needs_replica(job.panel.at(tile)) and any stage in stages { works_on(stage, tile) }
    stages.sum(stage => stage.replicas_charged(tile)) == (if is_wanted { 1 } else { 0 })
      and stages.sum(stage => places_for(stage.kiln_loads, tile)) == (if is_wanted { 1 } else { 0 })
  } by {
    replica_is_fired_once(job, stages, tile)
  }

  prove every tile: Position {
    every index, stage in stages {
      if works_on(stage, tile) and needs_replica(job.panel.at(tile)) {
        any at in 0..=index { places_for(stages[at].kiln_loads, tile) > 0 }
      }
    }
  } by {
    // The same lemma says when each replica is fired.
    replica_is_fired_once(job, stages, tile)
  }
}

proof fn stage_has_its_trials(job: Job, stages: [Stage], index: Int) {
  require is_divided(job), do_their_work(job, stages), 0 <= index < stages.size

  spec stage = stages[index]
  claim makes_what_it_tries(stage, job.panel, job.rates)
  claim every pattern: Text {
    stage.color_trials.count(trial => trial.pattern == pattern)
      == if job.divided.made_in.get(pattern) == index + 1 {
        job.ordinary.color_trials.count(trial => trial.pattern == pattern)
      } else {
        0
      }
  }

  spec work = job.divided.stages[index]
  stage_has_its_areas(job, stages, index)
  prove job.divided.gives_out(index + 1, work, job.ordinary, job.orders, job.stage_of)
  prove stage.carries_out(work, job.rates)
  prove every order in work.orders { order.is_as_marked(job.panel, job.rates) }
  prove every order in work.orders { has_trial(stage, order.pattern) }
  prove every trial in stage.color_trials {
    job.ordinary.color_trials.has(trial) and job.divided.made_in.get(trial.pattern) == index + 1
  }

  prove every trial in stage.color_trials {
    any order in job.orders {
      order.pattern == trial.pattern and works_on(stage, order.tile)
    }
  }
}

proof fn trials_are_made_once(job: Job, stages: [Stage]) {
  require is_divided(job), do_their_work(job, stages)
  claim every index, stage in stages { makes_what_it_tries(stage, job.panel, job.rates) } by {
    stage_has_its_trials(job, stages, index)
  }

  claim repeat_no_trial(stages)

  prove every pattern: Text {
    stages.sum(stage => stage.color_trials.count(trial => trial.pattern == pattern)) <= 1
  } by {
    spec in_all = job.ordinary.color_trials.count(trial => trial.pattern == pattern)

    // The ordinary quote has at most one, and only the stage that makes the pattern gets it.
    prove in_all <= 1
    sum_of_one(
      stages,
      stage => stage.color_trials.count(trial => trial.pattern == pattern),
      job.divided.made_in.get(pattern),
      in_all,
    )
  }
}
