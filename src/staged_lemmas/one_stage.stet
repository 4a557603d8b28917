// Why one stage with every area costs what the ordinary quote does. It gets all the orders, so it
// fires the same loads, and then it has the same areas and trials to add up.
part of staged_quote

// Whether these are the panel's ordinary quote and its orders, as far as the stages rely on that.
spec fn is_whole_job(ordinary: Quote, orders: [Order], panel: Panel, rates: Rates) -> Bool {
  ordinary.adds_up(rates)
    and (every tile: Position {
      ordinary.areas.sum(area => area.tiles.count_of(tile))
        == if panel.at(tile).needs_work() { 1 } else { 0 }
    })
    and has_one_for_each_pattern(ordinary.color_trials, panel, rates)
    and are_all_orders(orders, panel, rates)
    and orders.size <= Size.max_items()
    and kiln.plan(orders, rates.kiln) returns _
    and ordinary.kiln_loads == kiln.plan(orders, rates.kiln)
    and kiln.by_tile(ordinary.kiln_loads) returns _
    and every area in ordinary.areas { area.has_its_share_of(kiln.by_tile(ordinary.kiln_loads)) }
}

spec fn has_every_area(stage_of: Schedule, ordinary: Quote) -> Bool {
  every area in 1..=ordinary.areas.size { stage_of.has(area) }
}

spec fn is_all_in_one_stage(job: Job) -> Bool {
  job.divided.stages.size == 1 and has_every_area(job.stage_of, job.ordinary)
}

proof fn one_stage_gets_all_the_work(job: Job) {
  require is_divided(job), is_all_in_one_stage(job)

  spec work = job.divided.stages[0]
  claim work.areas == range_list(1, job.ordinary.areas.size + 1)
  claim work.orders == job.orders
  claim work.trials == job.ordinary.color_trials

  spec made_in = job.divided.made_in
  filter_all(range_list(1, job.ordinary.areas.size + 1), number => job.stage_of.get(number) == 1)
  prove every order in job.orders { made_in.get(order.pattern) == 1 }
  filter_all(
    job.orders,
    order => stage_at(order.tile, job.divided.area_of, job.stage_of) is not none,
  )
  color_trials.orders_cover_patterns(job.orders, job.panel, job.rates)
  prove every trial in job.ordinary.color_trials { made_in.get(trial.pattern) == 1 }
}

proof fn one_stage_costs_the_same(job: Job) {
  require is_divided(job), is_whole_job(job.ordinary, job.orders, job.panel, job.rates)
  require can_be_priced(job.divided, job.ordinary.areas, job.rates)
  claim if is_all_in_one_stage(job)
      and stage_quotes.price_one(1, job.divided, job.ordinary.areas, job.rates, 0) returns stage {
    stage.total == job.ordinary.total
  }

  if is_all_in_one_stage(job)
      and stage_quotes.price_one(1, job.divided, job.ordinary.areas, job.rates, 0) returns stage {
    one_stage_gets_all_the_work(job)
    spec work = job.divided.stages[0]
    prove every ahead in stage.made_ahead { work.areas[ahead.area - 1] == ahead.area }
    prove stage.made_ahead.size == 0
    prove stage.areas.map(area => area.quote) == job.ordinary.areas
  }
}
