// The rules of a quote in stages, as `price` claims them.
part of staged_quote

spec fn times_listed(stage: Stage, number: Int) -> Int {
  stage.areas.count(area => area.number == number)
}

spec fn works_on(stage: Stage, tile: Position) -> Bool {
  any area in stage.areas { area.quote.tiles.has(tile) }
}

spec fn has_trial(stage: Stage, pattern: Text) -> Bool {
  any trial in stage.color_trials { trial.pattern == pattern }
}

// Each stage lists just the areas that she asked for, once.
spec fn StagedQuote.is_as_chosen(self, choices: [Choice]) -> Bool {
  methods = @ordinary.areas.map(area => area.method)
  @stages.size == choices.size and every index, stage in @stages {
    every number: Int {
      times_listed(stage, number)
        == if asks_for(choices[index], choices, methods, number) { 1 } else { 0 }
    }
  }
}

// An area is either charged for in one stage, or else said not to be quoted.
spec fn StagedQuote.has_each_area_once(self) -> Bool {
  every number: Int {
    @stages.sum(stage => times_listed(stage, number)) + @areas_not_quoted.count_of(number)
      == if 1 <= number <= @ordinary.areas.size { 1 } else { 0 }
  }
}

// A replica for a quoted area is charged once, and has one place in the kiln. No other tile has
// either.
spec fn charge_each_replica_once(stages: [Stage], panel: Panel) -> Bool {
  every tile: Position {
    is_wanted = needs_replica(panel.at(tile)) and any stage in stages { works_on(stage, tile) }
    stages.sum(stage => stage.replicas_charged(tile)) == (if is_wanted { 1 } else { 0 })
      and stages.sum(stage => places_for(stage.kiln_loads, tile)) == (if is_wanted { 1 } else { 0 })
  }
}

// No stage has to set a replica that hasn't been fired yet.
spec fn fire_in_time(stages: [Stage], panel: Panel) -> Bool {
  every index, stage in stages {
    every tile: Position {
      if works_on(stage, tile) and needs_replica(panel.at(tile)) {
        any at in 0..=index { places_for(stages[at].kiln_loads, tile) > 0 }
      }
    }
  }
}

// A stage fires only what she marked, and only patterns whose trial it pays. It pays a trial, at
// her price, only for a pattern that its own areas need.
spec fn makes_what_it_tries(stage: Stage, panel: Panel, rates: Rates) -> Bool {
  (every load in stage.kiln_loads {
    every replica in load.replicas {
      replica.order().is_as_marked(panel, rates) and has_trial(stage, replica.pattern)
    }
  })
    and every trial in stage.color_trials {
      (rates.patterns.get(trial.pattern) is some(pattern) and trial.price == pattern.color_trial)
        and any tile: Position {
          works_on(stage, tile) and is_marked_for(panel.at(tile), trial.pattern)
        }
    }
}

spec fn repeat_no_trial(stages: [Stage]) -> Bool {
  every pattern: Text {
    stages.sum(stage => stage.color_trials.count(trial => trial.pattern == pattern)) <= 1
  }
}

// Each stage pays for just its own loads, whose numbers run on from the stages before it.
spec fn pay_for_their_loads(stages: [Stage], rates: Rates) -> Bool {
  every index, stage in stages {
    stage.fires_what_it_charges(rates, stages[..index].sum(done => done.kiln_loads.size))
  }
}
