// Decides which stage of the work each area is in.
import ./areas { Method }

// The areas with these numbers, from the first to the last.
pub data Range { first: Int, last: Int } where first <= last

// What she asks for in one stage.
pub type Choice = numbered(List<Range>) | lifted | rest

// Gives the stage of each area that's in one. Areas and stages both count from 1.
pub type Schedule = Map<Int, Int>

pub data BadStage { stage: Int, reason: Reason }

pub type Reason =
  | malformed
  | number_too_large
  | backward_range(first: Int, last: Int)
  | no_such_area(area: Int, area_count: Int)
  | given_twice(area: Int, first_stage: Int)
  | no_area
  | second_rest(first_stage: Int)

pub BadStage is Shown {
  fn text(self) -> Text {
    why: Text = match @reason {
      :malformed => "expected lifted, rest, or areas such as 1,4-6"
      :number_too_large => "no area has so large a number"
      :backward_range(first, last) => "the range {first}-{last} runs backward"
      :no_such_area(area, area_count) =>
        "there's no area {area}, as the panel has {area_count.with_noun("area", "areas")}"
      :given_twice(area, first_stage) => "area {area} is already in stage {first_stage}"
      :no_area => "it has no area"
      :second_rest(first_stage) => "stage {first_stage} already has the rest"
    }

    "stage {@stage}: {why}"
  }
}

spec fn count_in(ranges: [Range], area: Int) -> Int {
  ranges.count(range => range.first <= area <= range.last)
}

// How many times a choice gives this area, by its number or as a lifted one.
spec fn times_given(choice: Choice, methods: [Method], area: Int) -> Int {
  claim result >= 0

  match choice {
    :numbered(ranges) => count_in(ranges, area)
    :lifted => if methods.get(area - 1) == :lifted { 1 } else { 0 }
    :rest => 0
  }
}

// Whether she wants this area in the stage that has this choice, which is one of `choices`.
pub spec fn asks_for(choice: Choice, choices: [Choice], methods: [Method], area: Int) -> Bool {
  if choice is :rest {
    1 <= area <= methods.size and choices.sum(it => times_given(it, methods, area)) == 0
  } else {
    times_given(choice, methods, area) > 0
  }
}

// No area is given twice or doesn't exist, every stage has one, and only one has the rest.
pub spec fn are_valid(choices: [Choice], methods: [Method]) -> Bool {
  (every area: Int {
    choices.sum(it => times_given(it, methods, area))
      <= if 1 <= area <= methods.size { 1 } else { 0 }
  })
    and (every choice in choices {
      any area: Int { asks_for(choice, choices, methods, area) }
    })
    and choices.count(choice => choice is :rest) <= 1
}

// Reads a value for each stage, such as "1,4-6", "lifted" or "rest".
pub fn parse(values: [Text]) -> List<Choice> {
  var choices = List<Choice>()
  for index, value in values {
    choices.push(parse_choice(value) catch reason { fail BadStage { stage: index + 1, reason } })
  }

  choices
}

fn parse_choice(value: Str) -> Choice {
  match value {
    "lifted" => :lifted
    "rest" => :rest
    else => :numbered(value.split(',').map(part => parse_range(part)))
  }
}

fn parse_range(text: Str) -> Range {
  (start, end) = text.cut('-')
  first = parse_number(start)
  last = parse_number(end else start)
  if first > last { fail Reason.backward_range(first, last) }
  Range { first, last }
}

fn parse_number(text: Str) -> Int {
  if text.is_empty() or not text.bytes.all(byte => byte.is_digit()) { fail Reason.malformed }
  text.parse_digits(10) else fail Reason.number_too_large
}

// Takes each stage as a list of areas' numbers.
pub fn by_numbers(stages: [List<Int>]) -> List<Choice> {
  claim result.size == stages.size
  claim every index, choice in result {
    choice is :numbered(ranges)
      and every area: Int { count_in(ranges, area) == stages[index].count_of(area) }
  }

  stages.map(areas => Choice.numbered(areas.map(area => Range { first: area, last: area })))
}

// `methods` says how each area of the ordinary quote is worked on.
pub fn assign(choices: [Choice], methods: [Method]) -> Schedule {
  claim succeeds == are_valid(choices, methods)
  claim if succeeds {
    every area, stage in result { 1 <= area <= methods.size and 1 <= stage <= choices.size }
  }

  claim if succeeds {
    every index, choice in choices {
      every area: Int {
        (result.get(area) == index + 1) == asks_for(choice, choices, methods, area)
      }
    }
  }

  var schedule = Map<Int, Int>(), rest_stage: Int? = none
  for index, choice in choices {
    invariant every area, stage in schedule {
      1 <= area <= methods.size
        and 1 <= stage <= index
        and times_given(choices[stage - 1], methods, area) > 0
    }

    invariant every area: Int {
      choices[..index].sum(it => times_given(it, methods, area))
        == if schedule.has(area) { 1 } else { 0 }
    }

    invariant every at in 0..index {
      choices[at] is :rest or any area: Int { times_given(choices[at], methods, area) > 0 }
    }

    invariant every at in 0..index { (choices[at] is :rest) == (rest_stage == at + 1) }
    invariant choices[..index].count(it => it is :rest) == if rest_stage is none { 0 } else { 1 }

    stage = index + 1
    match choice {
      :numbered(ranges) => {
        add_ranges(edit schedule, ranges, stage, methods.size)
        prove times_given(choice, methods, ranges[0].first) > 0
      }
      :lifted => add_lifted(edit schedule, stage, methods)
      :rest => {
        if rest_stage is some(first) { fail BadStage { stage, reason: :second_rest(first) } }
        rest_stage = stage
      }
    }
  }

  if rest_stage is some(stage) { add_rest(edit schedule, stage, methods.size) }
  schedule
}

spec fn is_free(schedule: Schedule, area: Int, area_count: Int) -> Bool {
  1 <= area <= area_count and not schedule.has(area)
}

fn add_ranges(edit schedule: Schedule, ranges: [Range], stage: Int, area_count: Size) {
  claim succeeds
    == (ranges.size > 0 and every area: Int {
      count_in(ranges, area) <= if is_free(old schedule, area, area_count) { 1 } else { 0 }
    })

  claim if succeeds {
    every area: Int {
      schedule.get(area)
        == if count_in(ranges, area) > 0 { stage } else { (old schedule).get(area) }
    }
  }

  if ranges.is_empty() { fail BadStage { stage, reason: :no_area } }
  for at, range in ranges {
    invariant every area: Int {
      schedule.get(area)
        == if count_in(ranges[..at], area) > 0 { stage } else { (old schedule).get(area) }
    }

    add_range(edit schedule, range, stage, area_count)
  }
}

fn add_range(edit schedule: Schedule, range: Range, stage: Int, area_count: Size) {
  claim succeeds
    == every area in range.first..=range.last { is_free(old schedule, area, area_count) }
  claim if succeeds {
    every area: Int {
      schedule.get(area)
        == if range.first <= area <= range.last { stage } else { (old schedule).get(area) }
    }
  }

  // The ends are checked first, since a range may run far past the last area.
  for area in [range.first, range.last] {
    if not (1 <= area <= area_count) {
      fail BadStage { stage, reason: :no_such_area(area, area_count) }
    }
  }

  for area in range.first..range.last + 1 { add_area(edit schedule, area, stage) }
}

fn add_lifted(edit schedule: Schedule, stage: Int, methods: [Method]) {
  claim succeeds
    == (methods.has(:lifted) and every area: Int {
      if methods.get(area - 1) == :lifted { not (old schedule).has(area) }
    })

  claim if succeeds {
    every area: Int {
      schedule.get(area)
        == if methods.get(area - 1) == :lifted { stage } else { (old schedule).get(area) }
    }
  }

  if not methods.has(:lifted) { fail BadStage { stage, reason: :no_area } }
  for at, method in methods {
    if method is :lifted { add_area(edit schedule, at + 1, stage) }
  }
}

fn add_rest(edit schedule: Schedule, stage: Int, area_count: Size) {
  claim succeeds == any area: Int { is_free(old schedule, area, area_count) }
  claim if succeeds {
    every area: Int {
      schedule.get(area)
        == if is_free(old schedule, area, area_count) { stage } else { (old schedule).get(area) }
    }
  }

  left = List.filled_by(area_count, at => at + 1).filter(area => not schedule.has(area))
  if left.is_empty() { fail BadStage { stage, reason: :no_area } }
  for at, area in left {
    invariant every other: Int {
      schedule.get(other) == if left[..at].has(other) { stage } else { (old schedule).get(other) }
    }

    schedule[area] = stage
  }
}

fn add_area(edit schedule: Schedule, area: Int, stage: Int) {
  if schedule.get(area) is some(first) {
    fail BadStage { stage, reason: :given_twice(area, first) }
  }

  schedule[area] = stage
}
