// Decides which stage of the work each area is in.
import ./areas { Method }

// The areas with these numbers, from the first to the last.
pub data Range { first: Int, last: Int } where first <= last

// What she asks for in one stage.
pub type Choice = numbered(List<Range>) | lifted | rest

// Gives the stage of each area that's in one. Areas and stages both count from 1.
pub type Schedule = Map<Int, Int>

pub data BadStage { stage: Int, reason: Reason }

pub type Reason =
  | malformed
  | number_too_large
  | backward_range(first: Int, last: Int)
  | no_such_area(area: Int, area_count: Int)
  | given_twice(area: Int, first_stage: Int)
  | no_area
  | second_rest(first_stage: Int)

pub BadStage is Shown {
  fn text(self) -> Text {
    why: Text = match @reason {
      :malformed => "expected lifted, rest, or areas such as 1,4-6"
      :number_too_large => "no area has so large a number"
      :backward_range(first, last) => "the range {first}-{last} runs backward"
      :no_such_area(area, area_count) =>
        "there's no area {area}, as the panel has {area_count.with_noun("area", "areas")}"
      :given_twice(area, first_stage) => "area {area} is already in stage {first_stage}"
      :no_area => "it has no area"
      :second_rest(first_stage) => "stage {first_stage} already has the rest"
    }

    "stage {@stage}: {why}"
  }
}

// Reads a value for each stage, such as "1,4-6", "lifted" or "rest".
pub fn parse(values: [Text]) -> List<Choice> {
  var choices = List<Choice>()
  for index, value in values {
    choices.push(parse_choice(value) catch reason { fail BadStage { stage: index + 1, reason } })
  }

  choices
}

fn parse_choice(value: Str) -> Choice {
  match value {
    "lifted" => :lifted
    "rest" => :rest
    else => :numbered(value.split(',').map(part => parse_range(part)))
  }
}

fn parse_range(text: Str) -> Range {
  (start, end) = text.cut('-')
  first = parse_number(start)
  last = parse_number(end else start)
  if first > last { fail Reason.backward_range(first, last) }
  Range { first, last }
}

fn parse_number(text: Str) -> Int {
  if text.is_empty() or not text.bytes.all(byte => byte.is_digit()) { fail Reason.malformed }
  text.parse_digits(10) else fail Reason.number_too_large
}

// Takes each stage as a list of areas' numbers.
pub fn by_numbers(stages: [List<Int>]) -> List<Choice> {
  stages.map(areas => Choice.numbered(areas.map(area => Range { first: area, last: area })))
}

// `methods` says how each area of the ordinary quote is worked on.
pub fn assign(choices: [Choice], methods: [Method]) -> Schedule {
  var schedule = Map<Int, Int>(), rest_stage: Int? = none
  for index, choice in choices {
    stage = index + 1
    size_before = schedule.size
    match choice {
      // A range is never listed first, since it may run far past the last area.
      :numbered(ranges) => for range in ranges {
        add_range(edit schedule, range, stage, methods.size)
      }
      :lifted => for at, method in methods {
        if method is :lifted { add_area(edit schedule, at + 1, stage) }
      }
      :rest => {
        if rest_stage is some(first) { fail BadStage { stage, reason: :second_rest(first) } }
        rest_stage = stage
        continue
      }
    }

    if schedule.size == size_before { fail BadStage { stage, reason: :no_area } }
  }

  if rest_stage is some(stage) {
    if schedule.size == methods.size { fail BadStage { stage, reason: :no_area } }
    for area in 1..=methods.size {
      if not schedule.has(area) { schedule[area] = stage }
    }
  }

  schedule
}

fn add_range(edit schedule: Schedule, range: Range, stage: Int, area_count: Size) {
  for area in [range.first, range.last] {
    if not (1 <= area <= area_count) {
      fail BadStage { stage, reason: :no_such_area(area, area_count) }
    }
  }

  for area in range.first..range.last + 1 { add_area(edit schedule, area, stage) }
}

fn add_area(edit schedule: Schedule, area: Int, stage: Int) {
  if schedule.get(area) is some(first) {
    fail BadStage { stage, reason: :given_twice(area, first) }
  }

  schedule[area] = stage
}
