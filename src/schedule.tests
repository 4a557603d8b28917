// The example's areas.
const four_areas: List<Method> = [:in_place, :lifted, :in_place, :in_place]

// Takes the stages' values with a space between them, and gives each area's stage, or a dot.
fn stages_of(values: Str, methods: [Method] = four_areas) -> Text {
  schedule = assign(parse(values.split(' ').map(value => Text(value))), methods)
  List
    .filled_by(methods.size, at => schedule.get(at + 1).map(stage => "{stage}") else ".")
    .join(" ")
}

fn refusal(values: Str, methods: [Method] = four_areas) -> Text {
  stages_of(values, methods) catch e { "{e}" }
}

test "numbers and ranges may come in any order, and leave areas out" {
  expect stages_of("4,2") == ". 1 . 1"
  expect stages_of("4 1-3") == "2 2 2 1"
  expect stages_of("3-4,1 02-2") == "1 2 1 1"
}

test "lifted takes every lifted area" {
  expect stages_of("lifted", [:lifted, :in_place, :lifted]) == "1 . 1"
}

test "rest leaves out what earlier and later stages have" {
  expect stages_of("rest") == "1 1 1 1"
  expect stages_of("4 rest lifted") == "2 3 2 1"
}

test "a malformed value is refused" {
  value = each(
    "",
    ",",
    "1,",
    ",1",
    "1,,2",
    "1,rest",
    "Rest",
    "-1",
    "1-",
    "1-2-3",
    "+1",
    "1.0",
    "1_0",
    "٣",
    "1\n",
  )
  expect refusal("4 {value}") == "stage 2: expected lifted, rest, or areas such as 1,4-6"
}

test "a space in a value is refused" {
  expect parse([each("1, 2", " 1", "rest ")]) fails BadStage { stage: 1, reason: :malformed }
}

test "a range has to run forward, over areas that exist" {
  expect refusal("3-1") == "stage 1: the range 3-1 runs backward"
  expect refusal("1 5") == "stage 2: there's no area 5, as the panel has 4 areas"
  expect refusal("0-2") == "stage 1: there's no area 0, as the panel has 4 areas"
  expect refusal("1-{Int.max_value()}")
    == "stage 1: there's no area 9223372036854775807, as the panel has 4 areas"
  expect refusal("1-9223372036854775808") == "stage 1: no area has so large a number"
}

test "an area can't be given twice, in one stage or in two" {
  expect refusal("1,1") == "stage 1: area 1 is already in stage 1"
  expect refusal("1-3 3-4") == "stage 2: area 3 is already in stage 1"
  expect refusal(each("2 lifted", "lifted 2", "lifted lifted"))
    == "stage 2: area 2 is already in stage 1"
}

test "a stage has to have an area" {
  expect refusal("1-4 rest") == "stage 2: it has no area"
  expect refusal("rest 1-4") == "stage 1: it has no area"
  expect refusal("lifted", [:in_place, :in_place]) == "stage 1: it has no area"
  expect refusal("rest", []) == "stage 1: it has no area"
}

test "only one stage can have the rest" {
  expect refusal("rest 1 rest") == "stage 3: stage 1 already has the rest"
}
