// The restorer's cases for how her prices, comments and names are read, on the example's rates.
// Her refusals are in main.tests.
import ./damage_map
import ./quote
import ./rates
import ./report
import ./samples { camelia, dessalinizacao, example_map, rates_json }
import ./staged_cases { with_single_spaces }

fn printed(map: [u8], her_rates: [u8] = rates_json) -> Text {
  panel = damage_map.parse(map.utf8_lossy())
  report.text(panel, quote.price(panel, rates.parse(her_rates)))
}

fn outline(text: Str) -> List<Text> { with_single_spaces(text).outline() }

test "twelve hundred euros can be written in any way that has no third digit" {
  her_rates = rates_json.replace("130", each("1200", "1200.00", `"1200"`, "1.2e3"))
  expect outline(printed("M:figura", her_rates)).last() == "Total in euros 1391.00"
}

test "the job's minimum is what she wrote" {
  (minimum, total) = each(("1200", "1200.00"), ("1.20", "842.50"))
  expect outline(printed(example_map, rates_json.replace("350", minimum))).last()
    == "Total in euros {total}"
}

test "a comment begins a line or follows a space, and a further # in it means nothing" {
  text = printed("{each("", "\u{feff}")}#North wall\nM:barra L L #by the door, see#2")
  expect text.contains("Area 1: 3 tiles lifted\n") and not text.contains("Area 2")
  expect outline(text).last() == "Total in euros 354.00"
}

test "a comment may look like the end of a pattern's name" {
  expect printed("M:barra #2 L L") == printed("M:barra")
  expect outline(printed("M:barra #2 L L")).last() == "Total in euros 350.00"
}

test "two spellings of a pattern are one pattern, with one load and one trial" {
  text = printed("M:{camelia[0]} M:{camelia[1]}", rates_json.replace("camelia", each(camelia)))
  expect with_single_spaces(text).lines.has("replica of camélia 2 x 42.00 84.00")
  expect outline(text) == [
    "Area 1 201.00",
    "Color trials / camélia 50.00",
    "Site minimums / the whole job 350.00 - 251.00 99.00",
    "Total in euros 350.00",
  ]
  expect with_single_spaces(text).loads()
    == ["Kiln load 1: 70.00, included above", "camélia: r1c1 r1c2"]
}

test "a step finds its treatment in either spelling" {
  her_rates = rates_json
    .replace_first("desalinate", each(dessalinizacao))
    .replace_first("desalinate", each(dessalinizacao))
  expect outline(printed(example_map, her_rates)).last_items(2)
    == ["Site minimums / dessalinização 80.00 - 18.00 62.00", "Total in euros 842.50"]
}

test "a name is put in order in its composed form" {
  apart = printed("M:a\u{301}gua M:barra", rates_json.replace("camelia", "a\u{301}gua"))
  expect apart == printed("M:\u{e1}gua M:barra", rates_json.replace("camelia", "\u{e1}gua"))

  read = with_single_spaces(apart)
  expect read.lines.filter(line => line.starts_with("replica"))
    == ["replica of barra 1 x 28.00 28.00", "replica of água 1 x 42.00 42.00"]
  expect read.outline().first() == "Area 1 187.00"
  expect read.outline().last() == "Total in euros 350.00"
  expect read.loads() == ["Kiln load 1: 70.00, included above", "barra: r1c2", "água: r1c1"]
}
