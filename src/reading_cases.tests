// The restorer's cases for how her prices, maps and names are read, on the example's rates.
// Her refusals are in main.tests.
import ./case_helpers { at_once }
import ./rates_file
import ./samples { camelia, dessalinizacao, example_map, rates_json, rates_with }

test "twelve hundred euros can be written in any way that has no third digit" {
  her_rates = rates_with("130", each("1200", "1200.00", `"1200"`, "1.2e3"))
  expect at_once("M:figura", her_rates).outline().last() == "Total in euros 1391.00"
}

test "a price's digits are counted before its exponent, so 1200e-3 is read" {
  worked = at_once("M:figura", rates_with("130", "1200e-3"))
  expect worked.replicas(1).first() == "replica of figura 1 x 1.20 1.20"
  expect worked.outline().first() == "Area 1 102.20"
  expect worked.outline().last() == "Total in euros 350.00"
}

test "the job's minimum is what she wrote" {
  (minimum, total) = each(("1200", "1200.00"), ("1.20", "842.50"))
  expect at_once(example_map, rates_with("350", minimum)).outline().last()
    == "Total in euros {total}"
}

test "a repeated mark counts once, and a blank line separates nothing" {
  worked = at_once("LL\n\nLCC")
  expect worked.text == at_once("L\nLC").text
  expect worked.headings() == ["Area 1: 2 tiles lifted"]
  expect worked.outline().first() == "Area 1 175.00"
  expect worked.outline().last() == "Total in euros 350.00"
}

test "a comment begins a line or follows a space, and a further # in it means nothing" {
  worked = at_once("{each("", "\u{feff}")}#North wall\nM:barra L L #by the door, see#2")
  expect worked.headings() == ["Area 1: 3 tiles lifted"]
  expect worked.outline().last() == "Total in euros 354.00"
}

test "a comment may look like the end of a pattern's name" {
  worked = at_once("M:barra #2 L L")
  expect worked.text == at_once("M:barra").text
  expect worked.outline().last() == "Total in euros 350.00"
}

test "two spellings of a pattern are one pattern, with one load and one trial" {
  worked = at_once("M:{camelia[0]} M:{camelia[1]}", rates_with("camelia", each(camelia)))
  expect worked.lines().has("replica of camélia 2 x 42.00 84.00")
  expect worked.outline() == [
    "Area 1 201.00",
    "Color trials / camélia 50.00",
    "Site minimums / the whole job 350.00 - 251.00 99.00",
    "Total in euros 350.00",
  ]
  expect worked.loads() == ["Kiln load 1: 70.00, included above / camélia: r1c1 r1c2"]
}

test "a step finds its treatment in either spelling" {
  source = rates_json
    .replace_first("desalinate", each(dessalinizacao))
    .replace_first("desalinate", each(dessalinizacao))
  expect at_once(example_map, rates_file.parse(source)).outline().last_items(2)
    == ["Site minimums / dessalinização 80.00 - 18.00 62.00", "Total in euros 842.50"]
}

test "a name is put in order in its composed form" {
  apart = at_once("M:a\u{301}gua M:barra", rates_with("camelia", "a\u{301}gua"))
  expect apart.text == at_once("M:\u{e1}gua M:barra", rates_with("camelia", "\u{e1}gua")).text
  expect apart.lines().filter(line => line.starts_with("replica"))
    == ["replica of barra 1 x 28.00 28.00", "replica of água 1 x 42.00 42.00"]
  expect apart.outline().first() == "Area 1 187.00"
  expect apart.outline().last() == "Total in euros 350.00"
  expect apart.loads() == ["Kiln load 1: 70.00, included above / barra: r1c2 / água: r1c1"]
}
