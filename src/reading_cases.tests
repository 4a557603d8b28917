// The restorer's cases for how her prices, comments and names are read, on the example's rates.
// Her refusals are in main.tests.
import ./damage_map
import ./quote
import ./rates
import ./report
import ./samples { example_map, rates_json }
import ./staged_cases { with_single_spaces }

fn printed(map: [u8], her_rates: [u8] = rates_json) -> Text {
  panel = damage_map.parse(map.utf8_lossy())
  report.text(panel, quote.price(panel, rates.parse(her_rates)))
}

fn outline(text: Str) -> List<Text> { with_single_spaces(text).outline() }

test "twelve hundred euros can be written in any way that has no third digit" {
  her_rates = rates_json.replace("130", each("1200", "1200.00", `"1200"`, "1.2e3"))
  expect outline(printed("M:figura", her_rates)).last() == "Total in euros 1391.00"
}

test "the job's minimum is what she wrote" {
  (minimum, total) = each(("1200", "1200.00"), ("1.20", "842.50"))
  expect outline(printed(example_map, rates_json.replace("350", minimum))).last()
    == "Total in euros {total}"
}

test "a comment begins a line or follows a space, and a further # in it means nothing" {
  text = printed("{each("", "\u{feff}")}#North wall\nM:barra L L #by the door, see#2")
  expect text.contains("Area 1: 3 tiles lifted\n") and not text.contains("Area 2")
  expect outline(text).last() == "Total in euros 354.00"
}

test "a comment may look like the end of a pattern's name" {
  expect printed("M:barra #2 L L") == printed("M:barra")
  expect outline(printed("M:barra #2 L L")).last() == "Total in euros 350.00"
}
