// The quotes with VAT that the restorer worked out by hand, on the example's rates. They're read
// back from the printed text. Her refusals are in main.tests.
import ./case_helpers { at_once, in_stages }
import ./rates { Rates }
import ./rates_file
import ./samples { example_map, rates_json_with_vat }

const example_quote: [u8] = embed "../example/quote.txt"
const example_in_stages: [u8] = embed "../example/quote_in_stages.txt"

fn rates_at(percent: Int) -> Rates { rates_file.parse(rates_json_with_vat("{percent}")) }

test "at 23, every charge keeps its amount, and the VAT comes after the minimums" {
  worked = at_once(example_map, rates_at(23))
  expect worked.outline() == [
    "Area 1 149.67",
    "Area 2 377.50",
    "Area 3 86.00",
    "Area 4 82.33",
    "Color trials / barra 35.00 / camelia 50.00",
    "Site minimums / desalinate 80.00 - 18.00 62.00",
    "Before VAT 842.50 / VAT at 23% 193.78 / Total in euros 1036.28",
  ]
  expect worked.loads() == [
    "Kiln load 1: 70.00, included above / barra: r1c1 r1c2 r4c6",
    "Kiln load 2: 70.00, included above / camelia: r3c5",
  ]
}

test "the lines for VAT have their amounts in the usual column" {
  expect at_once(example_map, rates_at(23)).text.contains("""
    Site minimums
      desalinate              80.00 - 18.00    62.00

    Before VAT                                842.50
    VAT at 23%                                193.78
    Total in euros                           1036.28
    """)
}

test "half a cent goes up" {
  expect at_once(example_map, rates_at(13)).outline().last()
    == "Before VAT 842.50 / VAT at 13% 109.53 / Total in euros 952.03"
}

test "less than half a cent goes down" {
  var her_rates = rates_at(6)
  her_rates.setup.lifted = 60.01
  expect at_once(example_map, her_rates).outline().last()
    == "Before VAT 842.51 / VAT at 6% 50.55 / Total in euros 893.06"
}

test "the job's minimum is before VAT, and bears it" {
  expect at_once("M:barra . M:barra . M:camelia", rates_at(23)).outline().last_items(2) == [
    "Site minimums / the whole job 350.00 - 346.00 4.00",
    "Before VAT 350.00 / VAT at 23% 80.50 / Total in euros 430.50",
  ]
}

test "each stage has its own VAT" {
  worked = in_stages(example_map, ["4", "1-3"], rates_at(23))
  expect worked.outline().filter(it => it.contains("VAT")) == [
    "Before VAT 350.00 / VAT at 23% 80.50 / Stage 1 total 430.50",
    "Before VAT 622.50 / VAT at 23% 143.18 / Stage 2 total 765.68",
    "Before VAT 972.50 / VAT at 23% 223.68 / Total in euros 1196.18"
      + " / The same areas in one stage 1036.28",
  ]
}

test "the whole job's VAT is the sum of the stages', though 23% of its amount is 161.23" {
  her_rates = Rates { ..rates_at(23), site_minimum: 350.50 }
  expect in_stages("L . L", ["1", "2"], her_rates).outline().filter(it => it.contains("VAT")) == [
    "Before VAT 350.50 / VAT at 23% 80.62 / Stage 1 total 431.12",
    "Before VAT 350.50 / VAT at 23% 80.62 / Stage 2 total 431.12",
    "Before VAT 701.00 / VAT at 23% 161.24 / Total in euros 862.24"
      + " / The same areas in one stage 431.12",
  ]
}

test "rounding alone can make stages cost a cent more" {
  var her_rates = Rates { ..rates_at(23), site_minimum: 0 }
  her_rates.treatments["desalinate"].site_minimum = 0
  expect in_stages("L . L", ["1", "2"], her_rates).outline().filter(it => it.contains("VAT")) == [
    "Before VAT 98.50 / VAT at 23% 22.66 / Stage 1 total 121.16",
    "Before VAT 98.50 / VAT at 23% 22.66 / Stage 2 total 121.16",
    "Before VAT 197.00 / VAT at 23% 45.32 / Total in euros 242.32"
      + " / The same areas in one stage 242.31",
  ]
}

test "areas in no stage bear no VAT" {
  expect in_stages(example_map, ["4,2"], rates_at(23)).outline().last_items(2) == [
    "Before VAT 583.50 / VAT at 23% 134.21 / Stage 1 total 717.71",
    "Before VAT 583.50 / VAT at 23% 134.21 / Total in euros 717.71"
      + " / The same areas in one stage 717.71 / Areas not quoted: 1 3",
  ]
}

test "a sound panel shows its VAT, though that's nothing" {
  expect at_once(".", rates_at(23)).outline()
    == ["Before VAT 0.00 / VAT at 23% 0.00 / Total in euros 0.00"]
}

test "at 100, the total is doubled" {
  expect at_once(example_map, rates_at(100)).outline().last()
    == "Before VAT 842.50 / VAT at 100% 842.50 / Total in euros 1685.00"
}

test "at 0, the quote is the one without VAT, byte for byte" {
  expect at_once(example_map, rates_at(0)).text == example_quote.utf8_lossy()
  expect in_stages(example_map, ["4", "1-3"], rates_at(0)).text == example_in_stages.utf8_lossy()
}
