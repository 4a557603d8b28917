import ./jobs { random_job }
import ./samples { rates_json, rates_json_with_vat, sample_rates }

// Returns what's wrong with the sample after one edit.
fn complaint(from: Str, to: Str) -> Text { complaint_about(rates_json.replace(from, to)) }

fn complaint_about(source: [u8]) -> Text {
  _ = parse(source) catch e { return "{e}" }
  "nothing"
}

test "long lists of rates are read as they're written, in their order" (seed: u64) {
  job = random_job(seed)
  rates = parse(job.rates_json)
  expect rates == job.rates
  expect rates.treatments.keys() == job.rates.treatments.keys()
  expect rates.patterns.keys() == job.rates.patterns.keys()
}

test "rates that can't be right are refused" {
  expect complaint("4.50", "-4.50") == "treatments.clean.per_tile: can't be negative"
  expect complaint("4.50", "4.505")
    == "treatments.clean.per_tile: must have at most 2 digits after the point"
  expect complaint("4.50", "4,50") == "must be JSON, but has a syntax error at line 7, column 30"
  expect complaint(`"bond": `, `"fill": `) == "treatments.fill: appears twice"
  expect complaint(`"capacity": 3`, `"capacity": 0`) == "kiln.capacity: has to be at least 1"
  expect complaint("in_place", "inplace").ends_with("Did you mean in_place?")
}

// Cuts generated rates before and after one of their prices, which are all that has a point.
fn around_a_price(source: Str, pick: u16) -> (Str, Str, Str) {
  points = List.filled_by(source.size, at => at).filter(at => source[at] == '.')
  point = points[pick % points.size]
  start = source[..point].trim_end_chars(ascii_set("0123456789")).size
  (source[..start], source[start..point + 3], source[point + 3..])
}

test "any price is read with two digits after its point, and refused with more" (
  seed: u64,
  pick: u16,
) {
  job = random_job(seed)
  (before, price, after) = around_a_price(job.rates_json, pick)
  as_for_a_fraction_of_a_cent = complaint_about("{before}1.255{after}")
  for zeros in ["", "0", "00", "0".repeat(30)] {
    digits = "{price}{zeros}"
    escaped = digits.replace("0", `\u0030`).replace(".", `\u002e`)
    for written in [digits, "{digits}e0", "{digits}E+000", "\"{digits}\"", "\"{escaped}\""] {
      source = "{before}{written}{after}"
      if zeros.is_empty() {
        expect parse(source) == job.rates
      } else {
        expect complaint_about(source) == as_for_a_fraction_of_a_cent
      }
    }
  }
}

test "a complaint gives a name composed, even if it's written in escapes" {
  expect complaint(`camelia": { "replica": 42`, `came\u0301lia": { "replica": -42`)
    == "patterns.camélia.replica: can't be negative"
}

test "a name that looks like a price isn't one" {
  expect complaint(each(`"bond"`, `"figura"`), each(`"1.200"`, `"B-72.500"`)) == "nothing"
}

test "the rate of VAT is from 0 to 100, and is 0 if it's left out" {
  percent = each(0, 1, 23, 100)
  expect parse(rates_json_with_vat("{percent}")).vat_percent == percent
  expect sample_rates().vat_percent == 0
}

test "a pattern's name is one word, of any characters but #" {
  expect complaint("figura", each("", " figura", "figura ", `azul\tbranco`, "#2"))
    .starts_with("patterns: ")
  expect complaint("figura", each("azul_e_branco", "padrão-2", "n.º2", "a:b", ".")) == "nothing"
}
