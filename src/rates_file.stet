// Reads the rates from JSON.
import json
import unicode
import ./map_meaning { words_in }
import ./rates { Pattern, Rates }
import ./steps { Steps }

// The field is a path, such as setup.lifted. It's empty if the problem is with the whole text.
pub data Problem { field: Text, reason: Text }

pub Problem is Shown {
  fn text(self) -> Text {
    if @field.is_empty() { @reason } else { "{@field}: {@reason}" }
  }
}

pub fn parse(source: [u8]) -> Rates {
  // A map reads each pattern's name whole, so it can't take part of one for another pattern.
  claim if succeeds {
    every name, _ in result.patterns { words_in(name) == [name.bytes] and not name.has('#') }
  }

  // However its accents are stored, each name is read in its composed form, with its own prices.
  claim if succeeds {
    decode(source) returns written and is_composed_from(result, written)
  }

  written = decode(source)
  refuse_third_digits(source)
  rates = with_composed_names(written)
  refuse_unwritable_patterns(rates.patterns)
  rates
}

// A misspelled field is refused, since skipping it could leave a charge out of the quote.
fn decode(source: [u8]) -> Rates {
  json.decode_strict<Rates>(source) catch e {
    // This path has names with their escapes, and one that's very long may be cut inside an escape.
    fail problem_at(json.unquote("\"{e.path}\"") else e.path, e.reason)
  }
}

fn problem_at(path: Str, reason: LogLine) -> Problem {
  Problem { field: unicode.nfc(path), reason: "{reason}" }
}

// JSON reads 1.200 as 1.20, but in Portugal it may mean 1200, so this looks at how each number is
// written.
fn refuse_third_digits(source: [u8]) {
  check_digits(json.parse(source).root()) catch e { fail problem_at(e.path, e.reason) }
}

// In rates that have been decoded, every field that isn't an object or a list of steps is a number,
// even if it's in quotes.
fn check_digits(node: json.Node) {
  match node.value() {
    :object(fields) => for field in fields { check_digits(field.value) }
    :number(written) | :text(written) => if digits_after_point(written) > 2 {
      fail node.error("must have at most 2 digits after the point")
    }
    else => {}
  }
}

const decimal_digits = ascii_set("0123456789")

fn digits_after_point(number: Str) -> Size {
  (_, some(fraction)) = number.cut('.') else return 0
  fraction.bytes.skip(0, decimal_digits)
}

spec fn is_composed_from(rates: Rates, written: Rates) -> Bool {
  are_composed_from(rates.treatments.keys(), written.treatments.keys())
    and rates.treatments.values() == written.treatments.values()
    and are_composed_from(rates.patterns.keys(), written.patterns.keys())
    and rates.patterns.values() == written.patterns.values()
    and are_composed_from(rates.steps.crack, written.steps.crack)
    and are_composed_from(rates.steps.lost_glaze, written.steps.lost_glaze)
    and are_composed_from(rates.steps.loose, written.steps.loose)
    and are_composed_from(rates.steps.beyond_repair, written.steps.beyond_repair)
    and are_composed_from(rates.steps.gap, written.steps.gap)
}

spec fn are_composed_from(names: [Text], written: [Text]) -> Bool {
  names.size == written.size and every at, name in names { name == unicode.nfc_spec(written[at]) }
}

// This comes after decoding, since JSON may write an accent as an escape.
fn with_composed_names(written: Rates) -> Rates {
  claim if succeeds { is_composed_from(result, written) }

  Steps { crack, lost_glaze, loose, beyond_repair, gap } = written.steps
  Rates {
    ..written,
    treatments: with_composed_keys("treatments", written.treatments),
    steps: Steps {
      crack: composed(crack),
      lost_glaze: composed(lost_glaze),
      loose: composed(loose),
      beyond_repair: composed(beyond_repair),
      gap: composed(gap),
    },
    patterns: with_composed_keys("patterns", written.patterns),
  }
}

fn composed(names: [Text]) -> List<Text> {
  claim are_composed_from(result, names)

  names.map(name => unicode.nfc(name))
}

fn with_composed_keys<T: Copy + Equal>(field: Str, written: Map<Text, T>) -> Map<Text, T> {
  claim if succeeds {
    are_composed_from(result.keys(), written.keys()) and result.values() == written.values()
  }

  var priced = Map<Text, T>()
  for spelling, prices in written {
    name = unicode.nfc(spelling)
    if priced.has(name) {
      fail Problem { field: "{field}.{name}", reason: "appears twice" }
    }

    priced[name] = prices
  }

  priced
}

fn refuse_unwritable_patterns(patterns: Map<Text, Pattern>) {
  for name, _ in patterns {
    if name.has('#') or name.words().list() != [name] {
      fail Problem {
        field: "patterns",
        reason: "\"{name}\" has to be one word with no #, to be written on a map",
      }
    }
  }
}
