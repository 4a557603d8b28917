// The restorer's treatments and rates, and the steps that each kind of damage requires.
import json { Json }
import unicode
import ./map_meaning { words_in }
import ./money { Price }
import ./panel { Condition, Defects }
import ./vat { Percent }

pub data Rates {
  treatments: Map<Text, Treatment>,  // A quote lists them in this order.
  steps: Steps,
  setup: Setup,
  patterns: Map<Text, Pattern>,
  kiln: Kiln,
  site_minimum: Price = 0,   // The least that a job costs.
  vat_percent: Percent = 0,  // Every price and minimum above is before VAT.
}

pub data Treatment {
  per_tile: Price,
  site_minimum: Price = 0,  // The least that it costs over the whole panel, if it's used at all.
}

// Names the treatments that each kind of damage requires.
pub data Steps {
  crack: List<Text>,
  lost_glaze: List<Text>,
  loose: List<Text>,
  beyond_repair: List<Text>,
  gap: List<Text>,
}

// What it costs to begin work on one area.
pub data Setup { lifted: Price, in_place: Price }

// `replica` pays for making and painting one tile, but not for firing it.
pub data Pattern { replica: Price, color_trial: Price }

pub type Capacity = Int where it >= 1, "has to be at least 1"
pub data Kiln { capacity: Capacity, per_load: Price }

pub Rates is Json

// The field is a path, such as setup.lifted. It's empty if the problem is with the whole text.
pub data Problem { field: Text, reason: Text }

pub Problem is Shown {
  fn text(self) -> Text {
    if @field.is_empty() { @reason } else { "{@field}: {@reason}" }
  }
}

// A misspelled field is refused, since skipping it could leave a charge out of the quote.
pub fn parse(source: [u8]) -> Rates {
  // A map reads each pattern's name whole, so it can't take part of one for another pattern.
  claim if succeeds {
    every name, _ in result.patterns { words_in(name) == [name.bytes] and not name.has('#') }
  }

  // However its accents are stored, each name is read in its composed form, with its own prices.
  claim if succeeds {
    decode(source) returns written and result.is_composed_from(written)
  }

  rates = with_composed_names(decode(source))
  for name, _ in rates.patterns {
    if name.has('#') or name.words().list() != [name] {
      fail Problem {
        field: "patterns",
        reason: "\"{name}\" has to be one word with no #, to be written on a map",
      }
    }
  }

  rates
}

spec fn Rates.is_composed_from(self, written: Rates) -> Bool {
  are_composed_from(@treatments.keys(), written.treatments.keys())
    and @treatments.values() == written.treatments.values()
    and are_composed_from(@patterns.keys(), written.patterns.keys())
    and @patterns.values() == written.patterns.values()
    and are_composed_from(@steps.crack, written.steps.crack)
    and are_composed_from(@steps.lost_glaze, written.steps.lost_glaze)
    and are_composed_from(@steps.loose, written.steps.loose)
    and are_composed_from(@steps.beyond_repair, written.steps.beyond_repair)
    and are_composed_from(@steps.gap, written.steps.gap)
}

spec fn are_composed_from(names: [Text], written: [Text]) -> Bool {
  names.size == written.size and every at, name in names { name == unicode.nfc_spec(written[at]) }
}

fn decode(source: [u8]) -> Rates {
  rates = json.decode_strict<Rates>(source) catch e {
    // This path has names with their escapes, and one that's very long may be cut inside an escape.
    fail problem_at(json.unquote("\"{e.path}\"") else e.path, e.reason)
  }

  refuse_third_digits(json.parse(source).root()) catch e { fail problem_at(e.path, e.reason) }
  rates
}

fn problem_at(path: Str, reason: LogLine) -> Problem {
  Problem { field: unicode.nfc(path), reason: "{reason}" }
}

// JSON reads 1.200 as 1.20, but in Portugal it may mean 1200, so this looks at how each number is
// written. In rates that have been decoded, every field that isn't an object or a list of steps is
// a number, even if it's in quotes.
fn refuse_third_digits(node: json.Node) {
  match node.value() {
    :object(fields) => for field in fields { refuse_third_digits(field.value) }
    :number(written) | :text(written) => if digits_after_point(written) > 2 {
      fail node.error("must have at most 2 digits after the point")
    }
    else => {}
  }
}

const decimal_digits = ascii_set("0123456789")

fn digits_after_point(number: Str) -> Size {
  (_, some(fraction)) = number.cut('.') else return 0
  fraction.bytes.skip(0, decimal_digits)
}

// This comes after decoding, since JSON may write an accent as an escape.
fn with_composed_names(written: Rates) -> Rates {
  claim if succeeds { result.is_composed_from(written) }

  Steps { crack, lost_glaze, loose, beyond_repair, gap } = written.steps
  Rates {
    ..written,
    treatments: with_composed_keys("treatments", written.treatments),
    steps: Steps {
      crack: composed(crack),
      lost_glaze: composed(lost_glaze),
      loose: composed(loose),
      beyond_repair: composed(beyond_repair),
      gap: composed(gap),
    },
    patterns: with_composed_keys("patterns", written.patterns),
  }
}

fn composed(names: [Text]) -> List<Text> {
  claim are_composed_from(result, names)

  names.map(name => unicode.nfc(name))
}

fn with_composed_keys<T: Copy + Equal>(field: Str, written: Map<Text, T>) -> Map<Text, T> {
  claim if succeeds {
    are_composed_from(result.keys(), written.keys()) and result.values() == written.values()
  }

  var priced = Map<Text, T>()
  for spelling, prices in written {
    name = unicode.nfc(spelling)
    if priced.has(name) {
      fail Problem { field: "{field}.{name}", reason: "appears twice" }
    }

    priced[name] = prices
  }

  priced
}

// The steps of each of a tile's defects in turn, so with repeats. Only claims use this.
spec fn Steps.listed_for(self, condition: Condition) -> [Text] {
  if condition is :gap(_) { return @gap }
  if condition is :beyond_repair(_, _) { return @beyond_repair }
  :repairable(defects) = condition else return []
  (if defects.is_cracked { @crack } else { [] })
    + (if defects.has_lost_glaze { @lost_glaze } else { [] })
    + (if defects.is_loose { @loose } else { [] })
}

// Whether any of a tile's defects requires this treatment. A tile that's beyond repair is only
// replaced, so its other defects require nothing.
pub fn Steps.requires(self, condition: Condition, treatment: Text) -> Bool {
  claim result == @listed_for(condition).has(treatment)

  match condition {
    :sound => false
    :repairable(defects) => (defects.is_cracked and @crack.has(treatment))
      or (defects.has_lost_glaze and @lost_glaze.has(treatment))
      or (defects.is_loose and @loose.has(treatment))
    :beyond_repair(_, _) => @beyond_repair.has(treatment)
    :gap(_) => @gap.has(treatment)
  }
}

// Whether these names are some of the keys, in the same order.
pub spec fn follows_order(names: [Text], keys: [Text]) -> Bool {
  names == keys.filter(key => names.has(key))
}

pub spec fn Rates.prices_every_step(self) -> Bool {
  every condition: Condition, name: Text {
    if @steps.requires(condition, name) { @treatments.has(name) }
  }
}

// Returns a step that isn't among the treatments, and so couldn't be charged for.
pub fn Rates.unpriced_step(self) -> Text? {
  claim if result is some(name) { not @treatments.has(name) }
  claim (result is none) == @prices_every_step()

  // Each list is required by some tile.
  prove every name in @steps.gap { @steps.requires(:gap(""), name) }
  prove every name in @steps.beyond_repair { @steps.requires(:beyond_repair("", false), name) }
  spec worst =
    Condition.repairable(Defects { is_cracked: true, has_lost_glaze: true, is_loose: true })
  prove every name in @steps.crack + @steps.lost_glaze + @steps.loose {
    @steps.requires(worst, name)
  }

  Steps { crack, lost_glaze, loose, beyond_repair, gap } = @steps
  (crack + lost_glaze + loose + beyond_repair + gap).first_where(name => not @treatments.has(name))
}
