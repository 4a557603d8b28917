// How an accent is stored, in the map or the rates, never changes what's read or what's said of it.
import random { Rng }
import ./case_helpers { at_once }
import ./jobs { random_job }
import ./rates_file
import ./samples

// Each list has spellings that Unicode counts as the same text, with the composed one first.
const spellings: List<List<Text>> = [
  ["\u{e9}", "e\u{301}", "e\u{341}"],
  ["\u{e7}", "c\u{327}"],
  ["\u{e3}", "a\u{303}"],
  ["\u{c5}", "A\u{30a}", "\u{212b}"],  // The angstrom sign is an Å.
  // Either accent may be first.
  ["\u{1ec7}", "e\u{323}\u{302}", "e\u{302}\u{323}", "\u{ea}\u{323}"],
  ["\u{d55c}", "\u{1112}\u{1161}\u{11ab}", "\u{d558}\u{11ab}"],  // A Korean syllable has parts too.
]

// Generated names have only the first three, so this gives the others to a pattern and a treatment.
fn with_rare_letters(text: Str) -> Text {
  text.replace("barra", "\u{c5}\u{1ec7}\u{d55c}").replace("bond", "\u{d55c}\u{1ec7}\u{c5}")
}

// Chooses a spelling afresh for each letter. In JSON, it may be written in escapes.
fn respelled(edit rng: Rng, text: Str, is_json: Bool) -> Text {
  var result = ""
  for letter in text.chars {
    choices = spellings.first_where(it => it[0] == "{letter}") else {
      result.push_char(letter)
      continue
    }

    for part in choices[rng.below(choices.size)].chars {
      result.add(if is_json and rng.below(2) == 0 { "\\u{Int(part).hex(4)}" } else { "{part}" })
    }
  }

  result
}

// The printed quote, or why there's none.
fn outcome(map: Str, rates_json: Str) -> Text {
  (at_once(map, rates_file.parse(rates_json)).text) catch e { "refused: {e}" }
}

test "any spelling of a job's names is read as the composed one" (seed: u64, other_seed: u64) {
  job = random_job(seed)
  var rng = random.new(other_seed)
  expect rates_file.parse(respelled(edit rng, job.rates_json, true)) == job.rates

  map = with_rare_letters(job.map)
  rates_json = with_rare_letters(job.rates_json)
  expected = outcome(map, rates_json)
  expect expected.contains("Total in euros")
  expect outcome(respelled(edit rng, map, false), respelled(edit rng, rates_json, true)) == expected
}

test "names that only look alike stay different" {
  (one, other) =
    each(("figura", "\u{fb01}gura"), ("barra", "b\u{430}rra"), ("barra", "barra\u{200b}"))
  priced = at_once("M:{one} M:{other}", samples.rates_with("camelia", other)).quote
  expect priced.color_trials.map(trial => trial.pattern).sorted() == [one, other]
}

test "a refusal is the same in any spelling" (seed: u64) {
  var rng = random.new(seed)
  (map, from, to) = each(
    ("M:camélias", "camelia", "camélia"),
    ("M:camélia#2", "camelia", "camélia"),
    ("L:camélia", "camelia", "camélia"),
    ("C", `"gap": [`, `"gap": ["demão", `),
    ("C", "camelia", "camélia azul"),
    ("C", `camelia": { "replica": 42`, `camélia": { "replica": -42`),
    ("C", `camelia": { "replica": 42`, `camélia": { "replica": 42.000`),
    ("C", `"camelia": `, `"camélia": { "replica": 1, "color_trial": 1 }, "camélia": `),
  )
  rates_json = samples.rates_json.utf8_lossy().replace(from, to)
  expected = outcome(map, rates_json)
  expect expected.starts_with("refused: ")
  expect outcome(respelled(edit rng, map, false), respelled(edit rng, rates_json, true)) == expected
}
