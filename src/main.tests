// These tests run the real main on a simulated machine.
import server/scenarios { CommandResult, run_command, write_file }
import ./jobs { random_job, random_stages }
import ./samples { camelia, dessalinizacao, example_map, rates_json, rates_json_with_vat }

// Runs a test's commands on a machine that has this map and the sample rates.
fn with_map(map: Str, scene: fn()) {
  scenarios.run(main, autostart: false, () => {
    write_file("map", map)
    write_file("rates", rates_json)
    scene()
  })
}

fn refusal(exit_code: Int, message: Str) -> CommandResult {
  CommandResult { exit_code, stderr: "tilequote: {message}\n" }
}

test "the quote has a plan of the areas, and the charges for each" with scenarios {
  expected = """
    Work areas
      1  1  .
      .  .  2

    Area 1: 2 tiles in place
      setup                                     15.00
      clean                          2 x 4.50    9.00
      bond                          1 x 14.00   14.00
      fill                           2 x 8.00   16.00
      retouch                       2 x 16.00   32.00
      Area total                                86.00

    Area 2: 1 tile lifted
      setup                                     60.00
      face                           1 x 3.00    3.00
      lift                           1 x 9.00    9.00
      clear mortar                   1 x 5.00    5.00
      clean                          1 x 4.50    4.50
      desalinate                     1 x 6.00    6.00
      set                           1 x 11.00   11.00
      Area total                                98.50

    Site minimums
      desalinate                 80.00 - 6.00   74.00
      the whole job           350.00 - 258.50   91.50

    Total in euros                             350.00

    """
  with_map("CG G .\n. . L", () => {
    expect run_command("map rates") == CommandResult { stdout: expected }
  })
}

test "replicas are listed by pattern and by kiln load" with scenarios {
  expected = """
    Work areas
      1  1  1  1

    Area 1: 4 tiles in place
      setup                               15.00
      cut out                 1 x 12.00   12.00
      clear mortar             4 x 5.00   20.00
      set                     4 x 11.00   44.00
      replica of barra        2 x 28.00   56.00
      replica of camelia      2 x 42.00   84.00
      share of kiln load 1      2 tiles   70.00
      share of kiln load 2      2 tiles   70.00
      Area total                         371.00

    Color trials
      barra                               35.00
      camelia                             50.00

    Total in euros                       456.00

    Kiln load 1: 70.00, included above
      barra: r1c2 r1c4
    Kiln load 2: 70.00, included above
      camelia: r1c1 r1c3

    """
  with_map("M:camelia M:barra X:camelia M:barra", () => {
    expect run_command("map rates") == CommandResult { stdout: expected }
  })
}

test "any valid job is printed whole, as the library prices it" (seed: u64) with scenarios {
  job = random_job(seed)
  panel = damage_map.parse(job.map)
  expected = report.text(panel, quote.price(panel, job.rates))
  with_map(job.map, () => {
    write_file("rates", job.rates_json)
    expect run_command("map rates") == CommandResult { stdout: expected }
  })
}

test "any valid stages are printed whole, as the library prices them" (seed: u64, other_seed: u64)
    with scenarios {
  job = random_job(seed)
  wall = damage_map.parse(job.map)
  stages = random_stages(other_seed, quote.price(wall, job.rates).areas.size)
  if stages.is_empty() { return }

  expected =
    report.staged_text(wall, staged_quote.price(wall, job.rates, schedule.by_numbers(stages)))
  options = stages.map(areas => "--stage {areas.map(area => "{area}").join(",")}").join(" ")
  with_map(job.map, () => {
    write_file("rates", job.rates_json)
    expect run_command("map rates {options}") == CommandResult { stdout: expected }
  })
}

test "a wrong stage exits with 2, and says which it is and why" with scenarios {
  (options, message) = each(
    ("--stage 5", "stage 1: there's no area 5, as the panel has 4 areas"),
    ("--stage 0", "stage 1: there's no area 0, as the panel has 4 areas"),
    ("--stage 3-1", "stage 1: the range 3-1 runs backward"),
    ("--stage 1,", "stage 1: expected lifted, rest, or areas such as 1,4-6"),
    ("--stage 1,rest", "stage 1: expected lifted, rest, or areas such as 1,4-6"),
    ("--stage 1 --stage -2", "stage 2: expected lifted, rest, or areas such as 1,4-6"),
    ("--stage 1 --stage=", "stage 2: expected lifted, rest, or areas such as 1,4-6"),
    ("--stage 1,1", "stage 1: area 1 is already in stage 1"),
    ("--stage 1-99999999999", "stage 1: there's no area 99999999999, as the panel has 4 areas"),
    ("--stage 2 --stage lifted", "stage 2: area 2 is already in stage 1"),
    ("--stage 1-4 --stage rest", "stage 2: it has no area"),
    ("--stage rest --stage rest", "stage 2: stage 1 already has the rest"),
  )
  with_map(example_map.utf8_lossy(), () => {
    expect run_command("map rates {options}") == refusal(2, message)
  })
}

test "a stage for the lifted areas is refused if there are none" with scenarios {
  with_map("C . C", () => {
    expect run_command("map rates --stage lifted") == refusal(2, "stage 1: it has no area")
  })
}

test "a stage's form is checked before the map, and its areas after" with scenarios {
  with_map("C . M:rosa", () => {
    expect run_command("map rates --stage 2-1")
      == refusal(2, "stage 1: the range 2-1 runs backward")
    expect run_command("map rates --stage {each(1, 3)}")
      == refusal(1, `tile r1c3 needs the pattern "rosa", which isn't in the rates`)
  })
}

test "a pattern with no price names its tile" with scenarios {
  with_map(". M:rosa", () => {
    expect run_command("map rates")
      == refusal(1, `tile r1c2 needs the pattern "rosa", which isn't in the rates`)
  })
}

test "a pattern isn't priced as another whose name begins its own" with scenarios {
  (name, map) = each(("barra#2", "C M:barra #2"), ("barra G", "C M:barra G"))
  with_map(map, () => {
    write_file("rates", rates_json.replace("figura", name))
    expect run_command("map rates") == refusal(
      1,
      "rates: patterns: \"{name}\" has to be one word with no #, to be written on a map",
    )
  })
}

test "a name without its accent, or in another case, is another name" with scenarios {
  name = each("camelia", "Camélia")
  with_map("M:{name}", () => {
    write_file("rates", rates_json.replace("camelia", each(camelia)))
    expect run_command("map rates")
      == refusal(1, "tile r1c1 needs the pattern \"{name}\", which isn't in the rates")
  })
}

test "rates that price one name in two spellings are refused" with scenarios {
  (field, first, second, spellings) = each(
    ("treatments", `"desalinate":`, `"bond":`, dessalinizacao),
    ("patterns", `"camelia":`, `"figura":`, camelia),
  )
  order = each(0, 1)
  with_map("C", () => {
    write_file(
      "rates",
      rates_json
        .replace(first, "\"{spellings[order]}\":")
        .replace(second, "\"{spellings[1 - order]}\":"),
    )
    expect run_command("map rates") == refusal(1, "rates: {field}.{spellings[0]}: appears twice")
  })
}

test "a mistake in the map names its file and line" with scenarios {
  with_map(". .\n. M", () => {
    expect run_command("map rates")
      == refusal(1, `map: line 2: "M": a replica needs a pattern, as in M:camelia`)
  })
}

test "a # in a tile's word, or at its end, is refused and loses no tiles" with scenarios {
  (map, word) = each(
    ("M:barra#2 L L", "M:barra#2"),
    ("M:barra M:barra#2\nL L", "M:barra#2"),
    ("L L# by the door", "L#"),
  )
  with_map(map, () => {
    expect run_command("map rates")
      == refusal(1, "map: line 1: \"{word}\": a comment needs a space before it")
  })
}

test "a map that has no rows, or rows that don't match, is refused" with scenarios {
  (map, message) = each(
    ("# Nave", "the map has no tiles"),
    (". .\nC", "line 2: this row has 1 tile, but the first has 2"),
    (
      ". .\rC C",
      "line 1: a line has to end with LF or CR LF, and not CR alone or another kind of break",
    ),
  )
  with_map(map, () => {
    expect run_command("map rates") == refusal(1, "map: {message}")
  })
}

test "a job that's too large to add up is refused" with scenarios {
  with_map("C C", () => {
    write_file("rates", rates_json.replace("4.50", "50000000000000000"))
    expect run_command("map rates") == refusal(1, "the quote is too large to add up")
  })
}

test "a mistake in the rates is named" with scenarios {
  with_map("C", () => {
    write_file("rates", rates_json.replace("4.50", "-1"))
    expect run_command("map rates")
      == refusal(1, "rates: treatments.clean.per_tile: can't be negative")

    write_file("rates", rates_json.replace(`"bond": `, `"glue": `))
    expect run_command("map rates") == refusal(1, `the step "bond" isn't among the treatments`)
  })
}

test "a price of 1.200 is refused, and isn't taken for 1.20" with scenarios {
  with_map("M:figura", () => {
    write_file("rates", rates_json.replace("130", each("1.200", `"1.200"`, "1.200e3")))
    expect run_command("map rates")
      == refusal(1, "rates: patterns.figura.replica: must have at most 2 digits after the point")
  })
}

test "a price's digits are counted before its exponent, so 1.255e3 is refused" with scenarios {
  with_map("M:figura", () => {
    write_file("rates", rates_json.replace("130", "1.255e3"))
    expect run_command("map rates")
      == refusal(1, "rates: patterns.figura.replica: must have at most 2 digits after the point")
  })
}

test "a third digit is refused in any kind of price, even one that no tile needs" with scenarios {
  (name, price, spoiled, field) = each(
    ("site_minimum", "350", "1.200", "site_minimum"),
    ("per_tile", "4.50", "4.500", "treatments.clean.per_tile"),
    ("site_minimum", "80", "80.000", "treatments.desalinate.site_minimum"),
    ("lifted", "60", "60.000", "setup.lifted"),
    ("per_load", "70", "70.000", "kiln.per_load"),
    ("color_trial", "90", "90.000", "patterns.figura.color_trial"),
  )
  with_map(example_map.utf8_lossy(), () => {
    write_file("rates", rates_json.replace("\"{name}\": {price}", "\"{name}\": {spoiled}"))
    expect run_command("map rates")
      == refusal(1, "rates: {field}: must have at most 2 digits after the point")
  })
}

test "a wrong rate of VAT is named, and no quote is printed" with scenarios {
  (value, reason) = each(
    ("-1", "has to be a whole number from 0 to 100"),
    ("101", "has to be a whole number from 0 to 100"),
    ("6.5", "must be a whole number"),
    (`"23"`, "must be a whole number"),
    ("23.0", "must be a whole number, without a point"),
    ("null", "is null"),
  )
  with_map(example_map.utf8_lossy(), () => {
    write_file("rates", rates_json_with_vat(value))
    expect run_command(each("map rates", "map rates --stage rest"))
      == refusal(1, "rates: vat_percent: {reason}")
  })
}

test "a missing file or argument exits with 2" with scenarios {
  with_map("C", () => {
    expect run_command("map prices") == refusal(2, `"prices": no such file or folder`)
    expect run_command("map").exit_code == 2
  })
}

test "a file that isn't UTF-8 can't be read" with scenarios {
  in_latin_1 = concat(["cam", [0xe9], "lia"])
  (file, contents) = each(("map", example_map), ("rates", rates_json))
  with_map(example_map.utf8_lossy(), () => {
    write_file(file, contents.replace("camelia", in_latin_1))
    expect run_command("map rates") == refusal(2, "\"{file}\": it isn't UTF-8 text")
  })
}

test "help is printed, and isn't an error" with scenarios {
  expected = """
    usage: tilequote [options] MAP RATES
    Prices the restoration of a tile panel from its damage map and your rates.
      MAP            a line for each row of tiles
      RATES          treatments, steps and prices, in JSON
      --stage AREAS  the next stage: areas such as 1,4-6, or lifted, or rest (can be repeated)
      -h, --help

    """
  with_map("C", () => {
    expect run_command("--help") == CommandResult { stdout: expected }
  })
}
