import ./damage_map

fn areas_of(map: Str) -> List<Text> {
  find(damage_map.parse(map)).map(area => {
    "{area.method.name} {area.tiles.map(tile => "{tile}").sorted().join(" ")}"
  })
}

test "a sound panel has no areas" { expect areas_of(". .\n. .").is_empty() }

test "loose tiles are lifted together whatever else is wrong with them" {
  expect areas_of("L LC XL:barra") == ["lifted r1c1 r1c2 r1c3"]
}

test "a corner doesn't join two tiles, and nor does the end of a row" {
  expect areas_of(". L\nL .") == ["lifted r1c2", "lifted r2c1"]
}

test "two arms that only meet further down are one area" {
  expect areas_of("L . L\nL L L") == ["lifted r1c1 r1c3 r2c1 r2c2 r2c3"]
}

test "a firm tile is worked in place, and connects nothing to a lifted area" {
  expect areas_of("L C M:barra L") == ["lifted r1c1", "in_place r1c2", "lifted r1c3 r1c4"]
  expect areas_of("L C M:barra") == ["lifted r1c1", "in_place r1c2 r1c3"]
}

test "a gap reaches a loose tile through other gaps, whichever way they wind" {
  expect areas_of("M:a . L\nM:a M:b M:a") == ["lifted r1c1 r1c3 r2c1 r2c2 r2c3"]
}

test "a gap that only meets a loose patch at a corner is worked in place" {
  expect areas_of("L M:a .\n. . M:a") == ["lifted r1c1 r1c2", "in_place r2c3"]
}

test "a gap that reaches no loose tile joins firm ones" {
  expect areas_of("C M:a G L") == ["in_place r1c1 r1c2 r1c3", "lifted r1c4"]
}

test "a caller's rows may differ in length" {
  panel = Panel { rows: [[:gap("a"), :gap("a")], [], [:sound, :gap("a")]] }
  expect find(panel).map(area => area.tiles.size) == [2, 1]
}
