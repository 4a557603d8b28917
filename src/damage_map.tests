import unicode
import ./jobs { random_job }
import ./panel { Position }

test "each word is one tile, and its marks may come in any order" {
  expect parse(". C GC\nLCG M:camélia LXC:barra\n").rows == [
    [
      :sound,
      :repairable(Defects { is_cracked: true }),
      :repairable(Defects { is_cracked: true, has_lost_glaze: true }),
    ],
    [
      :repairable(Defects { is_cracked: true, has_lost_glaze: true, is_loose: true }),
      :gap("camélia"),
      :beyond_repair("barra", true),
    ],
  ]
}

test "comments, blank lines and a Windows editor's additions aren't rows" {
  expect parse("\u{feff}# North wall\r\n\r\n.\tG  # by the door\r\n  L .") == parse(". G\nL .")
}

test "rows that end with CR alone aren't run together, or lost in a comment" {
  expect parse(each("C L\rL C\r", "C L # top\rL C\r")) fails :other_line_break(1)
  expect parse(each("C L\r", "C L\r\r\n")) == parse("C L")
}

test "a row that follows a word processor's line break isn't lost in a comment" {
  expect parse("# North wall\u{2028}L L\nC C\n") fails :other_line_break(1)
}

test "rows on either side of a page break aren't run together" {
  expect parse("C L\u{c}L C\n") fails :other_line_break(1)
}

// Unicode's white space that isn't a tab or a space of some width, which all ends a line.
const vertical_spaces: List<Char> = find_vertical_spaces()

fn find_vertical_spaces() -> List<Char> {
  var found = List<Char>()
  for code in 0..=0xffff {
    c = Char.of(u32(code)) else continue
    if c.is_space() and c != '\t' and unicode.category(c) is not :space_separator { found.push(c) }
  }

  found
}

test "whatever ends a row, the map is read as it looks or else refused" (seed: u64, pick: u8) {
  map = random_job(seed).map
  ending = "{each("", "# by the door")}{each(vertical_spaces)}"
  var edited = ""
  rows = map.lines()
  for index, row in rows {
    edited.add(row)
    edited.add(if index == pick % rows.size { ending } else { "\n" })
  }

  panel = parse(edited) catch _ { return }
  expect panel == parse(map)
}

test "a # anywhere in a map drops only what follows a space, or else is refused" (
  seed: u64,
  pick: u16,
) {
  map = random_job(seed).map.replace(" ", each(" ", "\t"))
  places = List.filled_by(map.size, at => at).filter(at => map.is_boundary(at))
  at = places[pick % places.size]
  (before, after) = (map[..at], map[at..])
  read = outcome("{before}#{after}")
  if at == 0 or map[at - 1].is_space() {
    expect read == outcome("{before}\n{after.cut('\n').1 else ""}")
  } else {
    start = before.split_in(ascii_set(" \t\n")).list().last() else ""
    word = "{start}#{after[..after.bytes.find_in_or_end(ascii_set(" \t\n"))]}"
    expect read == "line {before.count("\n") + 1}: \"{word}\": a comment needs a space before it"
  }
}

// The rows that a map is read as, or why it's refused.
fn outcome(map: Str) -> Text {
  "{parse(map).rows}" catch e { "{e}" }
}

test "letters in a pattern's name aren't marks" {
  expect parse("M:XL X:LM").rows == [[:gap("XL"), :beyond_repair("LM", false)]]
}

test "a tile that could be misread is refused" {
  expect parse_tile(each("c", "Q", "C.", "..", ":barra", "C,G", "Ç")) fails :unknown_mark
  expect parse_tile(each("ML:barra", "XM:barra")) fails :damaged_gap
  expect parse_tile(each("M", "X", "XL:")) fails :no_pattern
  expect parse_tile(each("CGL:barra", "C:")) fails :unwanted_pattern
}

test "a problem names its line in the file" {
  expect parse("# Nave\n. .\n. Q") fails :bad_tile(3, "Q", :unknown_mark)
  expect parse(". .\n\n. . C") fails :uneven_row(3, 3, 2)
  expect parse(each("", "# Nave\n\n")) fails :no_tiles
}

test "any text is read or refused, without a panic" (text: Text) {
  _ = parse(text) catch _ {}
}

test "damaged tiles are listed in reading order" {
  expect parse(". . C\nM:barra . L").damaged() == [
    Position { row: 1, column: 3 },
    Position { row: 2, column: 1 },
    Position { row: 2, column: 3 },
  ]
}
