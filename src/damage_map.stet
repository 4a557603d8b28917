// Reads a panel from a damage map, which has a line for each row and a word for each tile.
//
//     .  C   CG         # A comment runs to the end of its line.
//     L  LG  M:camelia
import unicode
import ./map_meaning {
  is_one_line, is_tile, is_valid, row_stands_for, rows_in, stands_for, words_in,
}
import ./panel { Condition, Defects, Panel }

pub type Problem =
  | no_tiles
  | other_line_break(line: Int)
  | uneven_row(line: Int, found: Int, expected: Int)
  | bad_tile(line: Int, word: Text, reason: BadTile)

pub table BadTile  | message: Str {
  unknown_mark     | "a tile is a dot, or some of the marks C, G, L, X and M"
  damaged_gap      | "a missing tile can't have other marks"
  no_pattern       | "a replica needs a pattern, as in M:camelia"
  unwanted_pattern | "only a tile marked X or M has a pattern"
  attached_comment | "a comment needs a space before it"
}

pub Problem is Shown {
  fn text(self) -> Text {
    match self {
      :no_tiles => "the map has no tiles"
      :other_line_break(line) =>
        "line {line}: a line has to end with LF or CR LF, and not CR alone or another kind of break"
      :uneven_row(line, found, expected) =>
        "line {line}: this row has {found.with_noun("tile", "tiles")}, but the first has {expected}"
      :bad_tile(line, word, reason) => "line {line}: \"{word}\": {reason.message}"
    }
  }
}

pub fn parse(text: Str) -> Panel {
  claim never panics
  spec written = rows_in(text.lines())

  // Just the valid maps are read, and each word gives the tile in its own row and column.
  claim succeeds == (is_valid(written) and every line in text.lines() { is_one_line(line) })
  claim if succeeds {
    result.rows.size == written.size
      and every index, row in result.rows { row_stands_for(written[index], row) }
  }

  var rows = List<List<Condition>>()
  lines = text.lines()
  for index, whole_line in lines {
    spec done = rows_in(lines[..index])

    invariant rows.size == done.size
    invariant every at, row in rows { row_stands_for(done[at], row) }
    invariant done.size == 0 or is_valid(done)

    line = index + 1

    // Rows that end in some other way would be read as one, or as part of a comment.
    if has_line_break(whole_line.trim_end()) { fail Problem.other_line_break(line) }

    row = parse_row(line, whole_line)
    if row.is_empty() { continue }

    // A tile that was skipped would shift the rest of its row, and give them the wrong neighbors.
    if rows.first() is some(first) and row.size != first.size {
      fail Problem.uneven_row(line, row.size, first.size)
    }

    rows.push(row)
  }

  if rows.is_empty() { fail Problem.no_tiles }
  Panel { rows }
}

// Unicode's line breaks, apart from LF.
const line_breaks: [Str; 6] = ["\r", "\u{b}", "\u{c}", "\u{85}", "\u{2028}", "\u{2029}"]

fn has_line_break(text: Str) -> Bool { line_breaks.any(line_break => text.contains(line_break)) }

fn parse_row(line: Int, text: Str) -> List<Condition> {
  claim succeeds == every word in words_in(text) { is_tile(word) }
  claim if succeeds { row_stands_for(words_in(text), result) }

  words = text.words().list()
  comment_start = words.find_where(word => word.starts_with("#")) else words.size
  words[..comment_start].map(word => {
    parse_tile(word) catch reason { fail Problem.bad_tile(line, unicode.nfc(word), reason) }
  })
}

fn parse_tile(word: Str) -> Condition {
  claim succeeds == is_tile(word)
  claim if succeeds { stands_for(word, result) }

  if word == "." { return :sound }
  if word.has('#') { fail BadTile.attached_comment }

  (marks, pattern) = word.cut(':')
  if marks.is_empty() or not marks.bytes.all(mark => "CGLXM".has(mark)) {
    fail BadTile.unknown_mark
  }

  is_loose = marks.has('L')
  if not marks.has('X') and not marks.has('M') {
    if pattern is not none { fail BadTile.unwanted_pattern }
    return :repairable(Defects {
      is_cracked: marks.has('C'),
      has_lost_glaze: marks.has('G'),
      is_loose,
    })
  }

  if marks.has('M') and marks != "M" { fail BadTile.damaged_gap }
  written = pattern else fail BadTile.no_pattern
  if written.is_empty() { fail BadTile.no_pattern }
  name = unicode.nfc(written)
  if marks == "M" { :gap(name) } else { :beyond_repair(name, is_loose) }
}
