// What a damage map means, as README.md gives it. Only claims use these definitions, and they call
// none of the code that reads a map, so that a slip there can't change them too.
import unicode
import ./panel { Condition, Defects, Position }

// The words of each line that has any, apart from its comment.
pub spec fn rows_in(lines: [Str]) -> [[[u8]]] {
  lines.map(line => words_in(line)).filter(words => words.size > 0)
}

// A line is split at its spaces first, so a comment can't begin partway through a word.
pub spec fn words_in(line: [u8]) -> [[u8]] {
  words = line.word_list()
  words[..words.find_where(word => word.first() == '#') else words.size]
}

// Whether nothing that Unicode counts as a line break is inside a line: a vertical tab, a form
// feed, a carriage return, a next line, or a line or paragraph separator.
pub spec fn is_one_line(line: [u8]) -> Bool {
  inside = line.trim_end()
  not (inside.contains("\u{b}")
    or inside.contains("\u{c}")
    or inside.contains("\r")
    or inside.contains("\u{85}")
    or inside.contains("\u{2028}")
    or inside.contains("\u{2029}"))
}

// The word at a position. The wall around the panel counts as sound.
pub spec fn word_at(rows: [[[u8]]], tile: Position) -> [u8] {
  rows.get(tile.row - 1)?.get(tile.column - 1) else "."
}

// A word's marks come before its colon, and its pattern after.
pub spec fn has_mark(word: [u8], mark: u8) -> Bool { word.cut(':').0.has(mark) }

// A pattern's name is its composed form, which is the same however its accents are stored.
pub spec fn pattern_in(word: [u8]) -> [u8] { unicode.nfc_spec(word.cut(':').1 else []) }

pub spec fn is_tile(word: [u8]) -> Bool {
  if word.has('#') { return false }
  (marks, pattern) = word.cut(':')
  if pattern is some(name) {
    name.size > 0
      and (marks == "M"
        or (marks.has('X') and every mark in marks { mark is 'C' | 'G' | 'L' | 'X' }))
  } else {
    word == "." or (marks.size > 0 and every mark in marks { mark is 'C' | 'G' | 'L' })
  }
}

// A map has at least one row, all its rows are of one length, and every word is a tile.
pub spec fn is_valid(rows: [[[u8]]]) -> Bool {
  rows.size > 0 and every row in rows {
    row.size == rows[0].size and every word in row { is_tile(word) }
  }
}

// Whether this is the condition that a word stands for.
pub spec fn stands_for(word: [u8], condition: Condition) -> Bool {
  match condition {
    :sound => word == "."
    :repairable(Defects { is_cracked, has_lost_glaze, is_loose }) => not has_mark(word, 'X')
      and not has_mark(word, 'M')
      and (is_cracked or has_lost_glaze or is_loose)
      and is_cracked == has_mark(word, 'C')
      and has_lost_glaze == has_mark(word, 'G')
      and is_loose == has_mark(word, 'L')
    :beyond_repair(pattern, is_loose) => has_mark(word, 'X')
      and not has_mark(word, 'M')
      and pattern == pattern_in(word)
      and is_loose == has_mark(word, 'L')
    :gap(pattern) => word.cut(':').0 == "M" and pattern == pattern_in(word)
  }
}

pub spec fn row_stands_for(words: [[u8]], row: [Condition]) -> Bool {
  words.size == row.size and every column, condition in row { stands_for(words[column], condition) }
}
