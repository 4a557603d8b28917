// A wall panel, as the restorer surveyed it.

// Rows count from 1 at the top, and columns from 1 at the left.
pub data Position { row: Int, column: Int }

pub Position is Shown {
  fn text(self) -> Text { "r{@row}c{@column}" }
}

pub spec fn Position.comes_before(self, other: Position) -> Bool {
  @row < other.row or (@row == other.row and @column < other.column)
}

// What's wrong with an original that can be saved.
pub data Defects { is_cracked: Bool = false, has_lost_glaze: Bool = false, is_loose: Bool = false }

// What she found at one position. Only the two cases that get a replica have a pattern to paint.
pub type Condition =
  | sound
  | repairable(Defects)
  | beyond_repair(pattern: Text, is_loose: Bool)
  | gap(pattern: Text)

pub data Panel { rows: List<List<Condition>> }

pub fn Condition.needs_work(self) -> Bool {
  claim result
    == (self is not :sound
      | :repairable(Defects { is_cracked: false, has_lost_glaze: false, is_loose: false }))

  match self {
    :sound => false
    :repairable(defects) => defects.is_cracked or defects.has_lost_glaze or defects.is_loose
    :beyond_repair(_, _) | :gap(_) => true
  }
}

pub fn Condition.is_loose(self) -> Bool {
  claim result == (self is :repairable(Defects { is_loose: true, .. }) | :beyond_repair(_, true))

  match self {
    :repairable(defects) => defects.is_loose
    :beyond_repair(_, is_loose) => is_loose
    :sound | :gap(_) => false
  }
}

// The wall around the panel counts as sound, since there's nothing to do there either.
pub fn Panel.at(self, position: Position) -> Condition {
  claim result == (@rows.get(position.row - 1)?.get(position.column - 1) else :sound)

  if not (1 <= position.row <= @rows.size) { return :sound }
  row = @rows[position.row - 1]
  if 1 <= position.column <= row.size { row[position.column - 1] } else { :sound }
}

pub spec fn Panel.tile_count(self) -> Int { @rows.sum(row => row.size) }

// Lists the positions that need work, in reading order.
pub fn Panel.damaged(self) -> List<Position> {
  claim every position: Position { result.has(position) == @at(position).needs_work() }
  claim result.all_distinct(position => position)
  claim every j in 0..result.size {
    every i in 0..j { result[i].comes_before(result[j]) }
  }

  claim result.size <= @tile_count()

  var positions = List<Position>()
  for row, conditions in @rows {
    invariant positions.size <= @rows[..row].sum(done => done.size)

    for column, condition in conditions {
      invariant positions.size <= @rows[..row].sum(done => done.size) + column
      invariant every position: Position {
        is_done = position.row <= row or (position.row == row + 1 and position.column <= column)
        positions.has(position) == (is_done and @at(position).needs_work())
      }

      if condition.needs_work() {
        positions.push(Position { row: row + 1, column: column + 1 })
      }
    }
  }

  positions
}
