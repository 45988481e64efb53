// What claims mean by a cell, and by a number of cells. No function here is compiled.
import ./tiles { tile_side }

pub spec data Cell { column: Int, row: Int }

// Which tile it is, counted from the one whose first cell is (0, 0).
pub spec data Place { x: Int, y: Int }

pub spec fn Cell.tile_x(self) -> Int { @column.floor_div(tile_side) }
pub spec fn Cell.tile_y(self) -> Int { @row.floor_div(tile_side) }
pub spec fn Cell.place(self) -> Place { Place { x: @tile_x(), y: @tile_y() } }

// Whether the cell's tile comes before another, going east along each row of tiles from the south.
pub spec fn Cell.is_before(self, tile_x: Int, tile_y: Int) -> Bool {
  @tile_y() < tile_y or (@tile_y() == tile_y and @tile_x() < tile_x)
}

// Cells are counted this far from the origin, which is twice as far as a point can be.
pub const reach = 1 << 21
const side = 2 * reach

pub spec fn Cell.is_in_reach(self) -> Bool { -reach <= @column < reach and -reach <= @row < reach }

// Each cell that's in reach, once, row by row.
pub spec fn all_cells() -> [Cell] {
  opaque

  range_list(0, side * side).map(at => cell_number(at))
}

spec fn cell_number(at: Int) -> Cell { Cell { column: at % side - reach, row: at / side - reach } }

pub proof fn all_cells_has_each_once(cell: Cell) {
  claim all_cells().count(other => other == cell) == Int(cell.is_in_reach())

  number = (cell.row + reach) * side + cell.column + reach

  if cell.is_in_reach() {
    prove range_list(0, number).count(at => cell_number(at) == cell) == 0
    prove range_list(0, side * side).count(at => cell_number(at) == cell) == 1
  }
}

pub proof fn counts_add_up(
  cells: [Cell],
  whole: fn(Cell) -> Bool,
  part: fn(Cell) -> Bool,
  rest: fn(Cell) -> Bool,
) {
  require every cell: Cell { Int(whole(cell)) == Int(part(cell)) + Int(rest(cell)) }
  decreases cells.size

  claim cells.count(whole) == cells.count(part) + cells.count(rest)

  if cells.size > 0 { counts_add_up(cells[..cells.size - 1], whole, part, rest) }
}

// Whether a cell's bit is set, in rows of 64 cells whose first is at (`west`, `south`).
pub spec fn words_hold(words: [u64], west: Int, south: Int, cell: Cell) -> Bool {
  0 <= cell.row - south < words.size and has_bit(words[cell.row - south], cell.column - west)
}

// Counting the bits of some words counts the cells that they stand for.
pub proof fn count_words(is_in: fn(Cell) -> Bool, words: [u64], west: Int, south: Int) {
  require every cell: Cell { is_in(cell) == words_hold(words, west, south, cell) }
  require every cell: Cell {
    if is_in(cell) { cell.is_in_reach() }
  }

  require west % 64 == 0

  claim all_cells().count(is_in) == words.sum(word => word.count_ones())

  count_first_words(is_in, words, west, south, words.size)
}

proof fn count_first_words(
  is_in: fn(Cell) -> Bool,
  words: [u64],
  west: Int,
  south: Int,
  rows: Int,
) {
  require every cell: Cell { is_in(cell) == words_hold(words, west, south, cell) }
  require every cell: Cell {
    if is_in(cell) { cell.is_in_reach() }
  }

  require west % 64 == 0, 0 <= rows <= words.size
  decreases rows

  claim all_cells().count(cell => is_in(cell) and cell.row < south + rows)
    == words[..rows].sum(word => word.count_ones())

  if rows > 0 {
    row = south + rows - 1
    count_first_words(is_in, words, west, south, rows - 1)
    count_word(cell => is_in(cell) and cell.row == row, words[rows - 1], west, row)
  }
}

proof fn count_word(is_in: fn(Cell) -> Bool, word: u64, west: Int, row: Int) {
  require every cell: Cell {
    is_in(cell) == (cell.row == row and has_bit(word, cell.column - west))
  }

  require every cell: Cell {
    if is_in(cell) { cell.is_in_reach() }
  }

  require west % 64 == 0

  claim all_cells().count(is_in) == word.count_ones()

  ones_are_bits(word)
  if Cell { column: west, row }.is_in_reach() {
    unfold all_cells()
    start = (row + reach) * side + west + reach
    prove all_cells().count(is_in)
      == range_list(0, side * side).count(at => has_bit(word, at - start))
    prove range_list(0, start).count(at => has_bit(word, at - start)) == 0
    prove range_list(start + 64, side * side).count(at => has_bit(word, at - start)) == 0
    prove range_list(start, start + 64).count(at => has_bit(word, at - start)) == word.count_ones()
  } else {
    prove every bit in 0..64 {
      not is_in(Cell { column: west + bit, row }) and not has_bit(word, bit)
    }
  }
}

proof fn ones_are_bits(word: u64) {
  claim word.count_ones() == range_list(0, 64).count(bit => has_bit(word, bit))
}
