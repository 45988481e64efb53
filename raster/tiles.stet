// A sparse set of cells, stored as square tiles with one bit for each cell.
//
// A tile has memory of its own only while it's partly set. Empty tiles share one copy, and so do
// full ones, so a large solid area costs little more than its outline.
import ./cells { Cell, Place, all_cells, count_words, reach, words_hold }

part proofs/tiles

// A row of a tile is one word, whose lowest bit is the cell furthest west.
pub const tile_shift = 6
pub const tile_side = 1 << tile_shift
const tile_cells = tile_side * tile_side

const empty_slot: u32 = 0
const full_slot: u32 = 1

pub type TileRow = Int where 0 <= it <= tile_side

pub type Tile { pub readonly rows: [u64; tile_side], pub readonly count: Int }
  claim @count == @rows.sum(word => word.count_ones())

// Some cells of one tile. Only the rows in `first..end` count, and the others may hold anything.
pub data Stencil {
  tile_x: Int = 0,
  tile_y: Int = 0,
  first: TileRow = 0,
  end: TileRow = 0,
  rows: [u64; tile_side] = [0; tile_side],
}

pub spec fn Stencil.holds(self, cell: Cell) -> Bool {
  row = cell.row - @tile_y * tile_side
  @first <= row < @end and has_bit(@rows[row], cell.column - @tile_x * tile_side)
}

// Where to find each tile of one row of tiles, from `first_x` eastward.
type Band { first_x: Int = 0, slots: List<u32> = [] }

spec fn Band.slot(self, tile_x: Int) -> u32 {
  if 0 <= tile_x - @first_x < @slots.size { @slots[tile_x - @first_x] } else { empty_slot }
}

// The rows of tiles from `first_y` northward.
type Bands { first_y: Size, rows: List<Band> = [] }

spec fn slot_in(bands: Bands, place: Place) -> u32 {
  at = place.y - bands.first_y
  if 0 <= at < bands.rows.size { bands.rows[at].slot(place.x) } else { empty_slot }
}

pub type Bitmap { bands: Bands, tiles: List<Tile>, spare_slots: List<u32>, pub readonly count: Int }
  // The count is the number of cells that are set.
  claim @count == all_cells().count(cell => @holds(cell))
  claim every place: Place {
    if slot_in(@bands, place) != empty_slot { is_in_reach(place.x, place.y) }
  }
  // The two shared tiles are never written.
  claim @tiles.size > full_slot and every row in 0..tile_side {
    @tiles[empty_slot].rows[row] == 0 and @tiles[full_slot].rows[row] == u64.max_value()
  }
  // Any other slot is used for one tile at most, or else is spare just once.
  claim every place: Place { slot_in(@bands, place) < @tiles.size }
  claim every a: Place {
    every b: Place {
      if slot_in(@bands, a) == slot_in(@bands, b) and slot_in(@bands, a) > full_slot { a == b }
    }
  }
  claim every slot in @spare_slots {
    full_slot < slot < @tiles.size and every place: Place { slot_in(@bands, place) != slot }
  }
  claim every j in 0..@spare_slots.size {
    every i in 0..j { @spare_slots[i] != @spare_slots[j] }
  }

spec fn is_in_reach(tile_x: Int, tile_y: Int) -> Bool {
  -reach <= tile_x * tile_side < reach and 0 <= tile_y * tile_side < reach
}

pub spec fn Bitmap.holds(self, cell: Cell) -> Bool { tiles_hold(@bands, @tiles, cell) }

pub spec fn Bitmap.is_within(self, other: Bitmap) -> Bool {
  every cell: Cell {
    if @holds(cell) { other.holds(cell) }
  }
}

spec fn tiles_hold(bands: Bands, tiles: [Tile], cell: Cell) -> Bool {
  slot = slot_in(bands, cell.place())
  slot < tiles.size and tiles[slot].holds(cell.tile_x(), cell.tile_y(), cell)
}

// Whether a cell is set, if this is the tile at (`tile_x`, `tile_y`).
spec fn Tile.holds(self, tile_x: Int, tile_y: Int, cell: Cell) -> Bool {
  words_hold(@rows, tile_x * tile_side, tile_y * tile_side, cell)
}

// The bits of a word from `column` up. The column may be off either end of the word.
pub inline fn bits_from(column: Int) -> u64 {
  claim every bit in 0..64 { (((result >> bit) & 1) == 1) == (bit >= column) }

  if column >= tile_side { 0 } else { u64.max_value() <<% max(column, 0) }
}

// No cell can be added south of the row of tiles at `first_y`, and the rows there cost nothing.
pub fn Bitmap.new(first_y: Size = 0) -> Bitmap {
  claim every cell: Cell { not result.holds(cell) }

  empty = Tile { rows: [0; tile_side], count: 0 }
  full = Tile { rows: [u64.max_value(); tile_side], count: tile_cells }
  Bitmap { bands: Bands { first_y }, tiles: [empty, full], spare_slots: [], count: 0 }
}

pub fn Tile.is_full(self) -> Bool {
  claim if result {
    every row in 0..tile_side { @rows[row] == u64.max_value() }
  }

  proof count_bounds_rows(self)
  @count == tile_cells
}

pub fn Bitmap.has(self, column: Int, row: Int) -> Bool {
  claim result == @holds(Cell { column, row })

  ((@word(column >> tile_shift, row) >> (column & (tile_side - 1))) & 1) == 1
}

// One row of cells, from the tile at `tile_x`.
pub inline fn Bitmap.word(self, tile_x: Int, row: Int) -> u64 {
  @tile(tile_x, row >> tile_shift).rows[row & (tile_side - 1)]
}

pub inline fn Bitmap.tile(self, tile_x: Int, tile_y: Int) -> read Tile {
  @tiles[@slot(tile_x, tile_y)]
}

inline fn Bitmap.slot(self, tile_x: Int, tile_y: Int) -> u32 {
  claim result == slot_in(@bands, Place { x: tile_x, y: tile_y })

  band = @bands.rows.get(tile_y - @bands.first_y) else return empty_slot
  band.slots.get(tile_x - band.first_x) else empty_slot
}

// A range of `tile_y` that has every cell.
pub fn Bitmap.tile_rows(self) -> (Int, Int) {
  claim every cell: Cell {
    if @holds(cell) { result.0 <= cell.tile_y() < result.1 }
  }

  (@bands.first_y, @bands.first_y + @bands.rows.size)
}

// A range of `tile_x` that has every cell in one of those rows.
pub fn Bitmap.tile_span(self, tile_y: Int) -> (Int, Int) {
  claim every cell: Cell {
    if @holds(cell) and cell.tile_y() == tile_y { result.0 <= cell.tile_x() < result.1 }
  }

  band = @bands.rows[tile_y - @bands.first_y]
  (band.first_x, band.first_x + band.slots.size)
}

// The `tile_x` of each tile in a row that has any cells, from the west.
pub fn Bitmap.tile_columns(self, tile_y: Int) -> List<Int> {
  band = @bands.rows[tile_y - @bands.first_y]
  var columns = List<Int>()
  for at, slot in band.slots {
    if slot != empty_slot { columns.push(band.first_x + at) }
  }

  columns
}

// The memory that's been allocated for tiles and for finding them.
pub fn Bitmap.bytes(self) -> Int {
  @tiles.size * (tile_cells / 8 + 8) + @bands.rows.sum(band => band.slots.size * 4)
}

// Sets the stencil's cells, and leaves in the stencil just those that were already set. Returns
// whether there were any.
pub inline fn Bitmap.add(edit self, edit stencil: Stencil) -> Bool {
  claim every cell: Cell {
    @holds(cell) == ((old self).holds(cell) or (old stencil).holds(cell))
  }

  claim every cell: Cell {
    stencil.holds(cell) == ((old self).holds(cell) and (old stencil).holds(cell))
  }

  claim every cell: Cell {
    if stencil.holds(cell) { result }
  }

  (tile_x, tile_y) = (stencil.tile_x, stencil.tile_y)
  var slot = @slot(tile_x, tile_y)
  if slot == full_slot { return not stencil.is_empty() }
  if slot == empty_slot {
    if stencil.is_empty() { return false }
    slot = @allocate(tile_x, tile_y)
  }

  spec tiles_before = @tiles
  before = @tiles[slot].count
  had_any = @tiles[slot].add(edit stencil)
  @count += @tiles[slot].count - before
  proof recount(@bands, tiles_before, @tiles, Place { x: tile_x, y: tile_y })
  if @tiles[slot].is_full() { @share(tile_x, tile_y, full_slot) }
  had_any
}

spec fn Stencil.word(self, row: Int) -> u64 {
  if @first <= row < @end { @rows[row] } else { 0 }
}

inline fn Tile.add(edit self, edit stencil: Stencil) -> Bool {
  claim stencil == Stencil { ..old stencil, rows: stencil.rows }
  claim every row in 0..tile_side { @rows[row] == ((old @rows)[row] | (old stencil).word(row)) }
  claim every row in stencil.first..stencil.end {
    stencil.rows[row] == ((old @rows)[row] & (old stencil).rows[row])
  }

  claim every row in stencil.first..stencil.end { result or stencil.rows[row] == 0 }

  var added = 0, repeated: u64 = 0
  for row in stencil.first..stencil.end {
    // The count is brought up to date after the loop.
    invariant @rows.sum(word => word.count_ones()) == @count + added

    before = @rows[row]
    cells = stencil.rows[row]
    @rows[row] = before | cells
    stencil.rows[row] = before & cells
    added += (cells & ~before).count_ones()
    repeated |= before & cells
  }

  @count += added
  repeated != 0
}

// Clears the cells that are in `other`. It visits only `other`'s tiles.
pub fn Bitmap.remove(edit self, other: Bitmap) {
  claim every cell: Cell {
    @holds(cell) == ((old self).holds(cell) and not other.holds(cell))
  }

  (south, north) = other.tile_rows()
  for tile_y in south..north {
    invariant every cell: Cell {
      is_done = other.holds(cell) and cell.tile_y() < tile_y
      @holds(cell) == ((old self).holds(cell) and not is_done)
    }

    (west, east) = other.tile_span(tile_y)
    for tile_x in west..east {
      invariant every cell: Cell {
        is_done = other.holds(cell) and cell.is_before(tile_x, tile_y)
        @holds(cell) == ((old self).holds(cell) and not is_done)
      }

      @remove_from_tile(tile_x, tile_y, other.tile(tile_x, tile_y))
    }
  }
}

fn Bitmap.remove_from_tile(edit self, tile_x: Int, tile_y: Int, cells: Tile) {
  claim every cell: Cell {
    @holds(cell) == ((old self).holds(cell) and not cells.holds(tile_x, tile_y, cell))
  }

  var slot = @slot(tile_x, tile_y)
  proof count_bounds_rows(cells)
  if slot == empty_slot or cells.count == 0 { return }
  if slot == full_slot { slot = @allocate(tile_x, tile_y) }

  spec tiles_before = @tiles
  before = @tiles[slot].count
  @tiles[slot].remove(cells)
  @count += @tiles[slot].count - before
  proof recount(@bands, tiles_before, @tiles, Place { x: tile_x, y: tile_y })
  proof count_bounds_rows(@tiles[slot])
  if @tiles[slot].count == 0 { @share(tile_x, tile_y, empty_slot) }
}

fn Tile.remove(edit self, other: Tile) {
  claim every row in 0..tile_side { @rows[row] == ((old @rows)[row] & ~other.rows[row]) }

  for row in 0..tile_side { @rows[row] &= ~other.rows[row] }
  @count = @rows.sum(word => word.count_ones())
}

// Gives an empty or a full tile memory of its own.
fn Bitmap.allocate(edit self, tile_x: Int, tile_y: Int) -> u32 {
  spec place = Place { x: tile_x, y: tile_y }
  require -reach <= tile_x * tile_side < reach and 0 <= tile_y * tile_side < reach
  proved require slot_in(@bands, place) <= full_slot
  claim result == slot_in(@bands, place) and result > full_slot
  claim every cell: Cell { @holds(cell) == (old self).holds(cell) }

  tile = copy @tile(tile_x, tile_y)
  slot = @spare_slots.pop() else u32(@tiles.size)
  if slot == @tiles.size { @tiles.push(tile) } else { @tiles[slot] = tile }
  set_slot(edit @bands, tile_x, tile_y, slot)
  slot
}

// Gives up the memory of a tile that has become the same as a shared one.
fn Bitmap.share(edit self, tile_x: Int, tile_y: Int, shared_slot: u32) {
  spec slot = slot_in(old @bands, Place { x: tile_x, y: tile_y })
  proved require shared_slot <= full_slot < slot
  proved require every row in 0..tile_side {
    @tiles[slot].rows[row] == @tiles[shared_slot].rows[row]
  }

  claim every cell: Cell { @holds(cell) == (old self).holds(cell) }

  @spare_slots.push(@slot(tile_x, tile_y))
  set_slot(edit @bands, tile_x, tile_y, shared_slot)
}

fn set_slot(edit bands: Bands, tile_x: Int, tile_y: Int, slot: u32) {
  claim every place: Place {
    slot_in(bands, place)
      == if place == Place { x: tile_x, y: tile_y } { slot } else { slot_in(old bands, place) }
  }

  at = tile_y - bands.first_y
  if bands.rows.size <= at { bands.rows.grow_to(at + 1, Band {}) }
  bands.rows[at].set(tile_x, slot)
}

fn Band.set(edit self, tile_x: Int, slot: u32) {
  claim every place: Place {
    @slot(place.x) == if place.x == tile_x { slot } else { (old self).slot(place.x) }
  }

  if @slots.is_empty() { @first_x = tile_x }
  if tile_x < @first_x {
    // Doubling keeps a long drive westward from moving the list for every tile.
    extra = max(@first_x - tile_x, @slots.size)
    @slots = List.filled(extra, empty_slot) + @slots
    @first_x -= extra
  }

  at = tile_x - @first_x
  if at >= @slots.size { @slots.grow_to(at + 1, empty_slot) }
  @slots[at] = slot
}

pub inline fn Stencil.is_empty(self) -> Bool {
  claim every cell: Cell {
    if @holds(cell) { not result }
  }

  var cells: u64 = 0
  for row in @first..@end { cells |= @rows[row] }

  cells == 0
}

pub inline fn Stencil.count(self) -> Int {
  proved require every cell: Cell {
    if @holds(cell) { cell.is_in_reach() }
  }

  claim result == all_cells().count(cell => @holds(cell))

  var count = 0
  for row in @first..@end {
    invariant count == range_list(@first, row).sum(at => @word(at).count_ones())

    count += @rows[row].count_ones()
  }

  proof count_stencil(self)
  count
}

// Counts the stencil's cells that are in the bitmap.
pub inline fn Stencil.count_in(self, bitmap: Bitmap) -> Int {
  claim result == all_cells().count(cell => @holds(cell) and bitmap.holds(cell))

  tile = bitmap.tile(@tile_x, @tile_y)
  proof count_bounds_rows(tile)
  if tile.count == 0 { return 0 }
  var count = 0
  for row in @first..@end {
    invariant count == range_list(@first, row).sum(at => (@word(at) & tile.word(at)).count_ones())

    count += (@rows[row] & tile.rows[row]).count_ones()
  }

  proof count_overlap(self, tile)
  count
}

// Removes the stencil's cells that aren't in the bitmap.
pub inline fn Stencil.clip_to(edit self, bitmap: Bitmap) {
  claim every cell: Cell {
    @holds(cell) == ((old self).holds(cell) and bitmap.holds(cell))
  }

  tile = bitmap.tile(@tile_x, @tile_y)
  if tile.is_full() { return }
  for row in @first..@end { @rows[row] &= tile.rows[row] }
}
