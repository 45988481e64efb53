// A sparse set of cells, stored as square tiles with one bit for each cell.
//
// A tile has memory of its own only while it's partly set. Empty tiles share one copy, and so do
// full ones, so a large solid area costs little more than its outline.
import ./cells { Cell }

// A row of a tile is one word, whose lowest bit is the cell furthest west.
pub const tile_shift = 6
pub const tile_side = 1 << tile_shift
const tile_cells = tile_side * tile_side

const empty_slot: u32 = 0
const full_slot: u32 = 1

pub type TileRow = Int where 0 <= it <= tile_side

pub data Tile { rows: [u64; tile_side], count: Int }

// Some cells of one tile. Only the rows in `first..end` count, and the others may hold anything.
pub data Stencil {
  tile_x: Int = 0,
  tile_y: Int = 0,
  first: TileRow = 0,
  end: TileRow = 0,
  rows: [u64; tile_side] = [0; tile_side],
}

pub spec fn Stencil.holds(self, cell: Cell) -> Bool {
  row = cell.row - @tile_y * tile_side
  @first <= row < @end and has_bit(@rows[row], cell.column - @tile_x * tile_side)
}

// Where to find each tile of one row of tiles, from `first_x` eastward.
type Band { first_x: Int = 0, slots: List<u32> = [] }

pub type Bitmap {
  bands: List<Band>,
  tiles: List<Tile>,
  spare_slots: List<u32>,
  pub readonly count: Int,
}

// The bits of a word from `column` up. The column may be off either end of the word.
pub inline fn bits_from(column: Int) -> u64 {
  claim every bit in 0..64 { (((result >> bit) & 1) == 1) == (bit >= column) }

  if column >= tile_side { 0 } else { u64.max_value() <<% max(column, 0) }
}

pub fn Bitmap.new() -> Bitmap {
  full = Tile { rows: [u64.max_value(); tile_side], count: tile_cells }
  Bitmap { bands: [], tiles: [empty_tile(), full], spare_slots: [], count: 0 }
}

fn empty_tile() -> Tile { Tile { rows: [0; tile_side], count: 0 } }

pub fn Tile.is_full(self) -> Bool { @count == tile_cells }

pub fn Bitmap.has(self, column: Int, row: Int) -> Bool {
  ((@word(column >> tile_shift, row) >> (column & (tile_side - 1))) & 1) == 1
}

// One row of cells, from the tile at `tile_x`.
pub inline fn Bitmap.word(self, tile_x: Int, row: Int) -> u64 {
  @tile(tile_x, row >> tile_shift).rows[row & (tile_side - 1)]
}

pub inline fn Bitmap.tile(self, tile_x: Int, tile_y: Int) -> read Tile {
  @tiles[@slot(tile_x, tile_y)]
}

inline fn Bitmap.slot(self, tile_x: Int, tile_y: Int) -> u32 {
  band = @bands.get(tile_y) else return empty_slot
  band.slots.get(tile_x - band.first_x) else empty_slot
}

// Every cell is in a row of tiles from 0 up to this.
pub fn Bitmap.tile_rows(self) -> Int { @bands.size }

// The `tile_x` of each tile in a row that has any cells, from the west.
pub fn Bitmap.tile_columns(self, tile_y: Int) -> List<Int> {
  band = @bands[tile_y]
  var columns = List<Int>()
  for at, slot in band.slots {
    if slot != empty_slot { columns.push(band.first_x + at) }
  }

  columns
}

// The memory that's been allocated for tiles and for finding them.
pub fn Bitmap.bytes(self) -> Int {
  @tiles.size * (tile_cells / 8 + 8) + @bands.sum(band => band.slots.size * 4)
}

// Sets the stencil's cells, and leaves in the stencil just those that were already set. Returns
// whether there were any.
pub inline fn Bitmap.add(edit self, edit stencil: Stencil) -> Bool {
  var slot = @slot(stencil.tile_x, stencil.tile_y)
  if slot == full_slot { return not stencil.is_empty() }
  if slot == empty_slot {
    if stencil.is_empty() { return false }
    slot = @allocate(stencil.tile_x, stencil.tile_y)
  }

  edit tile = @tiles[slot]
  var added = 0, repeated: u64 = 0
  for row in stencil.first..stencil.end {
    before = tile.rows[row]
    cells = stencil.rows[row]
    tile.rows[row] = before | cells
    stencil.rows[row] = before & cells
    added += (cells & ~before).count_ones()
    repeated |= before & cells
  }

  tile.count += added
  if tile.is_full() { @share_full(stencil.tile_x, stencil.tile_y) }
  @count += added
  repeated != 0
}

fn Bitmap.allocate(edit self, tile_x: Int, tile_y: Int) -> u32 {
  require tile_y >= 0

  slot = @spare_slots.pop() else u32(@tiles.size)
  if slot == @tiles.size { @tiles.push(empty_tile()) } else { @tiles[slot] = empty_tile() }
  @set_slot(tile_x, tile_y, slot)
  slot
}

fn Bitmap.share_full(edit self, tile_x: Int, tile_y: Int) {
  @spare_slots.push(@slot(tile_x, tile_y))
  @set_slot(tile_x, tile_y, full_slot)
}

fn Bitmap.set_slot(edit self, tile_x: Int, tile_y: Int, slot: u32) {
  while @bands.size <= tile_y { @bands.push(Band {}) }
  edit band = @bands[tile_y]
  if band.slots.is_empty() { band.first_x = tile_x }
  if tile_x < band.first_x {
    // Doubling keeps a long drive westward from moving the list for every tile.
    extra = max(band.first_x - tile_x, band.slots.size)
    band.slots = List.filled(extra, empty_slot) + band.slots
    band.first_x -= extra
  }

  at = tile_x - band.first_x
  if at >= band.slots.size { band.slots.grow_to(at + 1, empty_slot) }
  band.slots[at] = slot
}

pub inline fn Stencil.is_empty(self) -> Bool {
  var cells: u64 = 0
  for row in @first..@end { cells |= @rows[row] }
  cells == 0
}

pub inline fn Stencil.count(self) -> Int {
  var count = 0
  for row in @first..@end { count += @rows[row].count_ones() }
  count
}

// Counts the stencil's cells that are in the bitmap.
pub inline fn Stencil.count_in(self, bitmap: Bitmap) -> Int {
  tile = bitmap.tile(@tile_x, @tile_y)
  if tile.count == 0 { return 0 }
  var count = 0
  for row in @first..@end { count += (@rows[row] & tile.rows[row]).count_ones() }
  count
}

// Removes the stencil's cells that aren't in the bitmap.
pub inline fn Stencil.clip_to(edit self, bitmap: Bitmap) {
  tile = bitmap.tile(@tile_x, @tile_y)
  if tile.is_full() { return }
  for row in @first..@end { @rows[row] &= tile.rows[row] }
}
