// What claims mean by a cell. None of this is compiled.
import ./tiles { tile_side }

pub spec data Cell { column: Int, row: Int }

pub spec fn Cell.tile_x(self) -> Int { @column.floor_div(tile_side) }
pub spec fn Cell.tile_y(self) -> Int { @row.floor_div(tile_side) }
