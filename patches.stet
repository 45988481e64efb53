// Turns cells into the patches that a report lists.
import ./ground/grid { Grid, Point }
import ./ground/problem { Problem }
import ./raster/clusters
import ./raster/tiles { Bitmap }

// Cells that were all missed, or all doubled, and that touch at their sides or corners. `area` is
// in square metres. `inside` is the centre of one of the cells, which the middle of the bounding
// box needn't be.
pub data Patch { cells: Int, area: F64, south_west: Point, north_east: Point, inside: Point }

// The patches of those `cells` that aren't `excluded`, largest first.
pub fn patches_of(cells: Bitmap, excluded: Bitmap, grid: Grid, min_area: F64) -> List<Patch> {
  if min_area.is_nan() { fail Problem.bad_min_area }
  var found = clusters.find(cells, excluded)
  found.retain(cluster => grid.area_of(cluster.cells) >= min_area)
  found.sort_by_int(cluster => -cluster.cells)
  found.map(cluster => Patch {
    cells: cluster.cells,
    area: grid.area_of(cluster.cells),
    south_west: grid.point_at(F64(cluster.west), F64(cluster.south)),
    north_east: grid.point_at(F64(cluster.east), F64(cluster.north)),
    inside: grid.point_at(F64(cluster.first_column) + 0.5, F64(cluster.south) + 0.5),
  })
}
