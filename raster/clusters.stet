// Groups cells that touch, at a side or a corner, in one pass from south to north.
import ./tiles { Bitmap, bits_from, tile_side }

// The cells lie in `west..east` and `south..north`. The first of them is at (`first_column`,
// `south`).
pub data Cluster { cells: Int, west: Int, east: Int, south: Int, north: Int, first_column: Int }

// The cells `from..to` of one row.
type Run { from: Int, to: Int, label: Int = 0 }

// A label that's its own parent stands for a cluster. The others have been merged into an earlier
// one.
type Labels { parents: List<Int> = [], clusters: List<Cluster> = [] }

// Finds the clusters of the cells that are in `within` and not in `except`, in the order of their
// first cells.
pub fn find(within: Bitmap, except: Bitmap) -> List<Cluster> {
  var labels = Labels {}, below = List<Run>(), runs = List<Run>()
  (south, north) = within.tile_rows()
  for tile_y in south..north {
    columns =
      within.tile_columns(tile_y).filter(tile_x => not except.tile(tile_x, tile_y).is_full())
    for row in tile_y * tile_side..(tile_y + 1) * tile_side {
      runs.clear()
      for tile_x in columns {
        add_runs(
          within.word(tile_x, row) & ~except.word(tile_x, row),
          tile_x * tile_side,
          edit runs,
        )
      }

      labels.label_row(row, edit runs, below)
      swap(edit runs, edit below)
    }
  }

  labels.roots()
}

// Adds the runs of a word whose lowest bit is column `left`.
fn add_runs(word: u64, left: Int, edit runs: List<Run>) {
  var rest = word
  for _ in 0..tile_side {
    if rest == 0 { break }
    from = rest.trailing_zeros()
    to = (~rest & bits_from(from)).trailing_zeros()
    rest &= bits_from(to)
    if edit runs.last() is some(last) and last.to == left + from {
      last.to = left + to
    } else {
      runs.push(Run { from: left + from, to: left + to })
    }
  }
}

fn Labels.label_row(edit self, row: Int, edit runs: [Run], below: [Run]) {
  var passed = 0
  for edit run in runs {
    while passed < below.size and below[passed].to < run.from { passed += 1 }

    var joined: Int? = none
    for other in below[passed..] {
      if other.from > run.to { break }
      root = @root(other.label)
      joined = if joined is some(label) { @merge(label, root) } else { root }
    }

    cells = Cluster {
      cells: run.to - run.from,
      west: run.from,
      east: run.to,
      south: row,
      north: row + 1,
      first_column: run.from,
    }

    run.label = joined else @parents.size
    if joined is none {
      @parents.push(run.label)
      @clusters.push(cells)
    } else {
      @clusters[run.label].absorb(cells)
    }
  }
}

fn Labels.root(edit self, label: Int) -> Int {
  var at = label
  while @parents[at] < at {
    decreases at

    grandparent = @parents[@parents[at]]
    parent = @parents[at]
    @parents[at] = grandparent
    at = parent
  }

  at
}

// Joins two roots, and returns the one that's left.
fn Labels.merge(edit self, a: Int, b: Int) -> Int {
  (earlier, later) = (min(a, b), max(a, b))
  if earlier != later {
    @parents[later] = earlier
    @clusters[earlier].absorb(copy @clusters[later])
  }

  earlier
}

fn Labels.roots(self) -> List<Cluster> {
  var roots = List<Cluster>()
  for label, cluster in @clusters {
    if @parents[label] == label { roots.push(cluster) }
  }

  roots
}

// `later` has to start after this cluster's first cell.
fn Cluster.absorb(edit self, later: Cluster) {
  @cells += later.cells
  @west = min(@west, later.west)
  @east = max(@east, later.east)
  @north = max(@north, later.north)
}
