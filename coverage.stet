// Paints the ground that a spreader's sections sweep, switches sections off over ground that's
// already treated, and reports what was missed or doubled.
//
// Lengths are in metres on a flat map, with x to the east and y to the north. Headings are in
// degrees clockwise from north. Sections are numbered from the driver's left.

pub module

import ./field as fields
import ./ground/grid as grids { Grid }
import ./ground/problem
import ./machine/boom as booms { Sweep, check_pose }
import ./machine/course { Course }
import ./machine/drive { Drive }
import ./machine/fix { Fix }
import ./machine/legs { paint_legs, passes_in_legs }
import ./machine/motion
import ./machine/painting { are_nested, paint, passes_over, times, times_after }
import ./machine/rounding { Measure }
import ./machine/survey { is_survey_of, sees_no, sees_only, survey }
import ./machine/switching { Verdict, verdict_on }
import ./machine/timing as timings { look_of }
import ./patches { patches_of }
import ./raster/cells { Cell, all_cells }
import ./raster/tiles { Bitmap }

pub type Boom = booms.Boom
pub type Field = fields.Field
pub type GroundAhead = switching.GroundAhead
pub type LookAhead = switching.LookAhead
pub type Patch = patches.Patch
pub type Percent = switching.Percent
pub type Point = grids.Point
pub type Pose = motion.Pose
pub type Problem = problem.Problem
pub type Timing = timings.Timing

// How often a cell of the field has been treated.
pub type Treatment = untreated | once | repeated

// Numbers of cells. `Painter.area_of` turns one into square metres.
pub data Totals { field: Int, untreated: Int, once: Int, repeated: Int }

// One machine's work on one field. It has a `drive` only during timed driving.
pub type Painter {
  field: Field,
  boom: Boom,
  treated: Bitmap,
  doubled: Bitmap,
  course: Course,
  drive: Drive?,
  pub readonly pose: Pose,
}
  // The treated cells lie within the field, and the doubled ones within those.
  claim are_nested(@field.cells, @treated, @doubled)

// What the map shows for a cell, or none if it's outside the field.
spec fn Painter.treatment_of(self, cell: Cell) -> Treatment? {
  if not @field.cells.holds(cell) { return none }
  match times(@treated, @doubled, cell) {
    0 => :untreated
    1 => :once
    else => :repeated
  }
}

pub fn Painter.new(take field: Field, take boom: Boom, start: Pose) -> Painter fails Problem {
  claim succeeds == (check_pose(old boom, (old field).grid, start) succeeds)
  claim if succeeds {
    identical(result.field, old field) and identical(result.boom, old boom)
  }

  claim if succeeds {
    identical(result.pose, start) and every cell: Cell {
      result.treatment_of(cell)
        == if (old field).cells.holds(cell) { some(Treatment.untreated) } else { none }
    }
  }

  check_pose(boom, field.grid, start)
  Painter {
    field,
    boom,
    treated: Bitmap.new(),
    doubled: Bitmap.new(),
    course: Course.straight_from(start),
    drive: none,
    pose: start,
  }
}

// Moves the boom, and paints the strip of each section that was on during the move. Like `jump_to`,
// it ends any timed driving.
pub fn Painter.move_to(edit self, pose: Pose, sections_on: [Bool]) fails Problem {
  claim if fails { identical(self, old self) } else { identical(@pose, pose) }
  claim if sections_on.size != @boom.sections() { fails :wrong_section_count }
  claim identical(@field, old @field) and identical(@boom, old @boom)

  // No move is refused for any other reason than these.
  claim succeeds
    == (sections_on.size == @boom.sections()
      and (check_pose(@boom, @field.grid, pose) succeeds)
      and (not sections_on.has(true)
        or (Sweep.between(@boom, @field.grid, old @pose, pose) succeeds)))

  // Each cell of the field is treated once more for each strip that covers it, of the sections that
  // are on.
  claim if succeeds and sections_on.has(true) {
    Sweep.between(@boom, @field.grid, old @pose, pose) returns sweep and every cell: Cell {
      passes = passes_over(cell, sweep, sweep.pieces, sections_on)
      times(@treated, @doubled, cell)
        == times_after(passes, @field.cells, old @treated, old @doubled, cell)
    }
  }

  claim if not sections_on.has(true) {
    identical(@treated, old @treated) and identical(@doubled, old @doubled)
  }

  if sections_on.size != @boom.sections() { fail Problem.wrong_section_count }
  check_pose(@boom, @field.grid, pose)
  if sections_on.has(true) {
    sweep = Sweep.between(@boom, @field.grid, @pose, pose)
    paint(sweep, sections_on, @field.cells, edit @treated, edit @doubled)
  }

  @move_boom(pose)
  @drive = none
}

// Puts the boom somewhere else and paints nothing, as after a gap in the stream of positions.
pub fn Painter.jump_to(edit self, pose: Pose) fails Problem {
  claim succeeds == (check_pose(@boom, @field.grid, pose) succeeds)
  claim if fails { identical(self, old self) } else { identical(@pose, pose) }
  claim identical(@treated, old @treated) and identical(@doubled, old @doubled)
  claim identical(@field, old @field) and identical(@boom, old @boom)

  check_pose(@boom, @field.grid, pose)
  @jump_boom(pose)
  @drive = none
}

// What every move does to the course and the pose, timed or not.
fn Painter.move_boom(edit self, pose: Pose) {
  @course.follow(pose, @boom.width)
  @pose = pose
}

// The same for every jump.
fn Painter.jump_boom(edit self, pose: Pose) {
  @course = Course.straight_from(pose)
  @pose = pose
}

// Jumps to `pose` and begins timed driving there, with every gate shut and the master switch off.
// Times are in seconds, from any origin.
pub fn Painter.begin_timed(edit self, pose: Pose, time: F64, timing: Timing) fails Problem {
  claim if fails {
    identical(self, old self)
  } else {
    @drive is some(begun) and not begun.is_master_on and identical(begun.waiting_at, some(pose))
  }

  claim identical(@treated, old @treated) and identical(@doubled, old @doubled)

  drive = Drive.new(timing, @boom.sections(), Fix { pose, time })
  check_pose(@boom, @field.grid, pose)

  // A length that `sections_wanted` would refuse here is a bad setting.
  _ = Course.straight_from(pose).sweep_ahead(@boom, @field.grid, pose, look_of(timing, 0.0))
  @jump_to(pose)
  @drive = drive
}

// Off commands every section off at `time`, and keeps them off. On lets the next pose command them.
// If `time` goes back or isn't finite, on is refused, and off counts from the last accepted time.
pub fn Painter.set_master(edit self, is_on: Bool, time: F64) fails Problem {
  claim if fails { identical(self, old self) } else { @drive?.is_master_on == is_on }
  claim identical(@treated, old @treated) and identical(@doubled, old @doubled)

  claim if old @drive is some(last) {
    @drive is some(now) and identical(now.waiting_at, last.waiting_at)
  }

  // In timed driving, switching off always works, and leaves no section commanded on.
  claim if not is_on and old @drive is not none {
    succeeds and @drive is some(now) and not now.commands().has(true)
  }

  edit drive = @drive else fail Problem.not_timed
  drive.set_master(is_on, time)
}

// Moves the boom, paints what each section swept while it was really spreading, and returns the
// commands to give the gates at `time`.
pub fn Painter.drive_to(edit self, pose: Pose, time: F64) -> List<Bool> fails Problem {
  claim if fails { identical(self, old self) } else { identical(@pose, pose) }
  claim @drive?.is_master_on == (old @drive)?.is_master_on

  // These are README.md's figures, in m/s and in metres. They're kept apart from the code's own, so
  // that a slip in those breaks a claim.
  spec standing_speed = 0.25
  spec waiting_distance = 0.25

  spec fix = Fix { pose, time }
  spec jumps = old @drive is some(earlier) and earlier.is_jump(fix)
  spec is_at_speed =
    old @drive is some(previous) and Measure.speed(previous.last_fix, fix).reaches(standing_speed)

  // With the master switch off, or the machine standing, no section is commanded on.
  claim if succeeds and result.has(true) {
    @drive is some(now) and now.is_master_on and if jumps { is_at_speed } else { now.is_moving() }
  }

  // A jump paints nothing, and at speed it repeats the last commands.
  claim if succeeds and jumps {
    identical(@treated, old @treated)
      and identical(@doubled, old @doubled)
      and old @drive is some(last)
      and (not is_at_speed or result == last.commands())
  }

  // A jump starts a wait, as beginning does. It ends at the first pose that's 25 cm away, and until
  // then no section comes on.
  spec is_still_near = (old @drive)?.waiting_at is some(start)
    and not Measure.metres(start, pose).reaches(waiting_distance)

  claim if succeeds {
    identical(
      @drive?.waiting_at,
      if jumps { some(pose) } else if is_still_near { (old @drive)?.waiting_at } else { none },
    )
  }

  claim if succeeds and @drive?.waiting_at is not none and old @drive is some(last) {
    every section, is_on in result {
      if is_on { last.commands()[section] }
    }
  }

  // Each cell of the field is treated once more for each strip that covers it in each leg of a
  // move.
  claim if succeeds and not jumps and old @drive is some(last) {
    spec legs = last.legs_to(fix)

    every cell: Cell {
      passes = passes_in_legs(cell, legs, legs.size, @boom, @field.grid)
      times(@treated, @doubled, cell)
        == times_after(passes, @field.cells, old @treated, old @doubled, cell)
    }
  }

  // The drive is out of the painter meanwhile, so that it can look ahead through the rest of it.
  var drive = @drive.take() else fail Problem.not_timed
  @follow_fix(edit drive, Fix { pose, time }) catch problem {
    @drive = drive
    fail problem
  }

  commands = drive.commands()
  @drive = drive
  commands
}

// All that can fail comes before the first change.
fn Painter.follow_fix(edit self, edit drive: Drive, fix: Fix) {
  drive.check(fix)
  check_pose(@boom, @field.grid, fix.pose)
  if drive.is_jump(fix) {
    @jump_boom(fix.pose)
    drive.jump_to(fix)
  } else {
    paint_legs(drive.legs_to(fix), @boom, @field.grid, @field.cells, edit @treated, edit @doubled)
    @move_boom(fix.pose)
    drive.move_to(fix, look => @verdicts(look))
  }
}

// A look that leaves the grid is taken to be outside the field. Refusing its pose would lose ground
// that was really spread, and leave the gates open.
fn Painter.verdicts(self, look: LookAhead) -> List<Verdict> {
  grounds = @ground_ahead(look) catch _ { return List.filled(@boom.sections(), Verdict.outside) }
  grounds.map(ground => verdict_on(ground, look))
}

// Takes the ground inside a ring of corners out of the field for good, as a hole would have. Any of
// it that was treated leaves the totals too.
pub fn Painter.mark_zone(edit self, corners: [Point]) fails Problem {
  claim succeeds == ((old @field).zone(corners) succeeds)
  claim if fails { identical(self, old self) }

  // The zone's cells are outside the field, and every other cell is as it was.
  claim if succeeds {
    (old @field).zone(corners) returns taken and every cell: Cell {
      @treatment_of(cell) == if taken.holds(cell) { none } else { (old self).treatment_of(cell) }
    }
  }

  // The field's total goes down by their number, and some of it is left.
  claim if succeeds {
    (old @field).zone(corners) returns taken
      and @field.cells.count == (old @field).cells.count - taken.count
      and @field.cells.count > 0
  }

  // Only the map changes, so the look-ahead covers the same ground, and timed driving goes on.
  claim identical(@field.grid, (old @field).grid)
  claim identical(self, Painter { ..old self, field: @field, treated: @treated, doubled: @doubled })

  zone = @field.zone(corners)
  @doubled.remove(zone)
  @treated.remove(zone)
  @field.cells.remove(zone)
}

// Says which sections should be on over the ground ahead.
pub fn Painter.sections_wanted(self, look: LookAhead) -> List<Bool> fails Problem {
  // There's an answer for each section, from that section's own ground and the caller's limits.
  claim succeeds == (@ground_ahead(look) succeeds)
  claim if succeeds {
    spec grounds = @ground_ahead(look)

    result.size == @boom.sections() and every section, is_on in result {
      ground = grounds[section]
      field = ground.untreated + ground.treated
      is_on
        == (field > 0
          and ground.treated * 100 <= look.treated_limit * field
          and ground.outside * 100 <= look.outside_limit * (field + ground.outside))
    }
  }

  // Whatever the limits, a section stays on over fresh ground.
  claim if succeeds {
    every section, is_on in result {
      if sees_only(:untreated, @sweep_ahead(look), section, @field.cells, @treated) { is_on }
    }
  }

  // It's off where there's none, unless the caller has allowed ground to be treated again.
  claim if succeeds and look.treated_limit < 100 {
    every section, is_on in result {
      if sees_no(:untreated, @sweep_ahead(look), section, @field.cells, @treated) { not is_on }
    }
  }

  @ground_ahead(look).map(ground => look.allows(ground))
}

// Counts the cells that each section would sweep if the machine held its course, turn and all.
pub fn Painter.ground_ahead(self, look: LookAhead) -> List<GroundAhead> fails Problem {
  claim succeeds == (@sweep_ahead(look) succeeds)
  claim if succeeds {
    result.size == @boom.sections() and every section, ground in result {
      is_survey_of(ground, @sweep_ahead(look), section, @field.cells, @treated)
    }
  }

  survey(@sweep_ahead(look), @boom.sections(), @field.cells, @treated)
}

fn Painter.sweep_ahead(self, look: LookAhead) -> Sweep {
  claim if succeeds { result.pieces >= 1 }

  // With no skip, the ground ahead starts at the very corners where the last move's strips ended.
  claim if succeeds and look.skip == 0.0 { result.starts_at(@boom, @field.grid, @pose) }

  @course.sweep_ahead(@boom, @field.grid, @pose, look)
}

// Takes constant time.
pub fn Painter.totals(self) -> Totals {
  claim result.untreated + result.once + result.repeated == result.field
  claim result.field == @field.cells.count
  claim result.untreated >= 0 and result.once >= 0 and result.repeated >= 0

  // Each total is the number of cells that the map shows that way.
  claim result.field == all_cells().count(cell => @treatment_of(cell) is not none)
  claim result.untreated == all_cells().count(cell => @treatment_of(cell) == :untreated)
  claim result.once == all_cells().count(cell => @treatment_of(cell) == :once)
  claim result.repeated == all_cells().count(cell => @treatment_of(cell) == :repeated)

  Totals {
    field: @field.cells.count,
    untreated: @field.cells.count - @treated.count,
    once: @treated.count - @doubled.count,
    repeated: @doubled.count,
  }
}

// The untreated ground, largest patch first. Patches under `min_area` square metres are left out.
pub fn Painter.missed_patches(self, min_area: F64 = 0.0) -> List<Patch> fails Problem {
  patches_of(@field.cells, @treated, @field.grid, min_area)
}

// The same, for ground that was treated twice or more.
pub fn Painter.doubled_patches(self, min_area: F64 = 0.0) -> List<Patch> fails Problem {
  patches_of(@doubled, Bitmap.new(), @field.grid, min_area)
}

// The area of a number of cells, in square metres.
pub fn Painter.area_of(self, cells: Int) -> F64 { @field.grid.area_of(cells) }

// Returns none for a point outside the field.
pub fn Painter.treatment_at(self, point: Point) -> Treatment? {
  claim result
    == if @field.grid.cell_at(point) is some((column, row)) {
      @treatment_of(Cell { column, row })
    } else {
      none
    }

  (column, row) = try @field.grid.cell_at(point)
  if not @field.cells.has(column, row) { return none }
  if @doubled.has(column, row) { return :repeated }
  if @treated.has(column, row) { :once } else { :untreated }
}

// The bytes that are in use for the tiles of the field and of its treatment.
pub fn Painter.tile_bytes(self) -> Int {
  @field.cells.bytes() + @treated.bytes() + @doubled.bytes()
}
