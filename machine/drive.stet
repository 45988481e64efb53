// The state of timed driving: its clock, its master switch, and each section's gate.
import ../ground/problem { Problem }
import ./course { has_moved_off }
import ./fix { Fix }
import ./gate { Gate }
import ./legs { Leg, legs_between }
import ./motion { Pose }
import ./planning { plan }
import ./rounding { Measure }
import ./signal
import ./speedometer { Speedometer, is_standing }
import ./switching { LookAhead, Verdict }
import ./timing as timings { Timing }

// `time` is the last one that was accepted. It's that of `last_fix`, unless the master switch has
// been set since.
//
// `waiting_at` is the pose of the beginning or the last jump, until the boom's middle has first got
// far enough from it to have a course. Before that, noise can pass for speed, and reverse for
// forward.
pub type Drive {
  timing: Timing,
  time: F64,
  pub readonly last_fix: Fix,
  speedometer: Speedometer,
  pub readonly waiting_at: Pose?,
  pub readonly is_master_on: Bool,
  gates: List<Gate>,
}
  // With the master switch off, no section is commanded on.
  claim @is_master_on or every gate in @gates { not gate.is_on }

pub fn Drive.new(timing: Timing, sections: Int, start: Fix) -> Drive {
  claim if succeeds { not result.is_master_on }

  timing.check()
  if not start.time.is_finite() { fail Problem.bad_time }
  Drive {
    timing,
    time: start.time,
    last_fix: start,
    speedometer: Speedometer.new(start),
    waiting_at: start.pose,
    is_master_on: false,
    gates: List.filled(sections, Gate.shut(timing.delays())),
  }
}

pub fn Drive.commands(self) -> List<Bool> { @gates.map(gate => gate.is_on) }

pub spec fn Drive.is_moving(self) -> Bool { @speedometer.pace() is not none }

pub fn Drive.set_master(edit self, is_on: Bool, time: F64) {
  spec is_good = time.is_finite() and time >= old @time

  claim succeeds == (is_good or not is_on)
  claim if fails { identical(self, old self) } else { @is_master_on == is_on }
  claim identical(@time, if is_good { time } else { old @time })

  if @is_good_time(time) { @time = time } else if is_on { fail Problem.bad_time }
  if not is_on { @command_all_off() }
  @is_master_on = is_on
}

fn Drive.command_all_off(edit self) {
  for edit gate in @gates { gate.command(false, @time) }
}

fn Drive.is_good_time(self, time: F64) -> Bool { time.is_finite() and time >= @time }

// Fails unless `fix` can be the next one, as a move or as a jump.
pub fn Drive.check(self, fix: Fix) {
  if not @is_good_time(fix.time) or fix.time == @last_fix.time { fail Problem.bad_time }
  if not fix.pose.is_finite() { fail Problem.not_finite }
  if signal.is_false_fix(@last_fix, fix, @timing) { fail Problem.false_fix }
}

pub fn Drive.is_jump(self, fix: Fix) -> Bool { signal.is_jump(@last_fix, fix, @timing) }

pub fn Drive.legs_to(self, fix: Fix) -> List<Leg> {
  // So what's claimed of those legs holds for this drive's own gates and last fix.
  claim identical(result, legs_between(@last_fix, fix, @gates))

  legs_between(@last_fix, fix, @gates)
}

pub fn Drive.jump_to(edit self, fix: Fix) {
  spec standing_speed = 0.25

  claim if Measure.speed(old @last_fix, fix).reaches(standing_speed) {
    @commands() == (old self).commands()
  } else {
    not @commands().has(true)
  }

  @time = fix.time
  if is_standing(@last_fix, fix) { @command_all_off() }
  @last_fix = fix
  @speedometer = Speedometer.new(fix)
  @waiting_at = fix.pose
}

// Ends a move that has been painted, and commands the sections. `judge` looks ahead from `fix`, and
// gives a verdict for each section.
pub fn Drive.move_to(edit self, fix: Fix, judge: fn(LookAhead) -> List<Verdict>) {
  claim @is_master_on == old @is_master_on
  claim if @commands().has(true) { @is_moving() }
  claim if @waiting_at is not none {
    every section, is_on in @commands() {
      if is_on { (old self).commands()[section] }
    }
  }

  @time = fix.time
  @last_fix = fix
  @speedometer.follow(fix)
  if @waiting_at is some(start) and has_moved_off(start, fix.pose) { @waiting_at = none }
  wanted = if @is_master_on and @speedometer.pace() is some(pace) {
    plan(@gates, @timing, pace, fix.time, judge)
  } else {
    List.filled(@gates.size, false)
  }

  for section, edit gate in @gates {
    gate.forget_before(fix.time)
    gate.command(wanted[section] and (gate.is_on or @waiting_at is none), fix.time)
  }
}
