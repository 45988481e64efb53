// The state of timed driving: its clock, its master switch, and each section's gate.
import ../ground/problem { Problem }
import ./course { least_move }
import ./fix { Fix }
import ./gate { Delays, Gate }
import ./motion { Pose, is_as_far_as }
import ./planning { most_lag, moves_in_view }
import ./speedometer { Pace, Speedometer, is_standing }
import ./switching { LookAhead, Percent, Verdict }

const longest_delay = 10.0

// No machine turns by more degrees a second than this. Jitter between close poses can seem to, so a
// turn of up to `small_turn` degrees is believed however fast it is.
const top_turn_rate = 90.0
const small_turn = 20.0

// Delays that are a whole number of moves apart can seem to be this much of a move further.
const lag_rounding = 0.001

// The settings for timed driving, in seconds and metres. The delays are from a command until a gate
// starts or stops spreading. `length` and the two limits are as in a LookAhead.
pub data Timing {
  opening_delay: F64,
  shutting_delay: F64,
  length: F64,
  treated_limit: Percent = 50,
  outside_limit: Percent = 50,
  top_speed: F64,
  longest_gap: F64,
}

fn Timing.check(self) {
  if not (is_delay(@opening_delay) and is_delay(@shutting_delay)) { fail Problem.bad_delay }
  if not is_positive(@top_speed) { fail Problem.bad_top_speed }
  if not is_positive(@longest_gap) { fail Problem.bad_longest_gap }
}

fn is_delay(seconds: F64) -> Bool { 0.0 <= seconds <= longest_delay }
fn is_positive(number: F64) -> Bool { number > 0.0 and number.is_finite() }

// `time` is the last one that was accepted, of a pose or of the master switch.
//
// `waiting_at` is the pose of the beginning or the last jump, until the boom's middle has first got
// far enough from it to have a course. Before that, noise can pass for speed, and reverse for
// forward.
pub type Drive {
  timing: Timing,
  time: F64,
  speedometer: Speedometer,
  pub readonly waiting_at: Pose?,
  pub readonly is_master_on: Bool,
  gates: List<Gate>,
}
  // With the master switch off, no section is commanded on.
  claim @is_master_on or every gate in @gates { not gate.is_on }

pub fn Drive.new(timing: Timing, sections: Int, start: Fix) -> Drive {
  claim if succeeds { not result.is_master_on }

  timing.check()
  if not start.time.is_finite() { fail Problem.bad_time }
  gate = Gate.shut(Delays { opening: timing.opening_delay, shutting: timing.shutting_delay })
  Drive {
    timing,
    time: start.time,
    speedometer: Speedometer.new(start),
    waiting_at: start.pose,
    is_master_on: false,
    gates: List.filled(sections, gate),
  }
}

pub fn Drive.commands(self) -> List<Bool> { @gates.map(gate => gate.is_on) }

pub spec fn Drive.is_moving(self) -> Bool { @speedometer.pace() is not none }

pub spec fn Drive.last_fix(self) -> Fix { @speedometer.latest }

pub fn Drive.look(self, skip: F64) -> LookAhead {
  LookAhead {
    length: @timing.length,
    skip,
    treated_limit: @timing.treated_limit,
    outside_limit: @timing.outside_limit,
  }
}

pub fn Drive.set_master(edit self, is_on: Bool, time: F64) {
  spec is_good = time.is_finite() and time >= old @time

  claim succeeds == (is_good or not is_on)
  claim if fails { identical(self, old self) } else { @is_master_on == is_on }
  claim identical(@time, if is_good { time } else { old @time })

  if @is_good_time(time) { @time = time } else if is_on { fail Problem.bad_time }
  if not is_on { @command_all_off() }
  @is_master_on = is_on
}

fn Drive.command_all_off(edit self) {
  for edit gate in @gates { gate.command(false, @time) }
}

fn Drive.is_good_time(self, time: F64) -> Bool { time.is_finite() and time >= @time }

// Fails unless `fix` can be the next one, as a move or as a jump.
pub fn Drive.check(self, fix: Fix) {
  if not @is_good_time(fix.time) or fix.time == @speedometer.latest.time { fail Problem.bad_time }
  if not fix.pose.is_finite() { fail Problem.not_finite }
  if not @is_jump(fix) and @is_out_of_reach(fix) { fail Problem.false_fix }
}

fn Drive.is_out_of_reach(self, fix: Fix) -> Bool {
  last = @speedometer.latest
  fix.is_faster_than(@timing.top_speed, last)
    or (fix.turns_more_than(small_turn, last) and fix.turns_faster_than(top_turn_rate, last))
}

pub fn Drive.is_jump(self, fix: Fix) -> Bool {
  fix.is_later_than(@timing.longest_gap, @speedometer.latest)
}

// A part of a move during which no gate starts or stops spreading.
pub data Leg { from: Fix, to: Fix, spreading: List<Bool> }

// Cuts the move to `fix` wherever a gate changes. The whole boom is cut there, so that neighbouring
// sections still share their corners.
pub fn Drive.legs_to(self, fix: Fix) -> List<Leg> {
  claim every leg in result {
    leg.spreading.size == @gates.size and every section, gate in @gates {
      every moment: F64 {
        if leg.from.time <= moment < leg.to.time {
          leg.spreading[section] == gate.is_spreading(moment)
        }
      }
    }
  }

  // The legs lead from the last fix to this one, each from the very pose where the one before
  // ended.
  claim every at in 1..result.size { identical(result[at].from, result[at - 1].to) }
  claim if @speedometer.latest.time < fix.time {
    result.size > 0
      and identical(result[0].from, @speedometer.latest)
      and identical(result[result.size - 1].to, fix)
  }

  start = @speedometer.latest
  var legs = List<Leg>(), from = start
  while from.time < fix.time {
    invariant if legs.is_empty() {
      identical(from, start)
    } else {
      identical(legs[0].from, start)
        and identical(legs[legs.size - 1].to, from)
        and (from.time < fix.time or identical(from, fix))
    }

    to = start.towards(fix, @next_change(from.time, fix.time))
    legs.push(Leg { from, to, spreading: @gates.map(gate => gate.is_spreading(from.time)) })
    from = to
  }

  legs
}

fn Drive.next_change(self, from: F64, until: F64) -> F64 {
  claim if from < until { from < result <= until }
  claim every gate in @gates { gate.is_steady(from, result) }

  var next = until
  for gate in @gates { next = gate.next_change(from, next) }

  next
}

pub fn Drive.jump_to(edit self, fix: Fix) {
  claim if fix.is_as_fast_as(0.25, (old self).last_fix()) {
    @commands() == (old self).commands()
  } else {
    not @commands().has(true)
  }

  @time = fix.time
  if is_standing(@speedometer.latest, fix) { @command_all_off() }
  @speedometer = Speedometer.new(fix)
  @waiting_at = fix.pose
}

// Ends a move that has been painted, and commands the sections. `judge` looks ahead from `fix`, and
// gives a verdict for each section.
pub fn Drive.move_to(edit self, fix: Fix, judge: fn(LookAhead) -> List<Verdict>) {
  claim @is_master_on == old @is_master_on
  claim if @commands().has(true) { @is_moving() }
  claim if @waiting_at is not none {
    every section, is_on in @commands() {
      if is_on { (old self).commands()[section] }
    }
  }

  @speedometer.follow(fix)
  @time = fix.time
  if @waiting_at is some(start) and is_as_far_as(least_move, start, fix.pose) { @waiting_at = none }
  wanted = if @is_master_on and @speedometer.pace() is some(pace) {
    @plan(pace, judge)
  } else {
    List.filled(@gates.size, false)
  }

  for section, edit gate in @gates {
    gate.forget_before(fix.time)
    gate.command(wanted[section] and (gate.is_on or @waiting_at is none), fix.time)
  }
}

fn Drive.plan(self, pace: Pace, judge: fn(LookAhead) -> List<Verdict>) -> List<Bool> {
  sooner = min(@timing.opening_delay, @timing.shutting_delay)
  later = max(@timing.opening_delay, @timing.shutting_delay)
  lag = ((later - sooner) / pace.interval - lag_rounding).ceil().to_int_clamped(0, most_lag)

  // The moves between the two delays are squeezed to fit, so that one look is exactly at each.
  step = (later - sooner) / F64(max(lag, 1))
  looks = List.filled_by(moves_in_view(lag), at => {
    seconds = if at < lag {
      sooner + F64(at) * step
    } else {
      later + F64(at - lag) * max(step, pace.interval)
    }

    judge(@look(pace.speed * seconds))
  })

  quick = @timing.opening_delay < @timing.shutting_delay
  List.filled_by(@gates.size, section => {
    gate = @gates[section]
    pending = if gate.is_on == quick { none } else { some(F64(lag) - (@time - gate.since) / step) }
    planning.plan(looks.map(look => look[section]), quick, lag, pending)
  })
}
