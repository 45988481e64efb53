// When a section is really spreading, given the commands that it has had.

// The seconds from a command until it takes effect.
pub data Delays { opening: F64, shutting: F64 }

// A time of spreading. It's empty unless `from` is before `until`.
type Spell { from: F64, until: F64 }

// `is_on` is the last command, which has stood since the time `since`. `spells` come from the
// commands before it.
pub type Gate {
  delays: Delays,
  pub readonly is_on: Bool,
  pub readonly since: F64,
  spells: List<Spell>,
}

pub fn Gate.shut(delays: Delays) -> Gate {
  Gate { delays, is_on: false, since: -F64.infinity(), spells: [] }
}

pub fn Gate.command(edit self, is_on: Bool, time: F64) {
  claim @is_on == is_on and identical(@delays, old @delays)
  claim if is_on == old @is_on { identical(self, old self) } else { identical(@since, time) }

  // On at a and off at b spreads from a plus the opening delay until b plus the shutting delay, and
  // takes nothing from any earlier spell.
  claim every moment: F64 {
    is_in_new_spell =
      old @is_on and not is_on and old @since + @delays.opening <= moment < time + @delays.shutting
    @is_in_spell(moment) == ((old self).is_in_spell(moment) or is_in_new_spell)
  }

  if is_on == @is_on { return }
  if @is_on {
    @spells.push(Spell { from: @since + @delays.opening, until: time + @delays.shutting })
  }

  @is_on = is_on
  @since = time
}

// Whether it's spreading at a time, if no other command comes.
pub fn Gate.is_spreading(self, time: F64) -> Bool {
  (@is_on and @since + @delays.opening <= time) or @is_in_spell(time)
}

fn Gate.is_in_spell(self, time: F64) -> Bool {
  @spells.any(spell => spell.from <= time < spell.until)
}

pub spec fn Gate.is_steady(self, from: F64, until: F64) -> Bool {
  every moment: F64 {
    if from <= moment < until { @is_spreading(moment) == @is_spreading(from) }
  }
}

// The first time after `from` when it may start or stop spreading, or `until` if that's sooner.
pub fn Gate.next_change(self, from: F64, until: F64) -> F64 {
  claim if from < until { from < result <= until }
  claim result <= until or identical(result, until)
  claim @is_steady(from, result)

  var next = until
  if @is_on and from < @since + @delays.opening < next { next = @since + @delays.opening }
  for spell in @spells {
    invariant not (@is_on and from < @since + @delays.opening < next)

    if from < spell.from < next { next = spell.from }
    if from < spell.until < next { next = spell.until }
  }

  next
}

pub fn Gate.forget_before(edit self, time: F64) {
  claim @is_on == old @is_on
  claim every moment: F64 {
    if time <= moment { @is_in_spell(moment) == (old self).is_in_spell(moment) }
  }

  @spells.retain(spell => time < spell.until)
}
