// Decides whether a section should be on.

pub type Percent = Int where 0 <= it <= 100

// Which ground to look at, and how much of it may be treated or outside the field.
//
// The ground starts `skip` metres ahead of the boom's middle and goes on for `length` metres, or
// for one cell if that's more. Set `skip` to the distance that the machine covers while a section's
// gate opens or shuts, and `length` to at least the distance between two positions. Jitter in the
// heading needs more, and README.md says how much jitter a look-ahead stands.
pub data LookAhead {
  length: F64,
  skip: F64 = 0.0,
  treated_limit: Percent = 50,
  outside_limit: Percent = 50,
}

// The cells ahead of one section. The untreated and the treated ones are in the field.
pub data GroundAhead { untreated: Size = 0, treated: Size = 0, outside: Size = 0 }

pub fn LookAhead.allows(self, ground: GroundAhead) -> Bool {
  spec field = ground.untreated + ground.treated
  spec too_treated = ground.treated * 100 > @treated_limit * field
  spec too_far_out = ground.outside * 100 > @outside_limit * (field + ground.outside)

  claim result == (field > 0 and not too_treated and not too_far_out)

  // Whatever the limits, fresh ground isn't missed, and nothing is spread wholly outside the field.
  claim if ground.untreated > 0 and ground.treated == 0 and ground.outside == 0 { result }
  claim if ground.untreated == 0 and ground.treated == 0 { not result }

  // Ground that's all treated is spared, unless the caller has turned that off.
  claim if ground.untreated == 0 and @treated_limit < 100 { not result }

  inside = ground.untreated + ground.treated
  inside > 0
    and not exceeds(ground.treated, inside, @treated_limit)
    and not exceeds(ground.outside, inside + ground.outside, @outside_limit)
}

// Whether the limits allow spreading on some ground, and if not, why.
pub type Verdict = fresh | treated | outside

pub fn verdict_on(ground: GroundAhead, look: LookAhead) -> Verdict {
  spec field = ground.untreated + ground.treated

  claim (result == :fresh) == look.allows(ground)
  claim (result == :outside)
    == (field == 0 or ground.outside * 100 > look.outside_limit * (field + ground.outside))

  if look.allows(ground) { return :fresh }
  if LookAhead { ..look, treated_limit: 100 }.allows(ground) { :treated } else { :outside }
}

fn exceeds(part: Int, whole: Int, limit: Percent) -> Bool {
  i128(part) * 100 > i128(whole) * i128(limit)
}
