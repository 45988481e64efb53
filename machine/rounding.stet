// How much to allow for rounding when a measure is compared with a limit.

// A number near zero may carry the rounding of the larger ones that the caller worked it out from,
// so this share of a measure is always allowed.
const least_rounding = 1e-9

// No more than this is, even where the numbers are too coarse to measure anything.
const most_rounding = 0.001

// The share by which a difference between two numbers of about this size may be out.
pub fn rounding(difference: F64, size: F64) -> F64 {
  share = least_rounding + 2.0 * F64.epsilon() * size / difference
  if share < most_rounding { share } else { most_rounding }
}
