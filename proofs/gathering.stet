// Facts about joining and reversing lists of stripes.
part of gathering

proof fn woven_join(left: [Stripe], right: [Stripe]) {
  claim woven(left + right) == woven(left) + woven(right)
  decreases right.size

  if right.size > 0 { woven_join(left, right[..right.size - 1]) }
}

pub proof fn woven_reversed(stripes: [Stripe]) {
  claim woven(stripes.reversed()) == woven(stripes).reversed()
  decreases stripes.size

  if stripes.last() is some(last) {
    rest = stripes[..stripes.size - 1]
    woven_reversed(rest)
    prove stripes.reversed() == [last] + rest.reversed()
    woven_join([last], rest.reversed())
  }
}

proof fn outer_threads(stripes: [Stripe]) {
  require are_wide(stripes)
  claim woven(stripes).first() == stripes.first()?.color
  claim woven(stripes).last() == stripes.last()?.color
  decreases stripes.size

  if stripes.size > 0 { outer_threads(stripes[..stripes.size - 1]) }
}

// Whole stripes stay whole when they're joined where the color changes.
pub proof fn stripes_join(left: [Stripe], before: [Color], right: [Stripe], after: [Color]) {
  require are_stripes_of(left, before), are_stripes_of(right, after)
  require before.size == 0 or after.size == 0 or before[before.size - 1] != after[0]
  claim are_stripes_of(left + right, before + after)

  woven_join(left, right)
  outer_threads(right)
}
