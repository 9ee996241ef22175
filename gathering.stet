// Gathers threads, or lists of stripes, into stripes that are each as wide as they can be.
import ./values { Color, Stripe }

part proofs/gathering

pub fn stripes_of(threads: [Color]) -> List<Stripe> {
  claim are_stripes_of(result, threads)

  var stripes = List<Stripe>()
  for done, color in threads {
    // With `add` inline, this rules out an overflow, whose guard would slow wide stripes by 20%.
    invariant every stripe in stripes { stripe.width <= done }

    add(edit stripes, Stripe { color, width: 1 })
  }

  stripes
}

// Puts one list after another, and makes any neighbors that share a color into one stripe.
pub fn joined(left: [Stripe], right: [Stripe]) -> List<Stripe> {
  proved require are_wide(left) and are_wide(right)
  claim are_stripes_of(result, woven(left) + woven(right))

  var stripes = List<Stripe>()
  add_all(edit stripes, left)
  add_all(edit stripes, right)
  stripes
}

fn add_all(edit stripes: List<Stripe>, more: [Stripe]) {
  proved require are_stripes_of(stripes, woven(stripes)) and are_wide(more)
  claim are_stripes_of(stripes, woven(old stripes) + woven(more))

  for stripe in more { add(edit stripes, stripe) }
}

// Widens the last stripe if it has this one's color, and otherwise begins another.
inline fn add(edit stripes: List<Stripe>, stripe: Stripe) {
  proved require are_stripes_of(stripes, woven(stripes)) and stripe.width > 0
  claim are_stripes_of(stripes, woven(old stripes) + woven([stripe]))

  if edit stripes.last() is some(last) and last.color == stripe.color {
    last.width += stripe.width
  } else {
    stripes.push(stripe)
  }
}

// The claims above are written in terms of these definitions, which are never compiled.

// Every thread of the stripes, in order.
pub spec fn woven(stripes: [Stripe]) -> List<Color> {
  last = stripes.last() else return []
  woven(stripes[..stripes.size - 1]) + range_list(0, last.width).map(_ => last.color)
}

// The stripes hold just these threads, in order, and each is as wide as it can be.
pub spec fn are_stripes_of(stripes: [Stripe], threads: [Color]) -> Bool {
  woven(stripes) == threads
    and (every stripe in stripes { stripe.width > 0 })
    and every i in 1..stripes.size { stripes[i - 1].color != stripes[i].color }
}

pub spec fn are_wide(stripes: [Stripe]) -> Bool {
  every stripe in stripes { stripe.width > 0 }
}
