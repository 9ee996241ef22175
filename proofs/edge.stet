// Shows that the stripe which an edge looks up is the one that holds the thread.
part of edge

proof fn stripe_covers(stripes: [Stripe], at: Int, depth: Int) {
  require 0 <= at < stripes.size
  require woven(stripes[..at]).size <= depth < woven(stripes[..at + 1]).size
  claim depth < woven(stripes).size and woven(stripes)[depth] == stripes[at].color
  decreases stripes.size

  if at + 1 < stripes.size { stripe_covers(stripes[..stripes.size - 1], at, depth) }
}
