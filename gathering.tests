test "stripes are as wide as they can be, and hold every thread" (bits: [Bool]) {
  threads = bits.map(bit => u32(Int(bit)))
  stripes = stripes_of(threads)
  expect stripes.flat_map(stripe => List.filled(stripe.width, stripe.color)) == threads
  expect stripes.all(stripe => stripe.width > 0)
  expect every i in 1..stripes.size { stripes[i - 1].color != stripes[i].color }
}
