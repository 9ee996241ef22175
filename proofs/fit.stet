// Shows that a run which is centered on a turning point reads the same from either side.
part of fit

proof fn rotation_is_centered(body: Body, threads: [Color], start: Int) {
  require body.lead_in.size == 0, body.cycle.size == threads.size
  require every at, thread in body.cycle { thread == endless(threads, start + at) }
  require is_turning_point(threads, 2 * start + body.size)
  claim is_centered(body.threads(), threads)
  claim body.threads() == body.threads().reversed()

  spec first = Position { index: start }
  prove every at, thread in body.threads() { thread == endless(threads, first.index + at) } by {
    turning.comes_again(threads, start + at % threads.size, start + at, at / threads.size)
  }

  prove is_turning_point(threads, 2 * first.index + body.size)
  prove every at, thread in body.threads() { thread == body.threads()[body.size - 1 - at] } by {
    turning.reflects(threads, 2 * start + body.size, start + at)
  }
}
