// Designs the warp for a strip of kente, and prints what a weaver needs in order to wind it.
import stripes {
  Color, Repeat, Stream, Stripe, colors, compile, counts, find_repeat, interleave, lay_warp,
  stripes_of,
}

const black: Color = 0x111111
const gold: Color = 0xf2b705
const green: Color = 0x0b7a3b
const red: Color = 0xc1121f
const names = Map.of_pairs([(black, "black"), (gold, "gold"), (green, "green"), (red, "red")])

fn design() -> Stream<Color> {
  // Gold, green and red run out to the middle of each band, and back again.
  bands = colors([gold, green, red]).stretch(counts([4, 2, 1])).mirror(counts([7]))

  // Black lines go between the bands, and are thin and thick in turn.
  body = interleave([bands, colors([black])], counts([14, 1, 14, 3]))

  // The edge has eight black threads, but the last three look just like a thick line.
  colors([black]).switch_after(8, body)
}

fn written(list: [Stripe]) -> Text {
  list.map(stripe => "{stripe.width} {names[stripe.color]}").join(", ")
}

// The second turning point is the thin black line.
fn print_warp(repeat: Repeat, ends: Int) {
  warp = lay_warp(repeat, ends, :balanced(:second), [Stripe { color: black, width: 6 }])
  Console.print("Balanced on the thin line, in {warp.ends} of {ends} ends:")
  Console.print("  opening: {written(warp.winding.opening)}")
  Console.print("  block, wound {warp.winding.times} times: {written(warp.winding.block)}")
  Console.print("  closing: {written(warp.winding.closing)}")
  for color, count in warp.end_counts { Console.print("  {names[color]}: {count} ends") }
}

fn main() {
  machine = compile(design())
  for max_steps in [100, 10_000] {
    Console.print("With a budget of {max_steps} steps:")
    match find_repeat(machine, max_steps) {
      :unknown => Console.print("  the repeat is unknown")
      :found(repeat) => {
        Console.print("  lead-in: {written(stripes_of(repeat.lead_in))}")
        Console.print("  repeat: {written(stripes_of(repeat.threads))}")
        for color, count in repeat.thread_counts {
          Console.print("  {names[color]}: {count} of {repeat.threads.size} threads")
        }

        print_warp(repeat, 240)
      }
    }
  }
}
