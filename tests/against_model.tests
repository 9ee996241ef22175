import stripes { compile }
import ./model
import ./samples { sample }

type Layers = Int where 0 <= it <= 4

test "the machine gives the threads that the calls describe" {
  for seed in 0..1000 {
    made = sample(u64(seed), seed % 5)
    var reader = compile(made.stream).reader()
    expect reader.read(60).map(color => Int(color)) == model.first(made.design, 60)
  }
}

// Each turn either pulls from one of the readers or copies it.
data Turn { reader: u8, forks: Bool }

test "readers that take turns each see the whole stream" (
  seed: u64,
  layers: Layers,
  turns: [Turn],
) {
  made = sample(seed, layers)
  expected = model.first(made.design, turns.size)
  machine = compile(made.stream)
  var readers: List<stripes.Reader> = [machine.reader(), machine.reader()]
  var positions: List<Int> = [0, 0]
  for turn in turns {
    which = Int(turn.reader) % readers.size
    if turn.forks {
      readers.push(copy readers[which])
      positions.push(positions[which])
    } else {
      expect readers[which].next() == expected[positions[which]]
      positions[which] += 1
    }
  }
}
