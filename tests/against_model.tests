import cores
import stripes { compile, find_repeat }
import ./model
import ./samples { sample }

type Layers = Int where 0 <= it <= 4

test "the machine gives the threads that the calls describe" {
  for seed in 0..1000 {
    made = sample(u64(seed), seed % 5)
    var reader = compile(made.stream).reader()
    expect reader.read(60).map(color => Int(color)) == model.first(made.design, 60)
  }
}

// Each turn either pulls from one of the readers or copies it.
data Turn { reader: u8, forks: Bool }

test "readers that take turns each see the whole stream" (
  seed: u64,
  layers: Layers,
  turns: [Turn],
) {
  made = sample(seed, layers)
  expected = model.first(made.design, turns.size)
  machine = compile(made.stream)
  var readers: List<stripes.Reader> = [machine.reader(), machine.reader()]
  var positions: List<Int> = [0, 0]
  for turn in turns {
    which = Int(turn.reader) % readers.size
    if turn.forks {
      readers.push(copy readers[which])
      positions.push(positions[which])
    } else {
      expect readers[which].next() == expected[positions[which]]
      positions[which] += 1
    }
  }
}

test "readers and searches that share a machine on several cores don't disturb each other" (
  seed: u64,
  layers: Layers,
) {
  made = sample(seed, layers)
  machine = compile(made.stream)
  alone = find_repeat(machine, 20_000)
  var original = machine.reader()
  _ = original.read(7)
  results = cores.map([50, 100, 150, 200], count => {
    var reader = copy original
    before = reader.read(count)
    outcome = find_repeat(machine, 20_000)
    (before + reader.read(200 - count), outcome)
  })

  expected = model.first(made.design, 207)[7..].map(color => u32(color))
  for (threads, outcome) in results { expect threads == expected and outcome == alone }
  expect original.read(200) == expected
}

test "the reported repeat is the model's stream, and nothing shorter is" {
  var compared = 0
  for seed in 0..1000 {
    made = sample(u64(seed), seed % 4)
    :found(repeat) = find_repeat(compile(made.stream), 20_000) else continue
    start = repeat.lead_in.size
    period = repeat.threads.size
    stream = model.first(made.design, start + 3 * period + 50)
    expect List.filled_by(stream.size, at => Int(repeat.thread_at(at))) == stream
    expect not any shorter in 1..period { model.repeats(stream, start, shorter) }
    expect start == 0 or not model.repeats(stream, start - 1, period)
    once = stream[start..start + period]
    hues = Set.of(once).keys()
    expect repeat.thread_counts == Map.of(hues, hue => (u32(hue), once.count(x => x == hue)))
    compared += 1
  }

  expect compared > 800
}

test "a budget changes whether there's an answer, but never the answer" (
  seed: u64,
  layers: Layers,
  max_steps: u16,
  extra: u16,
) {
  machine = compile(sample(seed, layers).stream)
  if find_repeat(machine, max_steps) is :found(repeat) {
    :found(again) = find_repeat(machine, Int(max_steps) + extra) else panic("the repeat was lost")
    expect again.lead_in == repeat.lead_in and again.threads == repeat.threads
  }
}
