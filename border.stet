// Lists the bands of switches that are nested in one another, so that a machine can go straight to
// the current one. A thread would otherwise pay a step for each switch that it passes through.
import ./plan { Plan }

part proofs/border

// The first `width` threads of a plan. A band that's cut off entirely stays, with a width of 0, so
// that every stream in a design counts toward its size.
pub data Band { plan: Frozen<Plan>, width: u32 }

// Each band in turn, and then the ground forever. None of those is a switch.
pub data Border { bands: List<Band>, ground: Frozen<Plan> }

// Returns none if there are more than `max_bands`. Since parts are shared, a few calls can make
// more bands than any memory would hold.
pub fn border_of(plan: Frozen<Plan>, max_bands: Size) -> Border? {
  claim (result is none) == (bands_of(plan).size > max_bands)
  claim if result is some(border) {
    border.bands == bands_of(plan) and border.ground == ground_of(plan)
  }

  claim terminates

  var bands = List<Band>(), ground = plan
  var waiting = List<Band>()  // These come after `bands`, from the last to the first.
  loop {
    invariant bands + bands_waiting(waiting) + bands_of(ground) == bands_of(plan)
    invariant ground_of(ground) == ground_of(plan) and bands.size <= max_bands
    decreases ground.call_count() + waiting.sum(band => band.plan.call_count())

    if waiting.pop() is some(band) {
      if band.plan is :switch(first, count, rest) {
        width = min(count, band.width)
        waiting.push(Band { plan: rest, width: band.width - width })
        waiting.push(Band { plan: first, width })
      } else {
        if bands.size == max_bands { return none }
        bands.push(band)
      }
    } else if ground is :switch(first, count, rest) {
      waiting.push(Band { plan: first, width: count })
      ground = rest
    } else {
      return Border { bands, ground }
    }
  }
}

// The claims above are written in terms of these definitions, which are never compiled.

pub spec fn bands_of(plan: Plan) -> List<Band> {
  opaque

  claim (result.size > 0) == (plan is :switch(_, _, _))
  claim every band in result { band.plan.call_count() < plan.call_count() }
  claim if plan.is_sound() {
    every band in result { band.plan.is_sound() }
  }

  decreases plan.call_count()

  if plan is :switch(first, count, rest) { bands_in(first, count) + bands_of(rest) } else { [] }
}

pub spec fn ground_of(plan: Plan) -> Frozen<Plan> {
  opaque

  claim if plan is :switch(_, _, _) {
    result.call_count() < plan.call_count()
  } else {
    result == plan
  }

  claim if plan.is_sound() { result.is_sound() }
  decreases plan.call_count()

  if plan is :switch(_, _, rest) { ground_of(rest) } else { Frozen.of(plan) }
}

// Each band's plan, and then the ground.
pub spec fn streams_of(plan: Plan) -> List<Frozen<Plan>> {
  opaque

  spec bands = bands_of(plan)
  claim result.size == bands.size + 1
  claim every i, stream in result {
    stream == if i < bands.size { bands[i].plan } else { ground_of(plan) }
  }

  bands_of(plan).map(band => band.plan) + [ground_of(plan)]
}

// The bands that a plan's first `width` threads are made of.
pub spec fn bands_in(plan: Frozen<Plan>, width: u32) -> List<Band> {
  claim result.size > 0
  claim every band in result { band.plan.call_count() <= plan.call_count() }
  claim if plan.is_sound() {
    every band in result { band.plan.is_sound() }
  }

  decreases plan.call_count()

  :switch(first, count, rest) = plan else return [Band { plan, width }]
  bands_in(first, min(count, width)) + bands_in(rest, u32(width - min(count, width)))
}

// How many threads come before the band with this number.
pub spec fn start_of(bands: [Band], index: Int) -> Int {
  claim result >= 0
  decreases max(index, 0)

  if index <= 0 {
    0
  } else {
    start_of(bands, index - 1) + (bands.get(index - 1)?.width else 0)
  }
}

// Whether a border has a `turn` register, which remembers its current band. A lone band doesn't
// need one, since it's current until its count reaches 0, and the ground is from then on.
pub spec fn has_turn(bands: [Band]) -> Bool { bands.size != 1 }
