// Lists the bands of switches that are nested in one another, so that a machine can go straight to
// the current one. A thread would otherwise pay a step for each switch that it passes through.
import ./plan { Plan }

// The first `width` threads of a plan. A band that's cut off entirely stays, with a width of 0, so
// that every stream in a design counts toward its size.
pub data Band { plan: Frozen<Plan>, width: u32 }

// Each band in turn, and then the ground forever. None of those is a switch.
pub data Border { bands: List<Band>, ground: Frozen<Plan> }

// Returns none if there are more than `max_bands`. Since parts are shared, a few calls can make
// more bands than any memory would hold.
pub fn border_of(plan: Frozen<Plan>, max_bands: Size) -> Border? {
  var bands = List<Band>(), ground = plan
  var waiting = List<Band>()  // These come after `bands`, from the last to the first.
  loop {
    if waiting.pop() is some(band) {
      if band.plan is :switch(first, count, rest) {
        width = min(count, band.width)
        waiting.push(Band { plan: rest, width: band.width - width })
        waiting.push(Band { plan: first, width })
      } else {
        if bands.size == max_bands { return none }
        bands.push(band)
      }
    } else if ground is :switch(first, count, rest) {
      waiting.push(Band { plan: first, width: count })
      ground = rest
    } else {
      return Border { bands, ground }
    }
  }
}
