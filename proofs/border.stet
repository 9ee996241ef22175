// Why a border's bands and ground give the threads of the switches that they came from.
part of border

// The bands that are still to come from a list that's used up from its end.
spec fn bands_waiting(waiting: [Band]) -> List<Band> {
  band = waiting.last() else return []
  bands_in(band.plan, band.width) + bands_waiting(waiting[..waiting.size - 1])
}

pub proof fn starts_grow(bands: [Band], low: Int, high: Int) {
  require low <= high
  claim start_of(bands, low) <= start_of(bands, high)
  decreases high - low

  if low < high { starts_grow(bands, low, high - 1) }
}

proof fn starts_when_joined(a: [Band], b: [Band], index: Int) {
  require 0 <= index <= a.size + b.size
  claim start_of(a + b, index) == start_of(a, min(index, a.size)) + start_of(b, index - a.size)
  decreases index

  if index > 0 { starts_when_joined(a, b, index - 1) }
}

proof fn bands_fill(plan: Frozen<Plan>, width: u32) {
  claim start_of(bands_in(plan, width), bands_in(plan, width).size) == width
  decreases plan.call_count()

  if plan is :switch(first, count, rest) {
    kept = min(count, width)
    bands_fill(first, kept)
    bands_fill(rest, u32(width - kept))
  }
}

proof fn band_at(plan: Frozen<Plan>, width: u32, index: Int, offset: Int) {
  spec bands = bands_in(plan, width)

  require 0 <= index < bands.size, 0 <= offset < bands[index].width

  claim start_of(bands, index) + offset < width
  claim plan.at(start_of(bands, index) + offset) == bands[index].plan.at(offset)

  decreases plan.call_count()

  if plan is :switch(first, count, rest) {
    kept = min(count, width)
    earlier = bands_in(first, kept)
    bands_fill(first, kept)
    starts_when_joined(earlier, bands_in(rest, u32(width - kept)), index)
    if index < earlier.size {
      band_at(first, kept, index, offset)
    } else {
      band_at(rest, u32(width - kept), index - earlier.size, offset)
    }
  }
}

// The number after the last band's stands for the ground.
pub proof fn border_at(plan: Plan, index: Int, offset: Int) {
  spec bands = bands_of(plan)

  require 0 <= index <= bands.size, offset >= 0, index == bands.size or offset < bands[index].width

  claim plan.at(start_of(bands, index) + offset)
    == if index < bands.size { bands[index].plan.at(offset) } else { ground_of(plan).at(offset) }

  decreases plan.call_count()

  if plan is :switch(first, count, rest) {
    earlier = bands_in(first, count)
    bands_fill(first, count)
    starts_when_joined(earlier, bands_of(rest), index)
    if index < earlier.size {
      band_at(first, count, index, offset)
    } else {
      border_at(rest, index - earlier.size, offset)
    }
  }
}
