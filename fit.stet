// Fits a repeat into the room between a warp's edges, or says why it can't.
import ./body { Body }
import ./position { Position }
import ./repeat { Repeat }
import ./turning {
  endless, endless_thread, first_turning_point, has_turning_point, is_turning_point,
}
import ./values { BadWarp, Center, Color, Fit }

// A loom's ends, and how many of them the two edges want, which may be more than there are.
pub data Room { ends: u32, edges: Int } where edges >= 0

fn Room.size(self) -> Int { @ends - @edges }

fn Room.check_fits(self, least: Int) {
  if @size() < least { fail BadWarp.too_few_ends(@edges + least) }
}

// Returns the widest body that the fit allows.
pub fn fitted(found: Repeat, fit: Fit, room: Room) -> Body fails BadWarp {
  claim if succeeds { is_fitted(result.threads(), found, fit, room.size()) }
  claim if succeeds { 0 < result.size <= room.size() }
  claim if succeeds and fit is :balanced(_) { result.threads() == result.threads().reversed() }
  claim (fails BadWarp.no_turning_point) == lacks_turning_point(found, fit)
  claim if not lacks_turning_point(found, fit) {
    succeeds or (room.size() < ample_room(found, fit) and fails BadWarp.too_few_ends(_))
  }

  match fit {
    :exact => {
      room.check_fits(1)
      from_beginning(found, room.size())
    }
    :whole => {
      room.check_fits(found.lead_in.size + found.threads.size)
      spare = (room.size() - found.lead_in.size) % found.threads.size
      from_beginning(found, room.size() - spare)
    }
    :balanced(center) => balanced(found.threads, center, room)
  }
}

fn from_beginning(found: Repeat, size: Size) -> Body {
  Body { lead_in: found.lead_in.first_items(size), cycle: found.threads, size }
}

fn balanced(threads: [Color], center: Center, room: Room) -> Body {
  require threads.size > 0
  claim if succeeds { is_balanced(result.threads(), threads, room.size()) }
  claim if succeeds { result.threads() == result.threads().reversed() }

  first = first_turning_point(threads) else fail BadWarp.no_turning_point
  second = first + threads.size
  is_second_wider = width_at_most(second, room.size()) > width_at_most(first, room.size())
  first_needs = width_at_least(first, threads.size)
  second_needs = width_at_least(second, threads.size)
  (place, least) = match center {
    :first => (first, first_needs)
    :second => (second, second_needs)
    // If either run holds a repeat, the wider one does.
    :wider => (if is_second_wider { second } else { first }, min(first_needs, second_needs))
  }

  room.check_fits(least)
  proof turning.turns_again(threads, first, second, 1)
  centered_on(threads, place, width_at_most(place, room.size()))
}

fn centered_on(threads: [Color], place: Int, size: Size) -> Body {
  proved require threads.size > 0 and is_turning_point(threads, place) and (place + size) % 2 == 0
  claim result.size == size and is_centered(result.threads(), threads)
  claim result.threads() == result.threads().reversed()

  start = (place - size) / 2
  cycle = List.filled_by(threads.size, at => endless_thread(threads, start + at))
  Body { lead_in: [], cycle, size }
}

// A run that's centered on a thread has an odd width, and one that's between two has an even width.
fn width_at_most(place: Int, most: Int) -> Int { most - (place + most) % 2 }

fn width_at_least(place: Int, least: Int) -> Int { least + (place + least) % 2 }

// The claims above are written in terms of these definitions, which are never compiled.

pub spec fn is_fitted(body: [Color], found: Repeat, fit: Fit, room: Int) -> Bool {
  is_from_beginning = every at, thread in body { thread == found.unrolled(at) }
  repeated = body.size - found.lead_in.size
  match fit {
    :exact => is_from_beginning and 0 < body.size == room
    :whole => is_from_beginning
      and repeated > 0
      and repeated % found.threads.size == 0
      and body.size <= room < body.size + found.threads.size
    :balanced(_) => is_balanced(body, found.threads, room)
  }
}

spec fn is_balanced(body: [Color], threads: [Color], room: Int) -> Bool {
  is_centered(body, threads) and threads.size <= body.size <= room < body.size + 2
}

// The body is a run of the endless repeat, with a turning point at its middle.
spec fn is_centered(body: [Color], threads: [Color]) -> Bool {
  opaque
  any start: Position {
    is_turning_point(threads, 2 * start.index + body.size)
      and every at, thread in body { thread == endless(threads, start.index + at) }
  }
}

pub spec fn lacks_turning_point(found: Repeat, fit: Fit) -> Bool {
  fit is :balanced(_) and not has_turning_point(found.threads)
}

// This much room is always enough. A balanced fit may need one less, by its turning point.
pub spec fn ample_room(found: Repeat, fit: Fit) -> Int {
  match fit {
    :exact => 1
    :whole => found.lead_in.size + found.threads.size
    :balanced(_) => found.threads.size + 1
  }
}
