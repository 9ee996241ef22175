// Fits a repeat into the room between a warp's edges, or says why it can't.
import ./body { Body }
import ./machine { Color }
import ./repeat { Repeat }
import ./turning { around, first_turning_point }

pub type Fit =
  | exact             // The stream from its beginning, cut off where the room ends.
  | whole             // The lead-in, and as many whole repeats as fit.
  | balanced(Center)  // The widest run that's centered on a turning point, with no lead-in.

// Which turning point to center on. `wider` is the one that gives more ends, or the first on a tie.
pub type Center = first | second | wider

pub type BadWarp = bad_number(Int) | no_turning_point | too_few_ends(needed: Int)

BadWarp is Shown {
  fn text(self) -> Text {
    match self {
      :bad_number(number) =>
        "the ends and each edge width have to be from 1 to {u32.max_value()}, but one is {number}"
      :no_turning_point => "the repeat has no turning point, so it can't be balanced"
      :too_few_ends(needed) => "this warp needs at least {needed} ends"
    }
  }
}

// A loom's ends, and how many of them the two edges want, which may be more than there are.
pub data Room { ends: u32, edges: Int } where edges >= 0

fn Room.size(self) -> Int { @ends - @edges }

fn Room.check_fits(self, least: Int) {
  if @size() < least { fail BadWarp.too_few_ends(@edges + least) }
}

// Returns the widest body that the fit allows.
pub fn fitted(found: Repeat, fit: Fit, room: Room) -> Body fails BadWarp {
  match fit {
    :exact => {
      room.check_fits(1)
      from_beginning(found, room.size())
    }
    :whole => {
      room.check_fits(found.lead_in.size + found.threads.size)
      spare = (room.size() - found.lead_in.size) % found.threads.size
      from_beginning(found, room.size() - spare)
    }
    :balanced(center) => balanced(found.threads, center, room)
  }
}

fn from_beginning(found: Repeat, size: Size) -> Body {
  Body { lead_in: found.lead_in.first_items(size), cycle: found.threads, size }
}

fn balanced(threads: [Color], center: Center, room: Room) -> Body {
  require threads.size > 0

  first = first_turning_point(threads) else fail BadWarp.no_turning_point
  second = first + threads.size
  (preferred, other) = match center {
    :first => (first, first)
    :second => (second, second)
    :wider => (first, second)
  }

  room.check_fits(min(narrowest(preferred, threads.size), narrowest(other, threads.size)))
  is_other_wider = widest(other, room.size()) > widest(preferred, room.size())
  place = if is_other_wider { other } else { preferred }
  size = widest(place, room.size())
  start = (place - size) / 2
  Body { lead_in: [], cycle: List.filled_by(threads.size, at => around(threads, start + at)), size }
}

// A run that's centered on a thread has an odd width, and one that's between two has an even width.
fn widest(place: Int, at_most: Int) -> Int { at_most - (place + at_most) % 2 }

fn narrowest(place: Int, at_least: Int) -> Int { at_least + (place + at_least) % 2 }
