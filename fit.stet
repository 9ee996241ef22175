// Fits a repeat into the room between a warp's edges, or says why it can't.
import ./body { Body }
import ./repeat { Repeat }

pub type Fit =
  | exact  // The stream from its beginning, cut off where the room ends.
  | whole  // The lead-in, and as many whole repeats as fit.

pub type BadWarp = bad_number(Int) | too_few_ends(needed: Int)

BadWarp is Shown {
  fn text(self) -> Text {
    match self {
      :bad_number(number) =>
        "the ends and each edge width have to be from 1 to {u32.max_value()}, but one is {number}"
      :too_few_ends(needed) => "this warp needs at least {needed} ends"
    }
  }
}

// A loom's ends, and how many of them the two edges want, which may be more than there are.
pub data Room { ends: u32, edges: Int } where edges >= 0

fn Room.size(self) -> Int { @ends - @edges }

fn Room.check_fits(self, least: Int) {
  if @size() < least { fail BadWarp.too_few_ends(@edges + least) }
}

// Returns the widest body that the fit allows.
pub fn fitted(found: Repeat, fit: Fit, room: Room) -> Body fails BadWarp {
  match fit {
    :exact => {
      room.check_fits(1)
      from_beginning(found, room.size())
    }
    :whole => {
      room.check_fits(found.lead_in.size + found.threads.size)
      spare = (room.size() - found.lead_in.size) % found.threads.size
      from_beginning(found, room.size() - spare)
    }
  }
}

fn from_beginning(found: Repeat, size: Size) -> Body {
  Body { lead_in: found.lead_in.first_items(size), cycle: found.threads, size }
}
