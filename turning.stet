// Finds the places about which a repeat, laid end to end in both directions, reads the same both
// ways. Places are counted in half threads: 0 is just before the first thread, and 1 is on it.
import ./position { Position }
import ./values { Color }

part proofs/turning

// Returns the thread at any position, even one that's before the first.
pub fn endless_thread(threads: [Color], at: Int) -> Color {
  require threads.size > 0
  claim result == endless(threads, at)

  threads[at.floor_mod(threads.size)]
}

// Returns a turning point in the repeat's first half, if it has any. A shortest repeat has just one
// there, and its second is at `threads.size` more.
//
// There's one just if reading forward from some thread gives the same as reading backward from
// another. Then the two directions also share the reading that sorts first, so a reading that loses
// a comparison can be dropped, along with all that begin in the part that matched. That takes
// linear time, where trying each place in turn would be quadratic for a nearly solid repeat.
pub fn first_turning_point(threads: [Color]) -> Int? {
  require threads.size > 0
  claim if result is some(place) {
    0 <= place < threads.size and is_turning_point(threads, place)
  }

  claim (result is not none) == has_turning_point(threads)

  var ahead = 0, behind = 0, matched = 0
  while ahead < threads.size and behind < threads.size {
    invariant ahead >= 0 and behind >= 0 and 0 <= matched <= threads.size

    // The two readings agree so far.
    invariant readings_match(threads, ahead, behind, matched)

    // If there's a turning point, the reading that sorts first is never dropped, so it's found.
    invariant keeps_least(threads, ahead, behind)

    if matched == threads.size {
      proof full_match_turns(threads, ahead, behind)
      return (ahead - behind).floor_mod(threads.size)
    }

    forward = endless_thread(threads, ahead + matched)
    backward = endless_thread(threads, -1 - behind - matched)
    proof mismatch_keeps_least(threads, ahead, behind, matched)
    matched += 1
    if forward != backward {
      if forward > backward { ahead += matched } else { behind += matched }
      matched = 0
    }
  }

  none
}

// The claims above are written in terms of these definitions, which are never compiled.

// The repeat, laid end to end in both directions.
pub spec fn endless(threads: [Color], at: Int) -> Color {
  opaque
  if threads.size == 0 { 0 } else { threads[at.floor_mod(threads.size)] }
}

pub spec fn is_turning_point(threads: [Color], place: Int) -> Bool {
  opaque
  every at: Position {
    endless(threads, at.index) == endless(threads, place - 1 - at.index)
  }
}

pub spec fn has_turning_point(threads: [Color]) -> Bool {
  any place: Position { is_turning_point(threads, place.index) }
}
