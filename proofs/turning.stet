// Shows that the search only reports real turning points, and never misses that there is one.
part of turning

spec fn readings_match(threads: [Color], ahead: Int, behind: Int, count: Int) -> Bool {
  every at in ahead..ahead + count {
    endless(threads, at) == endless(threads, ahead - behind - 1 - at)
  }
}

proof fn comes_again(threads: [Color], at: Int, other: Int, repeats: Int) {
  require threads.size > 0, other == at + repeats * threads.size
  claim endless(threads, at) == endless(threads, other)
  decreases repeats.abs()

  if repeats > 0 { comes_again(threads, at, other - threads.size, repeats - 1) }
  if repeats < 0 { comes_again(threads, at, other + threads.size, repeats + 1) }
}

proof fn reflects(threads: [Color], place: Int, at: Int) {
  require is_turning_point(threads, place)
  claim endless(threads, at) == endless(threads, place - 1 - at)
}

// There's another turning point every half repeat.
pub proof fn turns_again(threads: [Color], place: Int, other: Int, halves: Int) {
  require threads.size > 0, is_turning_point(threads, place), other == place + halves * threads.size
  claim is_turning_point(threads, other)

  prove every at: Position {
    endless(threads, at.index) == endless(threads, other - 1 - at.index)
  } by {
    reflects(threads, place, at.index)
  }
}

proof fn full_match_turns(threads: [Color], ahead: Int, behind: Int) {
  require threads.size > 0, readings_match(threads, ahead, behind, threads.size)
  claim is_turning_point(threads, (ahead - behind).floor_mod(threads.size))

  place = ahead - behind
  prove every at: Position {
    endless(threads, at.index) == endless(threads, place - 1 - at.index)
  } by {
    repeats = (at.index - ahead).floor_div(threads.size)
    near = at.index - repeats * threads.size
    comes_again(threads, near, at.index, repeats)
  }

  turns_again(threads, place, place.floor_mod(threads.size), -place.floor_div(threads.size))
}

// A reading as a number with a digit for each thread, so that readings sort as numbers do.
spec fn rank(threads: [Color], from: Int, count: Int) -> Int {
  if count <= 0 { return 0 }
  rank(threads, from, count - 1) * 0x1_0000_0000 + endless(threads, from + count - 1)
}

// Which of the forward readings from 0 to `last` sorts first.
spec fn least(threads: [Color], last: Int) -> Int {
  claim 0 <= result <= max(last, 0)
  claim every from in 0..=last {
    rank(threads, result, threads.size) <= rank(threads, from, threads.size)
  }

  if last <= 0 { return 0 }
  earlier = least(threads, last - 1)
  if rank(threads, last, threads.size) < rank(threads, earlier, threads.size) {
    last
  } else {
    earlier
  }
}

// If there's a turning point, neither direction has dropped the reading that sorts first.
spec fn keeps_least(threads: [Color], ahead: Int, behind: Int) -> Bool {
  opaque
  first = least(threads, threads.size - 1)
  every place: Position {
    if threads.size > 0 and is_turning_point(threads, place.index) {
      ahead <= first and behind <= (first - place.index).floor_mod(threads.size)
    }
  }
}

spec fn agree(threads: [Color], from: Int, other: Int, count: Int) -> Bool {
  count <= 0
    or (endless(threads, from + count - 1) == endless(threads, other + count - 1)
      and agree(threads, from, other, count - 1))
}

proof fn ranks_equal(threads: [Color], from: Int, other: Int, count: Int, skip: Int) {
  require agree(threads, from, other, count), skip >= 0
  claim rank(threads, from + skip, count - skip) == rank(threads, other + skip, count - skip)
  decreases max(count, 0)

  if count > skip { ranks_equal(threads, from, other, count - 1, skip) }
}

proof fn stays_greater(threads: [Color], from: Int, other: Int, count: Int, longer: Int) {
  require rank(threads, from, count) > rank(threads, other, count), 0 <= count <= longer
  claim rank(threads, from, longer) > rank(threads, other, longer)
  decreases longer

  if longer > count { stays_greater(threads, from, other, count, longer - 1) }
}

proof fn rank_wraps(threads: [Color], from: Int, count: Int) {
  require threads.size > 0, count >= 0
  claim rank(threads, from, count) == rank(threads, from.floor_mod(threads.size), count)
  decreases count

  if count > 0 {
    rank_wraps(threads, from, count - 1)
    wrapped = from.floor_mod(threads.size)
    comes_again(threads, wrapped + count - 1, from + count - 1, from.floor_div(threads.size))
  }
}

// A reading that begins in the part that matched loses to its counterpart at the same mismatch.
proof fn loser_is_not_least(threads: [Color], loser: Int, winner: Int, count: Int, skip: Int) {
  require agree(threads, loser, winner, count), 0 <= skip <= count < threads.size
  require endless(threads, loser + count) > endless(threads, winner + count)
  claim (loser + skip).floor_mod(threads.size) != least(threads, threads.size - 1)

  ranks_equal(threads, loser, winner, count, skip)
  stays_greater(threads, loser + skip, winner + skip, count - skip + 1, threads.size)
  rank_wraps(threads, loser + skip, threads.size)
  rank_wraps(threads, winner + skip, threads.size)
}

// A turning point makes each backward reading a forward one.
proof fn reads_forward(threads: [Color], place: Int, ahead: Int, behind: Int, count: Int) {
  require is_turning_point(threads, place),
    readings_match(threads, ahead, behind, count),
    count >= 0
  claim agree(threads, ahead, place + behind, count)
  decreases count

  if count > 0 { reads_forward(threads, place, ahead, behind, count - 1) }
}

proof fn drops_only_losers(threads: [Color], place: Int, ahead: Int, behind: Int, count: Int) {
  require is_turning_point(threads, place), readings_match(threads, ahead, behind, count)
  require 0 <= count < threads.size

  spec forward = endless(threads, ahead + count)
  spec backward = endless(threads, -1 - behind - count)
  spec first = least(threads, threads.size - 1)
  spec first_behind = (first - place).floor_mod(threads.size)
  claim if forward > backward { not (ahead <= first <= ahead + count) }
  claim if forward < backward { not (behind <= first_behind <= behind + count) }

  reads_forward(threads, place, ahead, behind, count)
  if forward > backward and ahead <= first <= ahead + count {
    loser_is_not_least(threads, ahead, place + behind, count, first - ahead)
  }

  if forward < backward and behind <= first_behind <= behind + count {
    loser_is_not_least(threads, place + behind, ahead, count, first_behind - behind)
  }
}

proof fn mismatch_keeps_least(threads: [Color], ahead: Int, behind: Int, count: Int) {
  require keeps_least(threads, ahead, behind), readings_match(threads, ahead, behind, count)
  require 0 <= count < threads.size

  spec forward = endless(threads, ahead + count)
  spec backward = endless(threads, -1 - behind - count)
  claim if forward > backward { keeps_least(threads, ahead + count + 1, behind) }
  claim if forward < backward { keeps_least(threads, ahead, behind + count + 1) }

  first = least(threads, threads.size - 1)
  prove every place: Position {
    if is_turning_point(threads, place.index) {
      (forward <= backward or ahead + count < first)
        and (forward >= backward or behind + count < (first - place.index).floor_mod(threads.size))
    }
  } by {
    drops_only_losers(threads, place.index, ahead, behind, count)
  }
}
