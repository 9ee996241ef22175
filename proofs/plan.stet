// Facts about pieces and turns, which show that each plan means what its call says.
part of plan

pub proof fn total_grows(lengths: Plan, low: Int, high: Int) {
  require low <= high
  claim lengths.total(low) <= lengths.total(high)
  decreases high - low

  if low < high { total_grows(lengths, low, high - 1) }
}

// A position is inside its piece.
pub proof fn piece_bounds(lengths: Plan, index: Int) {
  require lengths.is_positive(), index >= -1
  claim index < lengths.total(lengths.piece(index) + 1)
  claim if index >= 0 { lengths.total(lengths.piece(index)) <= index }
  decreases index + 1

  if index >= 0 { piece_bounds(lengths, index - 1) }
}

// And it's inside no other.
pub proof fn piece_at(lengths: Plan, piece: Int, offset: Int) {
  require lengths.is_positive(), piece >= 0, 0 <= offset < lengths.at(piece)
  claim lengths.piece(lengths.total(piece) + offset) == piece

  index = lengths.total(piece) + offset
  found = lengths.piece(index)
  piece_bounds(lengths, index)

  // An earlier piece ends before this position, and a later one starts after it.
  if found < piece { total_grows(lengths, found + 1, piece) }
  if found > piece { total_grows(lengths, piece + 1, found) }
}

pub proof fn remainder_steps(index: Int, size: Int) {
  require size > 0, index >= 0
  claim remainder(index, size)
    == if remainder(index - 1, size) + 1 == size { 0 } else { remainder(index - 1, size) + 1 }
  claim remainder(index, size) == index % size
  claim remainder(index - size, size) == remainder(index, size)
  claim remainder(-1, size) == size - 1
}

pub proof fn pieces_of_one(index: Int) {
  require index >= -1
  claim or_ones(none).piece(index) == index and or_ones(none).total(index + 1) == index + 1
  decreases index + 1

  if index >= 0 { pieces_of_one(index - 1) }
}

// A stream's share grows by one for each thread of its own pieces, and otherwise stays as it is.
proof fn share_in_piece(lengths: Plan, count: Int, turn: Int, piece: Int, offset: Int) {
  require lengths.is_positive(), count > 0, piece >= 0, 0 <= offset <= lengths.at(piece)
  claim lengths.share(count, turn, lengths.total(piece) + offset)
    == lengths.share(count, turn, lengths.total(piece))
      + if remainder(piece, count) == turn { offset } else { 0 }
  decreases offset

  if offset > 0 {
    share_in_piece(lengths, count, turn, piece, offset - 1)
    piece_at(lengths, piece, offset - 1)
  }
}

// The stream whose turn comes in `wait` more pieces has given just its earlier turns.
proof fn share_before_turn(lengths: Plan, count: Int, piece: Int, wait: Int) {
  require lengths.is_positive(), piece >= 0, 0 <= wait < count
  claim lengths.share(count, remainder(piece + wait, count), lengths.total(piece))
    == lengths.earlier_turns(count, piece + wait)
  decreases piece

  if piece > 0 {
    share_in_piece(lengths, count, remainder(piece + wait, count), piece - 1, lengths.at(piece - 1))
    if wait + 1 < count {
      share_before_turn(lengths, count, piece - 1, wait + 1)
    } else {
      share_before_turn(lengths, count, piece - 1, 0)
      remainder_steps(piece + wait, count)
    }
  }
}

proof fn earlier_turns_of_one(count: Int, piece: Int) {
  require count > 0, piece >= 0
  claim or_ones(none).earlier_turns(count, piece) == piece / count
  decreases piece

  if piece >= count { earlier_turns_of_one(count, piece - count) }
}

pub proof fn interleave_by_pieces(
  whole: Plan,
  sources: List<Frozen<Plan>>,
  lengths: Frozen<Plan>?,
  piece: Int,
  offset: Int,
) {
  require whole == :interleave(sources, lengths), sources.size > 0
  require or_ones(lengths).is_positive(), piece >= 0, 0 <= offset < or_ones(lengths).at(piece)
  claim whole.at(or_ones(lengths).total(piece) + offset) == sources[piece % sources.size].at(
    or_ones(lengths).earlier_turns(sources.size, piece) + offset
  )

  pieces = or_ones(lengths)
  piece_at(pieces, piece, offset)
  share_before_turn(pieces, sources.size, piece, 0)
  share_in_piece(pieces, sources.size, remainder(piece, sources.size), piece, offset)
}

pub proof fn interleave_by_threads(whole: Plan, sources: List<Frozen<Plan>>, index: Int) {
  require whole == :interleave(sources, none), sources.size > 0, index >= 0
  claim whole.at(index) == sources[index % sources.size].at(index / sources.size)

  interleave_by_pieces(whole, sources, none, index, 0)
  pieces_of_one(index - 1)
  earlier_turns_of_one(sources.size, index)
}

// Whether `lengths` takes a length from `keep` and one from `drop` in turn, and none is 0.
pub spec fn alternates(lengths: Plan, keep: Plan, drop: Plan) -> Bool {
  lengths is :interleave(sources, none)
    and sources.size == 2
    and sources[0] == keep
    and sources[1] == drop
    and keep.is_positive()
    and drop.is_positive()
    and lengths.is_positive()
}

proof fn pairs_add_up(lengths: Plan, keep: Plan, drop: Plan, pair: Int) {
  require alternates(lengths, keep, drop), pair >= 0
  claim lengths.at(2 * pair) == keep.at(pair) and lengths.at(2 * pair + 1) == drop.at(pair)
  claim lengths.total(2 * pair) == keep.total(pair) + drop.total(pair)
  decreases pair

  if pair > 0 { pairs_add_up(lengths, keep, drop, pair - 1) }

  if lengths is :interleave(sources, _) {
    interleave_by_threads(lengths, sources, 2 * pair)
    interleave_by_threads(lengths, sources, 2 * pair + 1)
  }
}

pub proof fn kept_at(lengths: Plan, keep: Plan, drop: Plan, piece: Int, offset: Int) {
  require alternates(lengths, keep, drop), piece >= 0, 0 <= offset < keep.at(piece)
  claim lengths.kept(keep.total(piece) + offset) == keep.total(piece) + drop.total(piece) + offset
  decreases (piece, offset)

  pairs_add_up(lengths, keep, drop, piece)
  piece_at(lengths, 2 * piece, offset)
  if offset > 0 {
    kept_at(lengths, keep, drop, piece, offset - 1)
  } else if piece > 0 {
    kept_at(lengths, keep, drop, piece - 1, keep.at(piece - 1) - 1)
    pairs_add_up(lengths, keep, drop, piece - 1)
    piece_at(lengths, 2 * piece - 1, 0)
  }
}

// A stripe is all one value, and ends at another value or at the limit.
pub proof fn stripe_is_solid(source: Plan, start: Int, widest: Int, offset: Int) {
  require widest >= 1, 0 <= offset < source.stripe_width(start, widest)

  spec width = source.stripe_width(start, widest)
  claim source.at(start + offset) == source.at(start)
  claim width == widest or source.at(start + width) != source.at(start)

  decreases widest

  if width > 1 {
    stripe_is_solid(source, start + 1, widest - 1, max(offset - 1, 0))
  }
}

proof fn stripes_add_up(widths: Plan, source: Frozen<Plan>, widest: u32, stripe: Int) {
  require widths == :stripe_widths(source, widest), stripe >= 0
  claim widths.total(stripe) == source.stripe_start(stripe, widest)
  decreases stripe

  if stripe > 0 { stripes_add_up(widths, source, widest, stripe - 1) }
}

pub proof fn stripe_widths_mean(widths: Plan, source: Frozen<Plan>, widest: u32, stripe: Int) {
  require widths == :stripe_widths(source, widest), widest >= 1, stripe >= 0

  spec start = widths.total(stripe)
  spec width = widths.at(stripe)
  claim width == widest or source.at(start + width) != source.at(start)
  claim every offset in 0..width { source.at(start + offset) == source.at(start) } by {
    stripe_is_solid(source, start, widest, offset)
  }

  stripes_add_up(widths, source, widest, stripe)
  stripe_is_solid(source, start, widest, 0)
}
