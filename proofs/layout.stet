// Why a border of several bands is no larger than its switches would be one by one.
part of layout

// However switches are nested, each takes at most the two instructions and one word of a lone one.
pub proof fn switch_is_small(plan: Plan, first: Frozen<Plan>, count: u32, rest: Frozen<Plan>) {
  require plan == :switch(first, count, rest)
  claim bytes_of(plan) <= bytes_of(first) + bytes_of(rest) + Extent { code: 2, words: 1 }.bytes()

  border_takes_its_share(plan)
  border_takes_its_share(first)
  border_takes_its_share(rest)
}

spec fn bytes_of(plan: Plan) -> Int { extent_from(plan, 0).bytes() }

// What a plan takes inside a border of several bands, where each stream adds an instruction and a
// word.
spec fn share_of(plan: Plan) -> Int {
  decreases plan.call_count()

  if plan is :switch(first, _, rest) {
    share_of(first) + share_of(rest)
  } else {
    bytes_of(plan) + 28
  }
}

proof fn border_takes_its_share(plan: Plan) {
  claim share_of(plan) - 28 <= bytes_of(plan) <= share_of(plan)
  claim if plan is :switch(_, _, _) {
    bytes_of(plan) == share_of(plan) - if has_turn(bands_of(plan)) { 0 } else { 4 }
  }

  if plan is :switch(_, _, _) {
    border_shares_add_up(plan)
    parts_add_up(plan, 0)
  }
}

spec fn shares_of(bands: [Band]) -> Int { bands.sum(band => bytes_of(band.plan) + 28) }

proof fn band_shares_add_up(plan: Frozen<Plan>, width: u32) {
  claim shares_of(border.bands_in(plan, width)) == share_of(plan)
  decreases plan.call_count()

  if plan is :switch(first, count, rest) {
    band_shares_add_up(first, min(count, width))
    band_shares_add_up(rest, u32(width - min(count, width)))
  }
}

proof fn border_shares_add_up(plan: Plan) {
  claim shares_of(bands_of(plan)) + bytes_of(border.ground_of(plan)) + 28 == share_of(plan)
  decreases plan.call_count()

  if plan is :switch(first, count, rest) {
    band_shares_add_up(first, count)
    border_shares_add_up(rest)
  }
}

proof fn parts_add_up(plan: Plan, first: Int) {
  spec bands = bands_of(plan)

  require plan is :switch(_, _, _), 0 <= first <= bands.size

  claim extent_from(plan, first).bytes() + 28 * (bands.size - first)
    == own_extent(plan).bytes() + shares_of(bands[first..]) + bytes_of(border.ground_of(plan))

  decreases bands.size - first

  if first < bands.size { parts_add_up(plan, first + 1) }
}
