// Makes a repair, with its promise and its coverage, and says what those mean.
part of repair

// Makes a repair, and works out its promise from its own items, whatever search picked them.
// `trusted` has each item's trusted leader. The time doesn't depend on the staying side's size.
pub fn priced(
  kind: RepairKind,
  staying: Side,
  moving: Side,
  trusted: [Int?],
  coverage: Coverage,
) -> Repair {
  proved require is_rising(staying.items), is_rising(moving.items), staying.is_counted_by(trusted)
  proved require kind is :merge or every item in staying.items { not moving.items.has(item) }
  claim result.kind == kind and result.staying == staying.items and result.moving == moving.items
  claim is_made_from(result, trusted, coverage)

  (matches, others) = staying.pairs_with(moving.items, trusted)
  change = match kind {
    :merge => PairCounts { correct: matches, missed: -matches, wrong: others, apart: -others }
    :split => PairCounts { correct: -matches, missed: matches, wrong: -others, apart: others }
  }

  Repair { kind, staying: staying.items, moving: moving.items, change, coverage }
}

// Whether it's what `priced` makes from these two.
pub spec fn is_made_from(repair: Repair, trusted: [Int?], coverage: Coverage) -> Bool {
  repair.is_priced_by(trusted) and identical(repair.coverage, coverage)
}

// Whether the promise is for just the judged pairs across the two sides.
pub spec fn Repair.is_priced_by(self, trusted: [Int?]) -> Bool {
  sign = if @kind is :merge { 1 } else { -1 }
  matches = pairs_across(@staying, @moving, (a, b) => leaders_say(trusted, a, b, true))
  others = pairs_across(@staying, @moving, (a, b) => leaders_say(trusted, a, b, false))
  @change.correct == sign * matches
    and @change.missed == -sign * matches
    and @change.wrong == sign * others
    and @change.apart == -sign * others
}

pub spec fn Repair.errors_mended(self) -> Int { -@change.wrong - @change.missed }

// Whether its coverage is exactly this trusted set's, as every suggested repair's is.
pub spec fn Repair.knows_items_in(self, trusted: [Int?]) -> Bool { @coverage.is_of(trusted) }

// The weaker condition that's all a promise needs. It also holds of a repair that takes every item
// as judged, like the rival in `no_better_repair_is_left_out`.
pub spec fn Repair.watches_judged_in(self, trusted: [Int?]) -> Bool { @coverage.includes(trusted) }
