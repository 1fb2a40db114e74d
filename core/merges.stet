// Finds the merges that help most, without trying every two groups.
//
// A merge gains 1 for each new pair that's correct, and loses 1 for each that's wrong. Three facts
// rule out most merges, and none that belongs on the list:
// - More than half of the new pairs can only be correct if one trusted group holds more than half
//   of each side. So only groups with the same majority are compared.
// - Call a group's majority, less its other items, its lead. A merge gains at most the product of
//   the two leads, and gets that if all those other items belong together.
// - No group in a block is a better partner than one that had the block's smallest size and all of
//   its largest overlaps.
import ./block { Block, gain_of }
import ./gains { join_gain_is_mutual, row_gain_is_true, row_matches }
import ./labels { Leaders }
import ./makeup { is_true_row, makeup_of }
import ./overlaps { Row }
import ./runs { runs_are_groups }
import ./shortlist { Shortlist }

type Contender { row: Row, majority: Int, lead: Int }

spec fn are_contenders(contenders: [Contender], leaders: Leaders) -> Bool {
  contenders.all_distinct(each => each.row.group)
    and every each in contenders { is_true_row(each.row, leaders) }
}

pub fn offer_merges(rows: [Row], edit best: Shortlist) {
  proved require rows.all_distinct(row => row.group)
  proved require every row in rows { is_true_row(row, best.leaders) }

  contenders = contenders_in(rows, best.leaders)
  proof runs_are_groups(contenders, each => each.majority)
  for peers in contenders.chunks_by(each => each.majority) {
    prove peers == contenders.filter(each => each.majority == peers[0].majority)
    if peers.size > 1 { offer_among(peers, edit best) }
  }
}

fn contenders_in(rows: [Row], leaders: ProofOnly<Leaders>) -> List<Contender> {
  proved require rows.all_distinct(row => row.group)
  proved require every row in rows { is_true_row(row, leaders) }
  claim are_contenders(result, leaders)
  claim result.sorted((a, b) => a.majority < b.majority)

  var contenders = rows.filter_map(row => contender_of(row))
  prove contenders.all_distinct(each => each.row.group)
  contenders.sort_by(each => (each.majority, -each.lead, each.row.size))
  contenders
}

fn contender_of(row: Row) -> Contender? {
  majority = try row.overlaps.first_where(overlap => 2 * overlap.size > row.size)
  Contender { row, majority: majority.trusted_item, lead: 2 * majority.size - row.size }
}

// The peers have the same majority, and their leads never rise. Each block of them is tried against
// the peers up to its end, so two groups meet at most once.
fn offer_among(peers: [Contender], edit best: Shortlist) {
  proved require are_contenders(peers, best.leaders)

  width = peers.size.isqrt()
  var start = 0
  while start < peers.size and best.wants(peers[0].lead * peers[start].lead) {
    end = min(start + width, peers.size)
    offer_block(peers[..end], start, edit best)
    start = end
  }
}

// Tries each peer from `start` on against all those before it.
fn offer_block(peers: [Contender], start: Int, edit best: Shortlist) {
  proved require are_contenders(peers, best.leaders)

  members = peers[start..]
  block = Block.of(members.map(member => member.row))
  for at, peer in peers {
    if not best.wants(peer.lead * members[0].lead) { break }
    if not best.wants(block.most_gain_with(peer.row)) { continue }

    matches = block.matches_with(peer.row)
    first = max(at + 1 - start, 0)
    offer_partners(peer.row, members[first..], matches[first..], edit best)
  }
}

fn offer_partners(row: Row, partners: [Contender], matches: [Int], edit best: Shortlist) {
  proved require is_true_row(row, best.leaders), matches.size == partners.size
  proved require every at, partner in partners {
    is_true_row(partner.row, best.leaders)
      and partner.row.group != row.group
      and matches[at] == row_matches(row, partner.row)
  }

  for at, partner in partners {
    proof row_gain_is_true(row, partner.row, best.leaders)
    proof row_gain_is_true(partner.row, row, best.leaders)
    proof join_gain_is_mutual(
      makeup_of(best.leaders, row.group),
      makeup_of(best.leaders, partner.row.group),
    )
    gain = gain_of(matches[at], row.size * partner.row.size)
    best.offer(gain, :merge(row.group, partner.row.group))
  }
}
