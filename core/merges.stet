// Finds the merges that help most, without trying every two groups.
//
// A merge gains 1 for each new pair that's correct, and loses 1 for each that's wrong. Three facts
// rule out most merges, and none that belongs on the list:
// - More than half of the new pairs can only be correct if one trusted group holds more than half
//   of each side. So only groups with the same majority are compared.
// - Call a group's majority, less its other items, its lead. A merge gains at most the product of
//   the two leads, and gets that if all those other items belong together.
// - No group in a block is a better partner than one that had the block's smallest size and all of
//   its largest overlaps.
import ./overlaps { Row }
import ./shortlist { Shortlist }

type Contender { row: Row, majority: Int, lead: Int }

pub fn offer_merges(rows: [Row], edit best: Shortlist) {
  var contenders = rows.filter_map(row => contender_of(row))
  contenders.sort_by(each => (each.majority, -each.lead, each.row.size))
  for peers in contenders.chunks_by(each => each.majority) {
    if peers.size > 1 { offer_among(peers, edit best) }
  }
}

fn contender_of(row: Row) -> Contender? {
  majority = try row.overlaps.first_where(overlap => 2 * overlap.size > row.size)
  Contender { row, majority: majority.trusted_item, lead: 2 * majority.size - row.size }
}

// The peers have the same majority, and their leads never rise. Each block of them is tried against
// the peers up to its end, so two groups meet at most once.
fn offer_among(peers: [Contender], edit best: Shortlist) {
  var start = 0
  for members in peers.chunks(peers.size.isqrt()) {
    if not best.wants(peers[0].lead * members[0].lead) { break }

    block = Block.of(members)
    for at, peer in peers[..start + members.size] {
      if not best.wants(peer.lead * members[0].lead) { break }
      if not best.wants(block.most_gain_with(peer.row)) { continue }

      matches = block.matches_with(peer.row)
      for slot in max(at + 1 - start, 0)..members.size {
        partner = members[slot].row
        gain = gain_of(matches[slot], peer.row.size * partner.size)
        best.offer(gain, :merge(peer.row.group, partner.group))
      }
    }

    start += members.size
  }
}

fn gain_of(matches: Int, new_pairs: Int) -> Int { matches - (new_pairs - matches) }

// A few rows of the table, indexed by trusted group. A row's slot is its position among them.
type Block { rows: Int, smallest_row: Int, columns: Map<Int, Column> }
type Column { largest: Int = 0, shares: List<Share> = [] }
type Share { slot: Int, size: Int }

fn Block.of(members: [Contender]) -> Block {
  var block = Block { rows: members.size, smallest_row: members[0].row.size, columns: Map() }
  for slot, member in members {
    block.smallest_row = min(block.smallest_row, member.row.size)
    for overlap in member.row.overlaps {
      edit column = block.columns.get_or_insert(overlap.trusted_item, Column {})
      column.largest = max(column.largest, overlap.size)
      column.shares.push(Share { slot, size: overlap.size })
    }
  }

  block
}

// No merge of this row with one of the block's gains more than this.
fn Block.most_gain_with(self, row: Row) -> Int {
  matches =
    row.overlaps.sum(overlap => overlap.size * (@columns.get(overlap.trusted_item)?.largest else 0))
  gain_of(matches, row.size * @smallest_row)
}

// For each slot, the pairs that belong together between its row and this one.
fn Block.matches_with(self, row: Row) -> List<Int> {
  var matches = List.filled(@rows, 0)
  for overlap in row.overlaps {
    column = @columns.get(overlap.trusted_item) else continue
    for share in column.shares { matches[share.slot] += overlap.size * share.size }
  }

  matches
}
