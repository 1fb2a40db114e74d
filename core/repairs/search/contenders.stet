// The groups that a merge could help, which are those that have a majority.
import ../../labels { Leaders }
import ../../scores/overlaps { Row }
import ./proofs/gains { join_gain_is_mutual }
import ./proofs/leads {
  has_no_majority, lead_in, leads_limit_gain, merge_needs_a_majority, merge_needs_the_same_majority,
}
import ./proofs/makeup { is_true_row, makeup_of }
import ./shortlist { both, gains_at_most }

pub data Contender { row: Row, majority: Int, lead: Int }

// Lists them by majority, and then with the greatest lead first.
pub fn contenders_in(rows: [Row], leaders: ProofOnly<Leaders>) -> List<Contender> {
  proved require rows.all_distinct(row => row.group)
  proved require every row in rows { is_true_row(row, leaders) }
  claim are_contenders(result, leaders)
  claim every row in rows {
    has_no_majority(makeup_of(leaders, row.group))
      or any each in result { each.row.group == row.group }
  }

  var contenders = rows.filter_map(row => contender_of(row, leaders))
  contenders.sort_by(each => (each.majority, -each.lead, each.row.size))
  contenders
}

fn contender_of(row: Row, leaders: ProofOnly<Leaders>) -> Contender? {
  claim if result is some(contender) { contender.row == row }
  claim if is_true_row(row, leaders) {
    if result is some(contender) {
      contender.is_true_of(leaders)
    } else {
      has_no_majority(makeup_of(leaders, row.group))
    }
  }

  majority = try row.overlaps.first_where(overlap => 2 * overlap.size > row.size)
  Contender { row, majority: majority.trusted_item, lead: 2 * majority.size - row.size }
}

pub spec fn Contender.is_true_of(self, leaders: Leaders) -> Bool {
  is_true_row(@row, leaders)
    and @lead > 0
    and @lead == lead_in(makeup_of(leaders, @row.group), @majority)
}

// The two groups of a merge.
pub spec fn Contender.and_also(self, other: Contender) -> (Int, Int) {
  both(@row.group, other.row.group)
}

pub spec fn are_contenders(contenders: [Contender], leaders: Leaders) -> Bool {
  contenders.all_distinct(each => each.row.group)
    and (every each in contenders { each.is_true_of(leaders) })
    and contenders.sorted(
      (a, b) => a.majority < b.majority or (a.majority == b.majority and a.lead > b.lead)
    )
}

pub spec fn are_peers(peers: [Contender], leaders: Leaders) -> Bool {
  are_contenders(peers, leaders) and every peer in peers { peer.majority == peers[0].majority }
}

// No merge of two peers gains more than the product of two leads that are at least theirs.
pub proof fn leads_limit_merge(
  a: Contender,
  b: Contender,
  lead_a: Int,
  lead_b: Int,
  leaders: Leaders,
) {
  require a.is_true_of(leaders), b.is_true_of(leaders), a.row.group != b.row.group
  require a.majority == b.majority, a.lead <= lead_a, b.lead <= lead_b
  claim gains_at_most(leaders, a.and_also(b), lead_a * lead_b)

  leads_limit_gain(makeup_of(leaders, a.row.group), makeup_of(leaders, b.row.group), a.majority)
  join_gain_is_mutual(makeup_of(leaders, a.row.group), makeup_of(leaders, b.row.group))
  prove a.lead * b.lead <= lead_a * b.lead <= lead_a * lead_b
}

pub proof fn only_peers_gain(a: Contender, b: Contender, leaders: Leaders) {
  require a.is_true_of(leaders), b.is_true_of(leaders), a.row.group != b.row.group
  require a.majority != b.majority
  claim gains_at_most(leaders, a.and_also(b), 0)

  (left, right) = (makeup_of(leaders, a.row.group), makeup_of(leaders, b.row.group))
  merge_needs_the_same_majority(left, right, a.majority, b.majority)
  join_gain_is_mutual(left, right)
}

pub proof fn only_contenders_gain(a: Int, b: Int, leaders: Leaders) {
  require a != b, has_no_majority(makeup_of(leaders, b))
  claim gains_at_most(leaders, both(a, b), 0)

  merge_needs_a_majority(makeup_of(leaders, a), makeup_of(leaders, b))
}
