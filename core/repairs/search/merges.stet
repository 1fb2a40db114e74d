// Finds the merges that help most, without trying every two groups.
//
// A merge gains 1 for each new pair that's correct, and loses 1 for each that's wrong. Three facts
// rule out most merges, and none that belongs on the list:
// - More than half of the new pairs can only be correct if one trusted group holds more than half
//   of each side. So only groups with the same majority are compared.
// - Call a group's majority, less its other items, its lead. A merge gains at most the product of
//   the two leads, and gets that if all those other items belong together.
// - No group in a block is a better partner than one that had the block's smallest size and all of
//   its largest overlaps.
import ../../labels { Leaders }
import ../../lemmas/chunks { chunks_are_groups }
import ../../scores/overlaps { Row }
import ./block { Block, gain_of }
import ./contenders {
  Contender, are_contenders, are_peers, contenders_in, leads_limit_merge, only_contenders_gain,
  only_peers_gain,
}
import ./proofs/gains { join_gain_is_mutual, row_gain, row_gain_is_true, row_matches }
import ./proofs/leads { has_no_majority }
import ./proofs/makeup { is_true_row, makeup_of }
import ./shortlist { Plan, Shortlist, both, gains_at_most, skipping_settles }

pub fn offer_merges(rows: [Row], edit best: Shortlist) {
  proved require rows.all_distinct(row => row.group)
  proved require every row in rows { is_true_row(row, best.leaders) }
  proved require every groups: (Int, Int) { groups.0 == groups.1 or not best.has(groups) }
  claim best.follows(old best)
  claim every a in rows {
    every b in rows {
      a.group == b.group or best.has_settled(both(a.group, b.group))
    }
  }

  contenders = contenders_in(rows, best.leaders)
  chunks = contenders.chunks_by(each => each.majority)
  proof chunks_are_peers(contenders, chunks, best.leaders)
  for at, peers in chunks {
    invariant every later in at..chunks.size { are_untried(best, chunks[later], 0) }

    if peers.size > 1 { offer_among(peers, edit best) }
  }

  prove every a in rows {
    every b in rows {
      a.group == b.group or best.has_settled(both(a.group, b.group))
    }
  } by {
    peers_settle_all(best, contenders, chunks, a.group, b.group)
  }
}

// The peers have the same majority, and their leads never rise. Each block of them is tried against
// the peers up to its end, so two groups meet at most once.
fn offer_among(peers: [Contender], edit best: Shortlist) {
  proved require are_peers(peers, best.leaders), are_untried(best, peers, 0)
  claim best.follows(old best) and are_settled(best, peers, 0, peers.size)
  claim best.has_added_only(old best, groups => are_among(groups, peers))

  width = peers.size.isqrt()
  var start = 0
  while start < peers.size and best.wants(peers[0].lead * peers[start].lead) {
    // The merges among the peers before `start` are settled, and no other has been tried.
    invariant are_settled(best, peers, 0, start) and are_untried(best, peers, start)

    end = min(start + width, peers.size)
    offer_block(peers[..end], start, edit best)
    start = end
  }

  proof if start < peers.size { low_leads_settle(best, peers, 0, start) }
}

// Tries each peer from `start` on against all those before it.
fn offer_block(peers: [Contender], start: Int, edit best: Shortlist) {
  proved require are_peers(peers, best.leaders), are_untried(best, peers, start)
  claim best.follows(old best) and are_settled(best, peers, start, peers.size)
  claim best.has_added_only(old best, groups => are_among(groups, peers))

  members = peers[start..]
  block = Block.of(members.map(member => member.row))
  for at, peer in peers {
    invariant every j in start..peers.size {
      every i in at..j { not best.has(peers[i].and_also(peers[j])) }
    }

    invariant every j in start..peers.size {
      every i in 0..min(at, j) { best.has_settled(peers[i].and_also(peers[j])) }
    }

    if not best.wants(peer.lead * members[0].lead) {
      proof low_leads_settle(best, peers, at, start)
      break
    }

    first = max(at + 1 - start, 0)
    most = block.most_gain_with(peer.row)
    if not best.wants(most) {
      prove every j in start + first..peers.size { best.has_settled(peer.and_also(peers[j])) } by {
        merge_is_priced(peer.row, peers[j].row, best.leaders)
      }

      continue
    }

    matches = block.matches_with(peer.row)
    offer_partners(peer, members[first..], matches[first..], edit best)
  }
}

fn offer_partners(peer: Contender, partners: [Contender], matches: [Int], edit best: Shortlist) {
  proved require is_true_row(peer.row, best.leaders), matches.size == partners.size
  proved require every at, partner in partners {
    is_true_row(partner.row, best.leaders)
      and partner.row.group != peer.row.group
      and not best.has(peer.and_also(partner))
      and matches[at] == row_matches(peer.row, partner.row)
  }

  proved require partners.all_distinct(partner => partner.row.group)
  claim best.follows(old best)
  claim best.has_added_only(
    old best,
    groups => partners.any(partner => groups == peer.and_also(partner)),
  )
  claim every partner in partners { best.has_settled(peer.and_also(partner)) }

  for at, partner in partners {
    invariant best.has_added_only(
      old best,
      groups => partners[..at].any(done => groups == peer.and_also(done)),
    )

    proof merge_is_priced(peer.row, partner.row, best.leaders)
    gain = gain_of(matches[at], peer.row.size * partner.row.size)
    best.offer(gain, :merge(peer.row.group, partner.row.group))
  }
}

// Whether each peer from `start` to `end` has its merges with all those before it settled.
spec fn are_settled(best: Shortlist, peers: [Contender], start: Int, end: Int) -> Bool {
  every j in max(start, 0)..min(end, peers.size) {
    every i in 0..j { best.has_settled(peers[i].and_also(peers[j])) }
  }
}

// Whether no peer from `start` on has a merge with one before it on the list.
spec fn are_untried(best: Shortlist, peers: [Contender], start: Int) -> Bool {
  every j in max(start, 0)..peers.size {
    every i in 0..j { not best.has(peers[i].and_also(peers[j])) }
  }
}

spec fn are_among(groups: (Int, Int), peers: [Contender]) -> Bool {
  peers.any(peer => peer.row.group == groups.0) and peers.any(peer => peer.row.group == groups.1)
}

proof fn merge_is_priced(a: Row, b: Row, leaders: Leaders) {
  require is_true_row(a, leaders), is_true_row(b, leaders), a.group != b.group
  claim Plan.merge(a.group, b.group).gain_in(leaders) == row_gain(a, b)
  claim gains_at_most(leaders, both(a.group, b.group), row_gain(a, b))

  row_gain_is_true(a, b, leaders)
  join_gain_is_mutual(makeup_of(leaders, a.group), makeup_of(leaders, b.group))
}

// Leads never rise, so once two are too low, so are any two that come after them.
proof fn low_leads_settle(best: Shortlist, peers: [Contender], first: Int, second: Int) {
  require are_peers(peers, best.leaders), 0 <= first < peers.size, 0 <= second < peers.size
  require peers[first].lead * peers[second].lead <= best.bar()
  claim every j in second..peers.size {
    every i in first..j { best.has_settled(peers[i].and_also(peers[j])) }
  } by {
    leads_limit_merge(peers[i], peers[j], peers[first].lead, peers[second].lead, best.leaders)
  }
}

spec fn are_chunks_of(chunks: [List<Contender>], contenders: [Contender]) -> Bool {
  every each in contenders {
    any chunk in chunks {
      chunk == contenders.filter(other => other.majority == each.majority)
    }
  }
}

proof fn chunks_are_peers(contenders: [Contender], chunks: [List<Contender>], leaders: Leaders) {
  require are_contenders(contenders, leaders), chunks == contenders.chunks_by(each => each.majority)
  claim are_chunks_of(chunks, contenders)
  claim every chunk in chunks { are_peers(chunk, leaders) }
  claim every j in 0..chunks.size {
    every i in 0..j {
      every a in chunks[i] {
        every b in chunks[j] { a.row.group != b.row.group }
      }
    }
  }

  chunks_are_groups(contenders, each => each.majority)
  prove every chunk in chunks { are_peers(chunk, leaders) } by {
    prove chunk == contenders.filter(each => each.majority == chunk[0].majority)
  }
}

// Once the merges among peers are settled, so is any other, since it gains nothing.
proof fn peers_settle_all(
  best: Shortlist,
  contenders: [Contender],
  chunks: [List<Contender>],
  a: Int,
  b: Int,
) {
  require a != b, are_contenders(contenders, best.leaders), are_chunks_of(chunks, contenders)
  require every chunk in chunks { are_settled(best, chunk, 0, chunk.size) }
  require has_no_majority(makeup_of(best.leaders, a))
    or any each in contenders { each.row.group == a }
  require has_no_majority(makeup_of(best.leaders, b))
    or any each in contenders { each.row.group == b }
  claim best.has_settled(both(a, b))

  if contenders.first_where(each => each.row.group == a) is some(x)
      and contenders.first_where(each => each.row.group == b) is some(y) {
    if x.majority == y.majority {
      peers = contenders.filter(other => other.majority == x.majority)
      prove peers.has(x) and peers.has(y) and are_settled(best, peers, 0, peers.size)
    } else {
      only_peers_gain(x, y, best.leaders)
      skipping_settles(best, both(a, b), 0)
    }
  } else {
    if has_no_majority(makeup_of(best.leaders, b)) {
      only_contenders_gain(a, b, best.leaders)
    } else {
      only_contenders_gain(b, a, best.leaders)
    }

    skipping_settles(best, both(a, b), 0)
  }
}
