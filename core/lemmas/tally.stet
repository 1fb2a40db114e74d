// What a Map of counts holds, and in what order, which the scores' sums of floats depend on. It's
// all proofs.

// Whether the Map counts these keys, and has them in the order in which they first appear.
pub spec fn is_tally<K: Key + Plain>(counts: Map<K, Int>, keys: [K]) -> Bool {
  firsts = first_places(keys)
  counts.size == firsts.size
    and (every at, entry in counts.entry_list() { keys.get(firsts[at]) == entry.key })
    and every key: K {
      counts.has(key) == keys.has(key)
        and (counts.get(key) else 0) == keys.count(each => each == key)
    }
}

pub spec fn first_places<K: Exact + Equal>(keys: [K]) -> [Int] {
  claim every place in result { 0 <= place < keys.size }

  last = keys.last() else return []
  rest = keys[..keys.size - 1]
  if rest.has(last) { first_places(rest) } else { first_places(rest) + [rest.size] }
}

// Whether one list of keys is the other with the keys renamed.
pub spec fn are_alike<K: Exact + Equal>(a: [K], b: [K]) -> Bool {
  a.size == b.size and every i in 0..a.size {
    every j in 0..a.size { (a[i] == a[j]) == (b[i] == b[j]) }
  }
}

// The tallies of two such lists have the same counts, in the same order.
pub proof fn alike_keys_tally_alike<K: Key + Plain>(
  mine: Map<K, Int>,
  a: [K],
  theirs: Map<K, Int>,
  b: [K],
) {
  require is_tally(mine, a), is_tally(theirs, b), are_alike(a, b)
  claim first_places(a) == first_places(b)
  claim every at in 0..a.size { mine.has(a[at]) and mine.get(a[at]) == theirs.get(b[at]) }
  claim mine.entry_list().map(entry => entry.value) == theirs.entry_list().map(entry => entry.value)

  alike_keys_start_alike(a, b)
  prove every at in 0..a.size { mine.has(a[at]) and mine.get(a[at]) == theirs.get(b[at]) }

  prove every at, entry in mine.entry_list() { entry.value == theirs.entry_list()[at].value }
}

proof fn alike_keys_start_alike<K: Exact + Equal>(a: [K], b: [K]) {
  require are_alike(a, b)
  claim first_places(a) == first_places(b)

  if a.size > 0 {
    last = a.size - 1
    alike_keys_start_alike(a[..last], b[..last])
  }
}
