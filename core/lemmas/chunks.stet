// In a list that's sorted by a key, each chunk of equal keys holds all the items that have that
// key.
pub proof fn chunks_are_groups<T: Exact + Equal>(list: [T], key: fn(T) -> Int) {
  spec chunks = list.chunks_by(key)

  require list.sorted((a, b) => key(a) < key(b))

  claim every j in 0..chunks.size {
    every i in 0..j { key(chunks[i][0]) != key(chunks[j][0]) }
  }

  claim every chunk in chunks { chunk == list.filter(item => key(item) == key(chunk[0])) }
  claim every item in list {
    any chunk in chunks { key(chunk[0]) == key(item) }
  }

  if list.size > 0 {
    (first, least) = (chunks[0], key(list[0]))
    rest = list[first.size..]
    chunks_are_groups(rest, key)
    prove chunks == [first] + rest.chunks_by(key)
    prove list == first + rest
    prove every item in first { key(item) == least }
    prove every item in rest { key(item) > least }
    prove first == list.filter(item => key(item) == least)
    prove every chunk in rest.chunks_by(key) {
      chunk == list.filter(item => key(item) == key(chunk[0]))
    } by {
      prove rest.has(chunk[0])
      filter_none(first, item => key(item) == key(chunk[0]))
      filter_join(first, rest, item => key(item) == key(chunk[0]))
    }
  }
}
