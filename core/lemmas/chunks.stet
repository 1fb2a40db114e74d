// In a list that's sorted by a key, each run of equal keys holds all the items that have that key.
pub proof fn runs_are_groups<T: Exact + Equal>(list: [T], key: fn(T) -> Int) {
  spec runs = list.chunks_by(key)

  require list.sorted((a, b) => key(a) < key(b))

  claim every j in 0..runs.size {
    every i in 0..j { key(runs[i][0]) != key(runs[j][0]) }
  }

  claim every run in runs { run == list.filter(item => key(item) == key(run[0])) }
  claim every item in list {
    any run in runs { key(run[0]) == key(item) }
  }

  if list.size > 0 {
    (first, least) = (runs[0], key(list[0]))
    rest = list[first.size..]
    runs_are_groups(rest, key)
    prove runs == [first] + rest.chunks_by(key)
    prove list == first + rest
    prove every item in first { key(item) == least }
    prove every item in rest { key(item) > least }
    prove first == list.filter(item => key(item) == least)
    prove every run in rest.chunks_by(key) {
      run == list.filter(item => key(item) == key(run[0]))
    } by {
      prove rest.has(run[0])
      filter_none(first, item => key(item) == key(run[0]))
      filter_join(first, rest, item => key(item) == key(run[0]))
    }
  }
}
