// How much two texts have in common, which says how much of one has to be fixed to get the other.

// The most letters that can be paired off, in order, between the two.
pub spec fn most_in_common(a: [Char], b: [Char]) -> Int {
  claim 0 <= result <= min(a.size, b.size)

  if a.size == 0 or b.size == 0 { return 0 }
  (i, j) = (a.size - 1, b.size - 1)
  paired = most_in_common(a[..i], b[..j]) + (if a[i] == b[j] { 1 } else { 0 })
  max(paired, max(most_in_common(a[..i], b), most_in_common(a, b[..j])))
}

pub fn count_in_common(a: [Char], b: [Char]) -> Int {
  claim result == most_in_common(a, b)

  var above = List.filled(b.size + 1, 0)
  for i, letter in a {
    // Each row has the answers for the letters of `a` so far, against every start of `b`.
    invariant every k in 0..=b.size { above[k] == most_in_common(a[..i], b[..k]) }

    var row: List<Int> = [0]
    for j, other in b {
      paired = above[j] + (if letter == other { 1 } else { 0 })
      row.push(max(paired, max(above[j + 1], row[j])))
    }

    above = row
  }

  above[b.size]
}
