// How much two texts have in common, which says how much of one has to be fixed to get the other.

// The most letters that can be paired off, in order, between the two.
pub spec fn most_in_common(a: [Char], b: [Char]) -> Int {
  claim 0 <= result <= min(a.size, b.size)

  if a.size == 0 or b.size == 0 { return 0 }
  (i, j) = (a.size - 1, b.size - 1)
  paired = most_in_common(a[..i], b[..j]) + (if a[i] == b[j] { 1 } else { 0 })
  max(paired, max(most_in_common(a[..i], b), most_in_common(a, b[..j])))
}

pub fn count_in_common(a: [Char], b: [Char]) -> Int {
  claim result == most_in_common(a, b)

  var above = List.filled(b.size + 1, 0)
  for i, letter in a {
    // Each row has the answers for the letters of `a` so far, against every start of `b`.
    invariant every k in 0..=b.size { above[k] == most_in_common(a[..i], b[..k]) }

    var row: List<Int> = [0]
    for j, other in b {
      paired = above[j] + (if letter == other { 1 } else { 0 })
      row.push(max(paired, max(above[j + 1], row[j])))
    }

    above = row
  }

  above[b.size]
}

// Whether deleting some of the letters of `whole` can leave `part`.
pub spec fn is_within(part: [Char], whole: [Char]) -> Bool {
  if part.size == 0 { return true }
  if whole.size == 0 { return false }
  (i, j) = (part.size - 1, whole.size - 1)
  is_within(part, whole[..j]) or (part[i] == whole[j] and is_within(part[..i], whole[..j]))
}

// No way of fixing one text to get the other keeps more letters than `most_in_common` says.
pub proof fn none_keeps_more(kept: [Char], a: [Char], b: [Char]) {
  require is_within(kept, a) and is_within(kept, b)
  claim kept.size <= most_in_common(a, b)

  if kept.size == 0 { return }
  (i, j) = (a.size - 1, b.size - 1)
  if is_within(kept, a[..i]) {
    none_keeps_more(kept, a[..i], b)
  } else if is_within(kept, b[..j]) {
    none_keeps_more(kept, a, b[..j])
  } else {
    none_keeps_more(kept[..kept.size - 1], a[..i], b[..j])
  }
}

// This way keeps that many.
pub spec fn best_kept(a: [Char], b: [Char]) -> [Char] {
  claim is_within(result, a) and is_within(result, b) and result.size == most_in_common(a, b)

  if a.size == 0 or b.size == 0 { return [] }
  (i, j) = (a.size - 1, b.size - 1)
  if most_in_common(a, b) == most_in_common(a[..i], b) { return best_kept(a[..i], b) }
  if most_in_common(a, b) == most_in_common(a, b[..j]) { return best_kept(a, b[..j]) }
  best_kept(a[..i], b[..j]) + (if a[i] == b[j] { [a[i]] } else { [] })
}
