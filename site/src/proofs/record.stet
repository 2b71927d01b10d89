// Lemmas for the claims in record.stet.
part of record

// Half a link is at most one part in 600 of such a ribbon.
spec fn is_close(share: Int, eye: Int) -> Bool { 599 * share <= 6 * eye < 601 * (share + 1) }

proof fn middle_is_median(sorted: [Share], middle: Int) {
  require sorted.size > 0
  require every i, a in sorted {
    every j, b in sorted { i > j or a <= b }
  }

  require sorted[(sorted.size - 1) / 2] <= middle <= sorted[sorted.size / 2]
  claim is_median(sorted, middle)

  (low, high) = (sorted.size / 2, (sorted.size + 1) / 2)

  // Nothing in the upper half is below it.
  prove sorted[low..].count(share => share < middle) == 0

  // Nothing in the lower half is above it.
  prove sorted[..high].count(share => share > middle) == 0
}
