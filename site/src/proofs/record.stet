// Lemmas for the claims in record.stet.
part of record

// Half a link is at most one part in 600 of such a ribbon.
spec fn is_close(share: Int, eye: Int) -> Bool { 599 * share <= 6 * eye < 601 * (share + 1) }

proof fn rounding_is_slight(seen: Sighting, eye: Int) {
  require seen.given >= 300 and is_nearest_ribbon(seen, eye)
  claim is_close(seen.share(), eye)

  prove 599 * seen.share() * seen.actual <= 6 * eye * seen.actual
  prove 6 * eye * seen.actual < 601 * (seen.share() + 1) * seen.actual
}

proof fn middle_is_median(sorted: [Share], middle: Int) {
  require sorted.size > 0
  require every i, a in sorted {
    every j, b in sorted { i > j or a <= b }
  }

  require sorted[(sorted.size - 1) / 2] <= middle <= sorted[sorted.size / 2]
  claim is_median(sorted, middle)

  (low, high) = (sorted.size / 2, (sorted.size + 1) / 2)
  prove sorted == sorted[..low] + sorted[low..] and sorted == sorted[..high] + sorted[high..]
  count_join(sorted[..low], sorted[low..], share => share < middle)
  count_join(sorted[..high], sorted[high..], share => share > middle)
  prove sorted[low..].count(share => share < middle) == 0
  prove sorted[..high].count(share => share > middle) == 0
}
