// Why adding zones to their phases one at a time comes to each phase's subtotals.

part of phases

// Says that a phase's row is the sum of its zones so far, and that they're 0 if it has no row yet.
spec fn has_sums(row: PhaseRow?, zones: [ZoneRow], phases: [Int], phase: Int) -> Bool {
  (row?.quantities.fill_needed else 0)
      == subtotal(zones.map(zone => zone.quantities.fill_needed), phases, phase)
    and every column: Column {
      (row?.quantities.figure(column) else 0)
        == subtotal(zones.map(zone => zone.quantities.figure(column)), phases, phase)
    }
}

proof fn one_more(
  zones: [ZoneRow],
  phases: [Int],
  at: Int,
  phase: Int,
  figure: fn(ZoneRow) -> Int,
) {
  require 0 <= at < zones.size and phases.size == zones.size
  claim subtotal(zones[..at + 1].map(figure), phases, phase)
    == subtotal(zones[..at].map(figure), phases, phase)
      + if phases[at] == phase { figure(zones[at]) } else { 0 }
}

proof fn one_more_zone(zones: [ZoneRow], phases: [Int], at: Int) {
  require 0 <= at < zones.size and phases.size == zones.size
  claim every phase: Int {
    subtotal(zones[..at + 1].map(zone => zone.quantities.fill_needed), phases, phase)
      == subtotal(zones[..at].map(zone => zone.quantities.fill_needed), phases, phase)
        + if phases[at] == phase { zones[at].quantities.fill_needed } else { 0 }
  }

  claim every phase: Int {
    every column: Column {
      subtotal(zones[..at + 1].map(zone => zone.quantities.figure(column)), phases, phase)
        == subtotal(zones[..at].map(zone => zone.quantities.figure(column)), phases, phase)
          + if phases[at] == phase { zones[at].quantities.figure(column) } else { 0 }
    }
  } by {
    one_more(zones, phases, at, phase, zone => zone.quantities.figure(column))
  }
}
