// Rounds the zones' exact amounts into the report's table.

part proofs/zone_table

import ./columns { Column, Quantities, Units }
import ./rounding {
  Grouping, Rounded, is_adjacent, is_nearest, round_column, rounds_phases, subtotal,
}
import ./shrinkage { FillFactor }
import ./tally { Tally }

pub data ZoneRow { zone: Int, quantities: Quantities }

// Each figure is exactly the sum of that column over the phase's zones.
pub data PhaseRow { phase: Int, quantities: Quantities }

// Says that these are the phases that the zones are in, once each and in order.
pub spec fn lists_phases(rows: [PhaseRow], phases: [Int]) -> Bool {
  numbers = rows.map(row => row.phase)
  (every phase in phases { numbers.has(phase) })
    and (every number in numbers { phases.has(number) })
    and every i in 1..numbers.size { numbers[i - 1] < numbers[i] }
}

pub data Table { zones: List<ZoneRow>, phases: List<PhaseRow>, total: Quantities }

// Says that a column adds up both ways, and that this isn't bought by moving a figure: the total is
// the nearest whole number, and no zone or phase is off by a whole unit.
pub spec fn Table.rounds(
  self,
  column: Column,
  amounts: [Int],
  phases: [Int],
  units: Units,
) -> Bool {
  (figures, total, unit) =
    (@zones.map(row => row.quantities.figure(column)), @total.figure(column), column.unit(units))
  figures.size == amounts.size
    and figures.sum() == total
    and @phases.sum(row => row.quantities.figure(column)) == total
    and (every row in @phases {
      row.quantities.figure(column) == subtotal(figures, phases, row.phase)
    })
    and is_nearest(total, amounts.sum(), unit)
    and (every i, amount in amounts { is_adjacent(figures[i], amount, unit) })
    and rounds_phases(figures, amounts, phases, unit)
}

pub spec fn amounts_of(tallies: [Tally], column: Column, factor: FillFactor) -> [Int] {
  tallies.map(tally => tally.amount(column, factor.trillionths))
}

// Returns a row for each tally, a row for each phase, and the site's totals. `phases` has each
// tally's phase.
pub fn round_table(tallies: [Tally], phases: [Int], units: Units, factor: FillFactor) -> Table {
  require phases.size == tallies.size
  claim result.zones.map(row => row.zone) == tallies.map(tally => tally.zone)
  claim lists_phases(result.phases, phases)
  claim every column: Column {
    result.rounds(column, amounts_of(tallies, column, factor), phases, units)
  }

  grouping = Grouping(phases)
  columns = Column.all.map(column => round_amounts(tallies, grouping, column, units, factor))
  rounded = Table {
    zones: List.filled_by(tallies.size, at => ZoneRow {
      zone: tallies[at].zone,
      quantities: Quantities.by_column(column => columns[Int(column)].rows[at]),
    }),
    phases: List.filled_by(grouping.groups.size, at => PhaseRow {
      phase: grouping.groups[at].phase,
      quantities: Quantities.by_column(column => columns[Int(column)].subtotals[at]),
    }),
    total: Quantities.by_column(column => columns[Int(column)].total),
  }

  proof groups_are_listed(rounded.phases, grouping)
  prove every column: Column {
    rounded.rounds(column, amounts_of(tallies, column, factor), phases, units)
  } by {
    shown_is_rounded(
      rounded,
      column,
      columns[Int(column)],
      amounts_of(tallies, column, factor),
      grouping,
      units,
    )
  }

  rounded
}

fn round_amounts(
  tallies: [Tally],
  grouping: Grouping,
  column: Column,
  units: Units,
  factor: FillFactor,
) -> Rounded {
  proved require grouping.phases.size == tallies.size
  claim result.is_rounding_of(amounts_of(tallies, column, factor), grouping, column.unit(units))

  amounts = tallies.map(tally => tally.amount_in(column, factor))
  round_column(amounts, grouping, column.whole_unit(units))
}
