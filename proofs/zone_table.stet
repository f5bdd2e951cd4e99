// Why a table that's put together from rounded columns has each of them rounded.

part of zone_table

spec fn Table.shows(self, column: Column, rounded: Rounded) -> Bool {
  @zones.map(row => row.quantities.figure(column)) == rounded.rows
    and @phases.map(row => row.quantities.figure(column)) == rounded.subtotals
    and @total.figure(column) == rounded.total
}

proof fn groups_are_listed(rows: [PhaseRow], grouping: Grouping) {
  require rows.map(row => row.phase) == grouping.groups.map(group => group.phase)
  claim lists_phases(rows, grouping.phases)
}

proof fn shown_is_rounded(
  shown: Table,
  column: Column,
  rounded: Rounded,
  amounts: [Int],
  grouping: Grouping,
  units: Units,
) {
  require shown.phases.map(row => row.phase) == grouping.groups.map(group => group.phase)
  require shown.shows(column, rounded),
    rounded.is_rounding_of(amounts, grouping, column.unit(units))
  claim shown.rounds(column, amounts, grouping.phases, units)
}
