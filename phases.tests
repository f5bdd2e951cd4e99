import ./samples { phased }

// None of these has any area.
const triangles = [4, -1, 6].map(zone => {
  DesignTriangle { a: 0, b: 0, c: 0, zone, topsoil_depth: 0.0 }
})

fn read_either_way(pairs: [(Int, Int)]) -> Map<Int, Int> {
  listed = phased(pairs)
  read_phases(if each(true, false) { listed } else { listed.reversed() }, triangles)
}

test "a phase may have any number, and a zone that's listed twice in it counts once" {
  phase = each(Int.min_value(), 0, Int.max_value())
  expect read_either_way([(4, phase), (-1, 2), (4, phase)]) == Map.of_pairs([(4, phase), (-1, 2)])
}

test "a zone that's in two phases or isn't there is refused, even in phase 0" {
  phase = each(0, 2)
  expect read_either_way([(4, 1), (6, 1), (4, phase)]) fails :zone_in_two_phases(4)
  expect read_either_way([(4, 1), (9, phase)]) fails :unknown_zone(9)
}

test "of several bad zones, the lowest is named" {
  expect read_either_way([(9, 1), (8, 1)]) fails :unknown_zone(8)
  expect read_either_way([(9, 1), (6, 1), (6, 2)]) fails :zone_in_two_phases(6)
  expect read_either_way([(6, 1), (6, 2), (5, 1), (5, 2)]) fails :unknown_zone(5)
}
