// The lemmas behind `divide`.

part of parts

// Starting from another corner leaves the same area.
proof fn starts_anywhere(corners: [Corner], start: Int) {
  require 0 <= start < corners.size
  claim enclosed(corners[start..] + corners[..start]) == enclosed(corners)

  if start > 0 { paths_join(corners[start..], corners[..start]) }
}

// Starting from another corner leaves the same edges.
proof fn same_edges(whole: [Corner], start: Int, i: Int, corner: Corner) {
  require 0 <= start < whole.size, 0 <= i < whole.size

  spec corners = whole[start..] + whole[..start]
  claim if is_on_edge(corner, corners[i], corners[if i + 1 == whole.size { 0 } else { i + 1 }]) {
    is_on_grade_line(corner, whole)
  }
}

// Dividing a shape changes its area only by the slivers between the new corners and their edges.
proof fn areas_add_up(corners: [Corner], first: Int, last: Int, entry: Corner, exit: Corner) {
  require 1 <= first <= last < corners.size

  spec before = corners[..first]
  spec run = corners[first..last + 1]
  spec after = corners[last + 1..]
  spec beyond = corners[if last + 1 == corners.size { 0 } else { last + 1 }]
  claim enclosed([entry] + run + [exit]) + enclosed(before + [entry, exit] + after)
    == enclosed(corners)
      - triangle_area(corners[first].point, entry.point, corners[first - 1].point)
      + triangle_area(corners[last].point, exit.point, beyond.point)

  paths_join([entry], run)
  paths_join(before, [entry, exit])
  paths_join(before, run)
  if after.size > 0 { paths_join(before + run, after) }
}

// A grade point is so near its edge that the sliver between them is under a step wide.
proof fn is_near_edge(corner: Corner, in_cut: Corner, other: Corner) {
  require is_grade_point(corner, in_cut, other)
  claim 2 * triangle_area(in_cut.point, corner.point, other.point).abs()
    <= steps_between(in_cut.point, other.point)
}
