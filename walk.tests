// Walks over drawn sites, and compares the boundaries that are crossed with the plain version's
// work at each end.

import random
import ./jobs { Job }
import ./mesh { Triangle, Vertex }
import ./model { Spot, plain_depth }
import ./parts { Work }
import ./samples {
  Design, Filing, Ground, Layout, one_zone, patchwork, random_placing, rotate, rotated,
  rough_design, rough_ground, square, strip, zoned,
}
import ./segments { Crossing, PlanLine, crossings, leftness, line_of, works_along }
import ./settings { Settings }

fn Ground.edges(self) -> List<PlanLine> {
  spots = @vertices.map(v => Spot { x: v.x, y: v.y })
  var edges = List<PlanLine>()
  for Triangle { a, b, c } in @triangles {
    for (from, to) in [(a, b), (b, c), (c, a)] {
      edges.push(PlanLine { from: spots[from], to: spots[to] })
    }
  }

  edges
}

// Returns the edges that no two triangles share, which are on a seam or on the outline.
fn Ground.unshared_edges(self) -> List<PlanLine> {
  var counts = Map<(u32, u32), Int>()
  for Triangle { a, b, c } in @triangles {
    for (from, to) in [(a, b), (b, c), (c, a)] { counts.increment((min(from, to), max(from, to))) }
  }

  spots = @vertices.map(v => Spot { x: v.x, y: v.y })
  counts.filter_map(((from, to), count) => if count == 1 {
    PlanLine { from: spots[from], to: spots[to] }
  } else {
    none
  })
}

// Returns none for a spot that's unmeasured, or too near a boundary for the grid to tell.
fn plain_work(ground: Ground, design: Design, settings: Settings, spot: Spot) -> Work? {
  depth = try plain_depth(ground, design, spot)
  excess = depth.abs() - settings.grade_tolerance
  if excess.abs() < 1e-12 { return :on_grade }
  if excess.abs() < 1e-4 { return none }
  if excess < 0.0 { :on_grade } else if depth > 0.0 { :cut } else { :fill }
}

test "someone who walks over a rough site can tell the work from the boundaries they cross" (
  seed: u32,
) {
  var rng = random.new(seed)
  var ground = rough_ground(edit rng, each(Layout.all), hole_odds: 0)
  var design = rough_design(edit rng, each(Layout.all), hole_odds: 0)
  angle = each(0.0, 6.3) * rng.float()
  rotate(edit ground.vertices, angle)
  rotate(edit design.vertices, angle)
  if each(false, true) { design.add_layers(edit rng) }

  // A lattice has level ground at depths of exactly 0.5 and 1.
  grade_tolerance = [0.000_002, 0.01, 0.5, 1.0][rng.below(4)]
  seam_width = [0.002, 0.1][rng.below(2)]
  settings = each(Settings {}, Settings { seam_width, grade_tolerance })
  segments = Job(ground, design, settings).boundaries()

  // Both meshes cover all of these spots.
  spots = List.filled_by(20, _ => {
    (x, y) = rotated(2.5 + 9.0 * rng.float(), 2.5 + 9.0 * rng.float(), angle)
    Spot { x, y }
  })

  for i in 1..spots.size {
    start = plain_work(ground, design, settings, spots[i - 1]) else continue
    destination = plain_work(ground, design, settings, spots[i]) else continue
    walk = PlanLine { from: spots[i - 1], to: spots[i] }
    expect works_along(segments, walk, start).last() == destination
  }
}

type Survey = lattice | scattered | patches

fn draw(edit rng: random.Rng, survey: Survey) -> Ground {
  match survey {
    :lattice => rough_ground(edit rng, :lattice, hole_odds: 0)
    :scattered => rough_ground(edit rng, :scattered, hole_odds: 0)
    :patches => patchwork(edit rng)
  }
}

// Takes out a tenth of the triangles, which are in no order, and returns their edges.
fn make_holes(edit ground: Ground) -> List<PlanLine> {
  triangles = ground.triangles.split_off(ground.triangles.size - ground.triangles.size / 10)
  Ground { vertices: ground.vertices, triangles }.edges()
}

// Says whether both give the same change of work, along lines that are all but parallel.
fn are_alike(a: Crossing, b: Crossing) -> Bool {
  a.before == b.before
    and a.after == b.after
    and (a.line.bearing() - b.line.bearing()).cos() > 0.999_9
}

// Groups the crossings that are within a seam of each other, since their order means nothing.
fn bunches(met: [Crossing], seam_width: F64) -> List<List<Crossing>> {
  var all = List<List<Crossing>>()
  for i, crossing in met {
    if i == 0 or not met[i - 1].line.passes(crossing.spot, seam_width) { all.push([]) }
    all[all.size - 1].push(crossing)
  }

  all
}

// Returns each work that one or more of a bunch's crossings can lead to.
fn work_beyond(bunch: [Crossing], possible: [Work]) -> List<Work> {
  var reached = List<Work>()
  for _ in bunch {
    for Crossing { before, after, .. } in bunch {
      if possible.has(before) or reached.has(before) { reached.push_unique(after) }
    }
  }

  reached
}

// Says whether the plain version agrees with the work between each crossing and the next.
fn are_slivers_real(ground: Ground, design: Design, tolerance: F64, bunch: [Crossing]) -> Bool {
  for i in 1..bunch.size {
    middle = PlanLine { from: bunch[i - 1].spot, to: bunch[i].spot }.at(0.5)
    depth = plain_depth(ground, design, middle) else return false
    agrees = match bunch[i].before {
      :cut => depth > tolerance
      :on_grade => depth.abs() < tolerance + 0.000_01
      :fill => depth < -tolerance
    }

    if not agrees { return false }
  }

  true
}

test "someone who walks over the seams of a surveyed site, between its holes, can tell too" (
  seed: u32,
) {
  var rng = random.new(seed)
  var ground = draw(edit rng, each(Survey.all)), proposed = draw(edit rng, each(Survey.all))
  (placing, filing) = (random_placing(edit rng), each(Filing.all))
  placing.survey(edit ground.vertices, filing)
  placing.survey(edit proposed.vertices, filing)
  seams = ground.unshared_edges() + proposed.unshared_edges()
  rims = make_holes(edit ground) + make_holes(edit proposed)
  design = zoned(edit rng, proposed)
  grade_tolerance = each(0.0, [0.01, 0.1, 0.5, 1.0][rng.below(4)])
  settings = Settings { seam_width: filing.seam_width, grade_tolerance }
  segments = Job(ground, design, settings).boundaries()

  for _ in 0..30 {
    (x, y) = (4.5 + 5.0 * rng.float(), 4.5 + 5.0 * rng.float())
    from = placing.locate(x, y)
    to = placing.locate(x + 4.0 * rng.float() - 2.0, y + 4.0 * rng.float() - 2.0)
    walk = PlanLine { from: Spot { x: from.0, y: from.1 }, to: Spot { x: to.0, y: to.1 } }
    if rims.any(rim => rim.crosses(walk)) { continue }

    // A line of boundaries may jump by the width of a seam, and a walk could slip through there.
    if segments.any(s => line_of(s).grazes(walk, settings.seam_width)) { continue }

    // A sliver beside a seam may have no boundary, so a walk mustn't start or end in one.
    width = settings.seam_width
    if seams.any(seam => seam.passes(walk.from, width) or seam.passes(walk.to, width)) { continue }

    start = plain_work(ground, design, settings, walk.from) else continue
    destination = plain_work(ground, design, settings, walk.to) else continue
    met = crossings(segments, walk)

    // The walk leaves each kind of work as often as it enters it, apart from where it starts and
    // ends.
    for work in Work.all {
      expect met.count(c => c.after == work) + Int(start == work)
        == met.count(c => c.before == work) + Int(destination == work)
    }

    var possible: List<Work> = [start]
    for bunch in bunches(met, settings.seam_width) {
      possible = work_beyond(bunch, possible)

      // Two boundaries may only be alike if there really are slivers of other work between them.
      has_twins = bunch.any(crossing => bunch.count(other => are_alike(other, crossing)) > 1)
      expect not has_twins or are_slivers_real(ground, design, settings.grade_tolerance, bunch)
    }

    expect possible.has(destination)
  }
}

// Turns a site, and rounds its plan to a step.
fn turn_and_round(edit vertices: [Vertex], angle: F64, step: F64) {
  rotate(edit vertices, angle)
  for edit v in vertices {
    (v.x, v.y) = ((v.x / step).round() * step, (v.y / step).round() * step)
  }
}

// Returns the stretches of a walk that a mesh leaves bare, as fractions of its length.
fn Ground.gaps(self, walk: PlanLine) -> List<(F64, F64)> {
  var covered = List<(F64, F64)>()
  for sides in @edges().chunks(3) {
    met = sides.filter(side => side.crosses(walk)).map(side => {
      leftness(side, walk.from) / (leftness(side, walk.from) - leftness(side, walk.to))
    })

    // The walk starts and ends on the mesh, so a triangle that it crosses once has one of its ends.
    if met is [a, b] { covered.push((min(a, b), max(a, b))) }
    if met is [a] {
      has_start = sides.all(side => leftness(side, walk.from) * leftness(sides[0], walk.from) > 0.0)
      covered.push(if has_start { (0.0, a) } else { (a, 1.0) })
    }
  }

  var gaps = List<(F64, F64)>(), reached = 0.0
  for (from, to) in covered.sorted_by(((from, _)) => from) {
    if from > reached { gaps.push((reached, from)) }
    reached = max(reached, to)
  }

  gaps
}

// Says whether a walk crosses a crack that's too wide for a seam, or may be. Cracks in the two
// meshes that are side by side make one.
fn meets_wide_crack(meshes: [Ground], walk: PlanLine, seam_width: F64) -> Bool {
  length = (walk.to.x - walk.from.x).hypot(walk.to.y - walk.from.y)
  var start = 0.0, end = 0.0
  for (from, to) in meshes.flat_map(mesh => mesh.gaps(walk)).sorted_by(((from, _)) => from) {
    if (from - end) * length > 0.000_02 { start = from }
    end = max(end, to)
    if (end - start) * length > seam_width - 0.000_02 { return true }
  }

  false
}

// Walks from x = -5 to x = 5 of a site before it was turned, at many places between y = 1 and 99.
fn expect_walks_lead(
  ground: Ground,
  proposed: Ground,
  settings: Settings,
  angle: F64,
  works: (Work, Work),
) {
  segments = Job(ground, one_zone(proposed), settings).boundaries()
  for i in 0..20 {
    y = 1.234 + 5.1 * F64(i)
    (from, to) = (rotated(-5.0, y, angle), rotated(5.0, y, angle))
    walk = PlanLine { from: Spot { x: from.0, y: from.1 }, to: Spot { x: to.0, y: to.1 } }
    if meets_wide_crack([ground, proposed], walk, settings.seam_width) { continue }

    // A line of boundaries may jump by the width of a seam, and a walk could slip through there.
    if segments.any(s => line_of(s).grazes(walk, settings.seam_width)) { continue }

    expect works_along(segments, walk, works.0).last() == works.1
  }
}

test "a walk over a rounded wall whose face is its own patch leads from cut to fill" (seed: u32) {
  var rng = random.new(seed)
  (step, seam_width) = each((0.001, 0.002), (0.01, 0.02), (0.05, 0.1))
  face = (0.3 + 1.7 * rng.float()) * seam_width
  var wall = strip((-10.0, 0.0), (9.0, 9.0), 1 + rng.below(6))
    .and_patch(strip((0.0, face), (9.0, 11.0), 1 + rng.below(6)))
    .and_patch(strip((face, face + 10.0), (11.0, 11.0), 1 + rng.below(6)))
  angle = 6.3 * rng.float()
  turn_and_round(edit wall.vertices, angle, step)
  ground = square(-150.0, -150.0, 300.0, 1 + rng.below(3), (_, _) => 10.0)
  expect_walks_lead(ground, wall, Settings { seam_width }, angle, (:cut, :fill))
}

// Two pads with up to `most` narrow strips between them. Each strip is level or slopes, and joins
// the last exactly, or with a crack or an overlap. Returns the mesh, and the heights of the two
// pads.
fn run_of_strips(
  edit rng: random.Rng,
  seam_width: F64,
  most: Int,
  heights: [F64],
) -> (Ground, (F64, F64)) {
  (first, last) = (heights[rng.below(heights.size)], heights[rng.below(heights.size)])
  var x = 0.1 * F64(rng.below(20)) * seam_width
  var mesh = strip((-10.0, x), (first, first), 1 + rng.below(3))
  for left in reverse 0..=rng.below(most + 1) {
    west = x + [0.0, 0.0, 0.1, 0.5, 0.9, -0.1, -0.3, -0.6][rng.below(8)] * seam_width
    x = if left == 0 { 10.0 } else { max(x, west) + 0.1 * F64(1 + rng.below(15)) * seam_width }
    (from, to) = (heights[rng.below(heights.size)], heights[rng.below(heights.size)])
    sides = if left == 0 { (last, last) } else if rng.below(3) == 0 { (from, to) } else { (to, to) }
    mesh = mesh.and_patch(strip((west, x), sides, 1 + rng.below(3)))
  }

  rng.shuffle(edit mesh.triangles)
  (mesh, (first, last))
}

fn work_at(depth: F64) -> Work {
  if depth > 0.0 { :cut } else if depth < 0.0 { :fill } else { :on_grade }
}

// Says whether two of a mesh's triangles have the same corners, as slivers may once they're
// rounded.
fn Ground.is_repeated(self, first: Int, second: Int) -> Bool {
  [a, b] = [first, second].map(at => {
    t = @triangles[at]
    [@vertices[t.a], @vertices[t.b], @vertices[t.c]]
  }) else panic("there are two")

  a.all(corner => b.has(corner))
}

fn expect_run_leads(seed: u32) {
  var rng = random.new(seed)
  seam_width = [0.002, 0.02, 0.1][rng.below(3)]
  var (stepped, (west, east)) = run_of_strips(edit rng, seam_width, 6, [-1.0, 0.0, 1.0])
  var level = square(-150.0, -150.0, 300.0, 1 + rng.below(3), (_, _) => 0.0)
  if each(false, true) { level = run_of_strips(edit rng, seam_width, 2, [0.0]).0 }

  (angle, step) =
    each((0.0, 0.000_001), (6.3 * rng.float(), [0.000_001, seam_width / 4.0][rng.below(2)]))
  turn_and_round(edit stepped.vertices, angle, step)
  turn_and_round(edit level.vertices, angle, step)
  settings = Settings { seam_width, grade_tolerance: [0.0, 0.3][rng.below(2)] }
  (ground, proposed, sign) = if rng.below(2) == 0 {
    (stepped, level, 1.0)
  } else {
    (level, stepped, -1.0)
  }

  works = (work_at(sign * west), work_at(sign * east))
  expect_walks_lead(ground, proposed, settings, angle, works) catch problem {
    expect problem is :overlap(pair)
      and (if pair.surface is :design { proposed } else { ground }).is_repeated(
        pair.first, pair.second,
      )
  }
}

test "across any run of seams and narrow strips, each line starts from where the last one ended" (
  seed: u32,
) {
  expect_run_leads(seed)
}

test "a run of strips is only refused if rounding has made two of its slivers the same" {
  expect_run_leads(2_509_455_382)
}
