import random
import ./model { plain_measures }
import ./samples { Design, Ground, Layout, one_zone, rotate, rough_design, rough_ground, square }
import ./tally { volume_unit }

fn takeoff_of(ground: Ground, design: Design) -> Takeoff {
  take_off(ground.vertices, ground.triangles, design.vertices, design.triangles)
}

// Half a step of the grid, over these sites' 144 square units, is 0.000072.
fn agrees(amount: i128, unit: i128, expected: F64) -> Bool {
  (F64(amount) / F64(unit) - expected).abs() < 0.000_3
}

test "rough sites with holes have the quantities that the plain version finds" (seed: u32) {
  var rng = random.new(seed)
  var ground = rough_ground(edit rng, each(Layout.all), hole_odds: 6)
  var design = rough_design(edit rng, each(Layout.all), hole_odds: 6)
  angle = each(0.0, 6.3) * rng.float()
  rotate(edit ground.vertices, angle)
  rotate(edit design.vertices, angle)
  takeoff = takeoff_of(ground, design)
  (zones, existing_only_area) = plain_measures(ground, design)

  expect takeoff.tallies.map(tally => tally.zone) == zones.keys().sorted()
  expect agrees(takeoff.existing_only_area, area_unit, existing_only_area)
  for tally in takeoff.tallies {
    expected = zones.get(tally.zone) else panic("the zones are the same")
    expect agrees(tally.cut, volume_unit(:meters), expected.cut)
    expect agrees(tally.fill, volume_unit(:meters), expected.fill)
    expect agrees(tally.topsoil, volume_unit(:meters), expected.topsoil)
    expect agrees(tally.measured_area, area_unit, expected.measured_area)
    expect agrees(tally.unmeasured_area, area_unit, expected.unmeasured_area)
  }
}

test "two meshes of one slope have no cut, fill or unmeasured ground at all" (seed: u32) {
  var rng = random.new(seed)
  var ground = rough_ground(edit rng, :scattered, hole_odds: 0)
  for edit vertex in ground.vertices { vertex.z = 100.0 + vertex.x / 3.0 - vertex.y / 1.1 }
  design = one_zone(square(3.0, 3.0, 8.0, 7, (x, y) => 100.0 + x / 3.0 - y / 1.1))

  tally = takeoff_of(ground, design).tallies[0]
  expect tally.cut == 0 and tally.fill == 0 and tally.unmeasured_area == 0
}
