// Overlays the two meshes, one design facet at a time.

part balancing, site_rules, proofs/balancing, proofs/site

import ./boundary { Segment, Tracer }
import ./coverage { Coverage, bare_area, exposed_area, uncovered }
import ./depth_profile { DepthProfile }
import ./facet { Facet, are_apart }
import ./grid { in_steps, steps_per_hundredth }
import ./grid_error { is_hairline }
import ./layers { Layers, has_fair_depths, is_depth_fault, layers_of, read_layers }
import ./leeway { Leeway, as_length, shorter_is_within }
import ./mesh {
  DesignTriangle, Mesh, Triangle, Vertex, facets_of, heeds_seams, is_fault_of, is_one_layer,
  is_sound, max_design_area,
}
import ./overlay { shared_piece }
import ./parts { Part, split }
import ./polygon { Polygon }
import ./problem { Problem }
import ./settings { Settings }
import ./shrinkage { FillFactor, in_trillionths, needed }
import ./stacking { Stacking, covers_of }
import ./tally { Column, Tally, area_unit, share_of }

// What the overlay finds, before any rounding.
pub data Takeoff {
  // One for each zone that a design triangle names, in order of their numbers.
  tallies: List<Tally>,
  // Twice the area that only the existing mesh covers, in grid steps.
  existing_only_area: i128,
  boundaries: List<Segment>,
  fill_factor: FillFactor,
  // How many hundredths the moving zones were raised by.
  raise: Int,
}

// Raises the zones that may move so as to balance the site, and measures it there.
pub fn take_off(
  existing_vertices: [Vertex],
  existing_triangles: [Triangle],
  design_vertices: [Vertex],
  design_triangles: [DesignTriangle],
  settings: Settings = Settings {},
  leeway: Leeway = Leeway {},
) -> Takeoff fails Problem {
  spec site = Site { existing_vertices, existing_triangles, design_vertices, design_triangles }
  claim if succeeds { site.is_good(settings) and leeway.is_fair(design_triangles) }
  claim if fails problem {
    settings.has_fault(problem)
      or leeway.has_fault(problem, design_triangles)
      or site.has_fault(problem)
  }

  claim if fails problem { site.heeds_seams(problem, settings) }
  claim if succeeds {
    result.raise.abs() <= 10_000 and as_length(result.raise.abs()) <= leeway.limit
  }

  claim if succeeds and leeway.zones.is_empty() { result.raise == 0 }
  claim if succeeds {
    any reach in 0..=10_000 {
      leeway.reaches(reach) and site.raised(leeway.zones, result.raise).is_balanced(settings, reach)
    }
  }

  claim if succeeds {
    lists_zones(result.tallies.map(tally => tally.zone), design_triangles)
  }

  claim if succeeds {
    every tally in result.tallies {
      every column: Column {
        tally.amount(column) == site.raised(leeway.zones, result.raise).amount(tally.zone, column)
      }
    }
  }

  claim if succeeds { result.existing_only_area == site.existing_only_area() }
  claim if succeeds {
    result.fill_factor.trillionths == in_trillionths(settings.fill_factor)
  }

  (seam_width, grade_tolerance, fill_factor) = settings.read()
  reach = leeway.read(design_triangles)
  existing = Mesh.read(:existing, existing_vertices, existing_triangles, seam_width)
  design = Mesh.read(:design, design_vertices, design_triangles.map(t => t.corners()), seam_width)
  layers = read_layers(design_triangles)
  prove existing.facets == site.existing() and design.facets == site.design()
  if design.double_area() > max_design_area * area_unit { fail :design_too_large }

  moving = Set.of(leeway.zones)
  moves = design_triangles.map(triangle => moving.has(triangle.zone))
  balancer = Balancer { existing, design, layers, moves, fill_factor }
  raise = balancer.best_raise(reach)
  spec raised = site.raised(leeway.zones, raise)
  prove existing.facets == raised.existing() and design.facets == raised.design()
  proof best_is_balanced(balancer, raised, settings, reach)
  proof shorter_is_within(raise.abs(), reach)

  var zones = empty_tallies(design_triangles)
  (ground, proposed) = (Stacking.by_size(existing), Stacking.by_size(design))
  var coverage = Coverage(ground, proposed)
  var tracer = Tracer(ground.by_patch(), proposed.by_patch(), seam_width, grade_tolerance)
  spec order = design.tree.order
  spec facets = order.map(at => design.facets[at])
  for done, at in design.tree.order {
    invariant has_zones(zones, design_triangles)
    invariant every zone, tally in zones {
      every column: Column {
        tally.amount(column) == facets[..done].sum(facet => raised.in_zone(facet, zone, column))
      }
    }

    invariant coverage.existing.facets == existing.facets
      and coverage.design.facets == design.facets
    invariant every below, other in existing.facets {
      coverage.existing_covered[below]
        == facets[..done].sum(facet => new_area(facet, other, covers_of(facet, design.facets)))
    }

    facet = design.facets[at]
    own_layers = layers[facet.index].raised(if moves[facet.index] { raise } else { 0 })

    // The facet counts in its own zone, with its own layers, and in no other.
    prove facets[done] == facet
    prove own_layers == raised.layers(design_triangles[facet.index])
    prove every zone: Int {
      every column: Column {
        raised.in_zone(facet, zone, column)
          == if zone == design_triangles[facet.index].zone {
            facet_amount(facet, own_layers, existing.facets, column)
          } else {
            0
          }
      }
    }

    prove every zone: Int {
      every column: Column {
        facets[..done + 1].sum(other => raised.in_zone(other, zone, column))
          == facets[..done].sum(other => raised.in_zone(other, zone, column))
            + raised.in_zone(facet, zone, column)
      }
    }

    edit tally = zones.get(design_triangles[facet.index].zone) else panic("every zone has a tally")
    lay_over(facet, at, own_layers, existing, edit tally, edit coverage, edit tracer)
  }

  proof is_every_facet(design)
  prove every zone, tally in zones {
    every column: Column { tally.amount(column) == raised.amount(zone, column) }
  }

  prove every below, other in existing.facets {
    coverage.existing_covered[below]
      == design.facets.sum(facet => new_area(facet, other, covers_of(facet, design.facets)))
  }

  Takeoff {
    tallies: in_order(zones, design_triangles),
    existing_only_area: coverage.existing_only_area(),
    boundaries: tracer.finish(),
    fill_factor,
    raise,
  }
}

fn empty_tallies(triangles: [DesignTriangle]) -> Map<Int, Tally> {
  claim has_zones(result, triangles)
  claim every _, tally in result {
    every column: Column { tally.amount(column) == 0 }
  }

  var zones = Map<Int, Tally>()
  for triangle in triangles { _ = zones.get_or_insert(triangle.zone, Tally(triangle.zone)) }
  zones
}

fn in_order(zones: Map<Int, Tally>, triangles: [DesignTriangle]) -> List<Tally> {
  proved require has_zones(zones, triangles)
  claim lists_zones(result.map(tally => tally.zone), triangles)
  claim every tally in result { zones.get(tally.zone) == tally }

  zones.values().sorted_by(tally => tally.zone)
}

// Lays one design facet over the existing ground, and adds what it finds to its zone's tally.
// `above` is its position in the design.
fn lay_over(
  facet: Facet,
  above: Int,
  layers: Layers,
  existing: Mesh,
  edit tally: Tally,
  edit coverage: Coverage,
  edit tracer: Tracer,
) {
  proved require coverage.existing.facets == existing.facets
    and coverage.design.facets.get(above) == facet
  spec covers = covers_of(facet, old coverage.design.facets)
  claim tally.zone == old tally.zone
  claim every column: Column {
    tally.amount(column)
      == (old tally).amount(column) + facet_amount(facet, layers, existing.facets, column)
  }

  claim every below, other in existing.facets {
    coverage.existing_covered[below]
      == (old coverage.existing_covered)[below] + new_area(facet, other, covers)
  }

  var covered: i128 = 0
  near = existing.near(facet)
  spec others = near.map(below => existing.facets[below])
  for done, below in near {
    invariant tally.zone == old tally.zone
    invariant covered
      == others[..done].sum(other => new_area(facet, other, covers_of(other, existing.facets)))
    invariant every column: Column {
      tally.amount(column)
        == (old tally).amount(column)
          + others[..done].sum(other => shared_amount(facet, layers, other, column))
    }

    invariant every at, other in existing.facets {
      coverage.existing_covered[at]
        == (old coverage.existing_covered)[at]
          + if near[..done].has(at) { new_area(facet, other, covers) } else { 0 }
    }

    piece = shared_piece(facet, existing.facets[below]) else continue
    covered += coverage.add(piece, above, below)
    parts = split(piece, layers.offset())
    tally.add_part(parts.0, layers)
    if parts.1 is some(part) { tally.add_part(part, layers) }
    tracer.add(piece, parts, layers.offset(), above, below)
  }

  proof only_near_count(
    near,
    existing.facets,
    other => new_area(facet, other, covers_of(other, existing.facets)),
  )
  prove every column: Column {
    others.sum(other => shared_amount(facet, layers, other, column))
      == existing.facets.sum(other => shared_amount(facet, layers, other, column))
  } by {
    only_near_count(near, existing.facets, other => shared_amount(facet, layers, other, column))
  }

  tally.add_area(facet.double_area(), uncovered(facet, covered))
}
