// A design triangle's depths of topsoil, paving and respread, and how far it has been raised.

import ./grid { in_steps, steps_per_hundredth, to_steps }
import ./mesh { DesignTriangle, max_elevation }
import ./problem { Place, Problem }

// The depths are in grid steps, and the raise is in hundredths.
pub data Layers { topsoil: Int = 0, paving: Int = 0, respread: Int = 0, raise: Int = 0 }

pub fn Layers.raised(self, raise: Int) -> Layers { Layers { ..self, raise } }

// Returns how far the existing ground is above the design as it was given, where the stripped
// ground meets the subgrade.
pub fn Layers.offset(self) -> Int {
  @topsoil - @paving - @respread + @raise * steps_per_hundredth
}

spec fn is_fair_depth(depth: F64) -> Bool { 0.0 <= depth <= 1e5 }

pub spec fn has_fair_depths(triangle: DesignTriangle) -> Bool {
  is_fair_depth(triangle.topsoil_depth)
    and is_fair_depth(triangle.paving_depth)
    and is_fair_depth(triangle.respread_depth)
}

pub spec fn layers_of(triangle: DesignTriangle) -> Layers {
  Layers {
    topsoil: in_steps(triangle.topsoil_depth),
    paving: in_steps(triangle.paving_depth),
    respread: in_steps(triangle.respread_depth),
  }
}

// Says that a problem names a design triangle, and a depth of its that's out of range.
pub spec fn is_depth_fault(problem: Problem, triangles: [DesignTriangle]) -> Bool {
  match problem {
    :bad_topsoil_depth(place) =>
      triangle_at(place, triangles) is some(t) and not is_fair_depth(t.topsoil_depth)
    :bad_paving_depth(place) =>
      triangle_at(place, triangles) is some(t) and not is_fair_depth(t.paving_depth)
    :bad_respread_depth(place) =>
      triangle_at(place, triangles) is some(t) and not is_fair_depth(t.respread_depth)
    else => false
  }
}

spec fn triangle_at(place: Place, triangles: [DesignTriangle]) -> DesignTriangle? {
  if place.surface is :design { triangles.get(place.index) } else { none }
}

pub fn read_layers(triangles: [DesignTriangle]) -> List<Layers> fails Problem {
  claim succeeds == every triangle in triangles { has_fair_depths(triangle) }
  claim if succeeds { result == triangles.map(triangle => layers_of(triangle)) }
  claim if fails problem { is_depth_fault(problem, triangles) }

  var layers = List<Layers>()
  for index, triangle in triangles {
    place = Place { surface: :design, index }
    topsoil = read_depth(triangle.topsoil_depth) else fail :bad_topsoil_depth(place)
    paving = read_depth(triangle.paving_depth) else fail :bad_paving_depth(place)
    respread = read_depth(triangle.respread_depth) else fail :bad_respread_depth(place)
    layers.push(Layers { topsoil, paving, respread })
  }

  layers
}

fn read_depth(depth: F64) -> Int? {
  if 0.0 <= depth <= max_elevation { to_steps(depth) } else { none }
}
