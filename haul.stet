// What has to be trucked to or from the site.

// One material's haul, in whole units. At least one of the two is 0.
pub data Haul {
  // What the site needs beyond what it digs up.
  imported: Int,
  // What the site digs up beyond what it needs.
  exported: Int,
}

pub fn Haul.new(dug: Int, needed: Int) -> Haul {
  claim result.settles(dug, needed)

  Haul { imported: max(needed - dug, 0), exported: max(dug - needed, 0) }
}

// Says that nothing is lost or made up, and that nothing is hauled both ways.
pub spec fn Haul.settles(self, dug: Int, needed: Int) -> Bool {
  dug + @imported == needed + @exported and min(@imported, @exported) == 0
}
