// The same floor, with nothing to bump into.
pub fn cleared(floor: Floor) -> Floor { Floor { ..floor, obstacles: [] } }
