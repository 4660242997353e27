// What's proved of the broom.
part of broom

pub spec fn Patch.is_bare(self, ring: Ring) -> Bool {
  every offset in -widest..=widest {
    spoke = @spoke(offset)
    every lane: Lane {
      if spoke.is_in_patch(lane) { ring.depth(spoke.cell(lane)) == 0 }
    }
  }
}

// All of the patch's cells on this spoke are bare track.
spec fn Track.has_bared(self, ring: Ring, spoke: Spoke) -> Bool {
  every lane: Lane {
    if spoke.is_in_patch(lane) { @is_bare(ring, spoke.cell(lane)) }
  }
}

// Ice has only been moved, and no cell has been filled beyond the depth at which pouring stops.
pub spec fn is_only_heaped(ring: Ring, earlier: Ring) -> Bool {
  ring.only_moved(earlier) and every at: Cell { ring.depth(at) <= max(earlier.depth(at), brim) }
}

// Bare track stays bare.
spec fn Track.stays_bare(self, ring: Ring, track: Track, earlier: Ring) -> Bool {
  every at: Cell {
    if track.is_bare(earlier, at) { @is_bare(ring, at) }
  }
}

// ## Clearing one cell

// The cell that's in `lane` on this spoke is being cleared, and the ring was `earlier` before that.
spec data Clearing { track: Track, spoke: Spoke, lane: Lane, earlier: Ring }

// Its ice is lost only if no lane on the way to that edge has room for it.
spec fn Clearing.loses_only_if_full(self, ring: Ring) -> Bool {
  every edge in [-1, lane_count] {
    if @has_gone_to(edge, ring) { @is_full_between(@lane, edge, ring) }
  }
}

// None is thrown across the bare track, to a lane or over an edge, while there's room nearer.
spec fn Clearing.crosses_only_if_full(self, ring: Ring) -> Bool {
  every to in -1..=lane_count {
    if @has_gone_to(to, ring) and @is_across_track(to) { @is_full_within((to - @lane).abs(), ring) }
  }
}

// The two lanes just beyond the ring stand for its edges.
spec fn Clearing.has_gone_to(self, to: Int, ring: Ring) -> Bool {
  if to < 0 { return ring.lost(:inward) != @earlier.lost(:inward) }
  if to >= lane_count { return ring.lost(:outward) != @earlier.lost(:outward) }
  ring.depth(@spoke.cell(to)) > @earlier.depth(@spoke.cell(to))
}

// The patch that's being swept doesn't count as track.
spec fn Clearing.is_across_track(self, to: Int) -> Bool {
  any other: Lane {
    min(@lane, to) < other < max(@lane, to)
      and not @spoke.is_in_patch(other)
      and @track.is_bare(@earlier, @spoke.cell(other))
  }
}

spec fn Clearing.is_full_between(self, from: Int, to: Int, ring: Ring) -> Bool {
  every other: Lane {
    if min(from, to) < other < max(from, to) {
      @track.keeps_clear(ring, @spoke, other) or ring.depth(@spoke.cell(other)) >= brim
    }
  }
}

spec fn Clearing.is_full_within(self, distance: Int, ring: Ring) -> Bool {
  @is_full_between(@lane - distance, @lane + distance, ring)
}

// ## How far a clearing has come

spec fn Clearing.has_filled_one_side(self, way: Way, distance: Int, ring: Ring) -> Bool {
  to = @lane + way.step * distance
  @is_full_between(@lane, to, ring) and not @is_across_track(to)
}

spec fn Clearing.has_kept_short_of_track(self, ring: Ring) -> Bool {
  @has_lost_nothing(ring) and every to: Lane {
    if @has_gone_to(to, ring) { not @is_across_track(to) }
  }
}

spec fn Clearing.has_gone_nearest_first(self, ring: Ring) -> Bool {
  @has_lost_nothing(ring) and every to: Lane {
    if @has_gone_to(to, ring) { @is_full_within((to - @lane).abs(), ring) }
  }
}

spec fn Clearing.has_lost_nothing(self, ring: Ring) -> Bool {
  is_only_heaped(ring, @earlier)
    and @track.stays_bare(ring, @track, @earlier)
    and every way: Way { ring.lost(way) == @earlier.lost(way) }
}
