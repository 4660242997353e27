import ./camera { polar }
import ./grid { cell_count }
import ./ring { Ice, usual_depth }
import ./splash { Splash }

type Radius = Int where 152 <= it <= 360
type Degrees = Int where 0 <= it < 360

// Every cell has the usual depth, of which a quarter is amber and the rest is rose.
fn even_ring() -> Ring {
  var ring = Ring()
  for lane in 0..lane_count {
    for sector in 0..sector_count {
      ring.pour(:amber, lane, sector, 25_000)
      ring.pour(:rose, lane, sector, 75_000)
    }
  }

  ring
}

fn cell_at(radius: Int, angle: F64, time: F64) -> Cell {
  cell(radius - 160, orbit.sector_at(radius - 160, angle, time))
}

// The depths straight across the ring at the angle 0.3, in thousands of grains.
fn across(ring: Ring, from: Int, to: Int, time: F64 = 0.0) -> List<Int> {
  List.filled_by(to - from, k => ring.depth(cell_at(from + k, 0.3, time)) / 1000)
}

test "the ice heaps up to the brim on both sides, wherever the lanes have turned to" {
  time = each(0.0, 77.0)
  var ring = even_ring()
  sweep(edit ring, Patch { place: polar(294, 0.3), time })
  expect across(ring, 274, 281, time: time) == [100, 150, 350, 350, 350, 350, 350]
  expect across(ring, 281, 307, time: time).all(depth => depth == 0)
  expect across(ring, 307, 314, time: time) == [350, 350, 350, 350, 350, 150, 100]
  expect ring.ledger() == even_ring().ledger()

  // The colors aren't sorted on the way.
  for radius in [276, 280, 307, 311] {
    expect ring.layers[Int(Ice.amber)].cells[cell_at(radius, 0.3, time)] == 87_500
  }
}

test "each side gets the ice that's nearer to it" {
  var ring = Ring()
  ring.pour(:frost, 133, orbit.sector_at(133, 0.3, 0.0), 7)
  ring.pour(:aqua, 134, orbit.sector_at(134, 0.3, 0.0), 9)
  sweep(edit ring, Patch { place: polar(294, 0.3), time: 0.0 })
  expect ring.layers[Int(Ice.frost)].cells[cell_at(280, 0.3, 0.0)] == 7
  expect ring.layers[Int(Ice.aqua)].cells[cell_at(307, 0.3, 0.0)] == 9
}

test "a heap passes over a cell that's already deeper than the brim, and leaves it alone" {
  var ring = even_ring()
  ring.pour(:frost, 147, orbit.sector_at(147, 0.3, 0.0), 900_000)
  sweep(edit ring, Patch { place: polar(294, 0.3), time: 0.0 })
  expect across(ring, 307, 315) == [1000, 350, 350, 350, 350, 350, 150, 100]
}

test "ice is lost at an edge only if that's its nearer side, and there's no room before it" {
  // These are the thousands of grains that leave the patch's middle spoke.
  (radius, fallen, escaped) =
    each((152, 0, 0), (163, 300, 0), (175, 800, 0), (179, 0, 0), (349, 0, 300), (360, 0, 0))
  var ring = even_ring()
  sweep(edit ring, Patch { place: polar(F32(radius), 0.3), time: 0.0 })
  expect across(ring, 160, 352).sum() == 19_200 - fallen - escaped
  ledger = ring.ledger()
  expect (ledger.fallen > 0, ledger.escaped > 0) == (fallen > 0, escaped > 0)
  expect ledger.in_ring + ledger.fallen + ledger.escaped == ledger.poured == 4_915_200_000
}

test "the broom bares just the cells that pouring reaches" (
  radius: Radius,
  degrees: Degrees,
  seconds: u16,
) {
  set_time_limit(5m)
  (place, time) = (polar(F32(radius) + 0.25, F32(degrees) / 360), F64(seconds))
  var swept = even_ring(), poured = Ring()
  sweep(edit swept, Patch { place, time })
  (middle, angle) = (F64(place.length()), F64(angle_of(place)))
  Splash { ice: :aqua, radius: middle, angle, spread: 13.0, depth: 1e12 }.land(edit poured, time)
  for at in 0..cell_count {
    expect (swept.depth(at) == 0) == (poured.depth(at) > 0)
    expect swept.depth(at) == 0 or usual_depth <= swept.depth(at) <= 350_000
  }
}
