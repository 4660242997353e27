import ./camera { polar }
import ./grid { cell_count }
import ./ring { Ice, usual_depth }
import ./splash { Splash }

type Radius = Int where 152 <= it <= 360
type Degrees = Int where 0 <= it < 360

// Every cell has the usual depth, of which a quarter is amber and the rest is rose.
fn even_ring() -> Ring {
  var ring = Ring()
  for lane in 0..lane_count {
    for sector in 0..sector_count {
      ring.pour(:amber, lane, sector, 25_000)
      ring.pour(:rose, lane, sector, 75_000)
    }
  }

  ring
}

// One press of the broom, which doesn't move.
fn sweep(edit ring: Ring, patch: Patch) {
  var track = Track()
  track.sweep(edit ring, patch)
}

fn cell_at(radius: Int, angle: F64, time: F64) -> Cell {
  cell(radius - 160, orbit.sector_at(radius - 160, angle, time))
}

// The depths straight across the ring at the angle 0.3, in thousands of grains.
fn across(ring: Ring, from: Int, to: Int, time: F64 = 0.0) -> List<Int> {
  List.filled_by(to - from, k => ring.depth(cell_at(from + k, 0.3, time)) / 1000)
}

test "the ice heaps up to the brim on both sides, wherever the lanes have turned to" {
  time = each(0.0, 77.0)
  var ring = even_ring()
  sweep(edit ring, Patch { place: polar(294, 0.3), time })
  expect across(ring, 274, 281, time: time) == [100, 150, 350, 350, 350, 350, 350]
  expect across(ring, 281, 307, time: time).all(depth => depth == 0)
  expect across(ring, 307, 314, time: time) == [350, 350, 350, 350, 350, 150, 100]
  expect ring.ledger() == even_ring().ledger()

  // The colors aren't sorted on the way.
  for radius in [276, 280, 307, 311] {
    expect ring.layers[Int(Ice.amber)].cells[cell_at(radius, 0.3, time)] == 87_500
  }
}

test "each side gets the ice that's nearer to it" {
  var ring = Ring()
  ring.pour(:frost, 133, orbit.sector_at(133, 0.3, 0.0), 7)
  ring.pour(:aqua, 134, orbit.sector_at(134, 0.3, 0.0), 9)
  sweep(edit ring, Patch { place: polar(294, 0.3), time: 0.0 })
  expect ring.layers[Int(Ice.frost)].cells[cell_at(280, 0.3, 0.0)] == 7
  expect ring.layers[Int(Ice.aqua)].cells[cell_at(307, 0.3, 0.0)] == 9
}

test "a heap passes over a cell that's already deeper than the brim, and leaves it alone" {
  var ring = even_ring()
  ring.pour(:frost, 147, orbit.sector_at(147, 0.3, 0.0), 900_000)
  sweep(edit ring, Patch { place: polar(294, 0.3), time: 0.0 })
  expect across(ring, 307, 315) == [1000, 350, 350, 350, 350, 350, 150, 100]
}

test "ice is lost at an edge only if that's its nearer side, and there's no room before it" {
  // These are the thousands of grains that leave the patch's middle spoke.
  (radius, fallen, escaped) =
    each((152, 0, 0), (163, 300, 0), (175, 800, 0), (179, 0, 0), (349, 0, 300), (360, 0, 0))
  var ring = even_ring()
  sweep(edit ring, Patch { place: polar(F32(radius), 0.3), time: 0.0 })
  expect across(ring, 160, 352).sum() == 19_200 - fallen - escaped
  ledger = ring.ledger()
  expect (ledger.fallen > 0, ledger.escaped > 0) == (fallen > 0, escaped > 0)
  expect ledger.in_ring + ledger.fallen + ledger.escaped == ledger.poured == 4_915_200_000
}

test "the broom bares just the cells that pouring reaches" (
  radius: Radius,
  degrees: Degrees,
  seconds: u16,
) {
  set_time_limit(5m)
  (place, time) = (polar(F32(radius) + 0.25, F32(degrees) / 360), F64(seconds))
  var swept = even_ring(), poured = Ring()
  sweep(edit swept, Patch { place, time })
  (middle, angle) = (F64(place.length()), F64(angle_of(place)))
  Splash { ice: :aqua, radius: middle, angle, spread: 13.0, depth: 1e12 }.land(edit poured, time)
  for at in 0..cell_count {
    expect (swept.depth(at) == 0) == (poured.depth(at) > 0)
    expect swept.depth(at) == 0 or usual_depth <= swept.depth(at) <= 350_000
  }
}

// ## Strokes

fn stroke(edit ring: Ring, places: [Vec2]) {
  var track = Track(), last = Patch { place: places[0], time: 0.0 }
  for place in places {
    for patch in last.path_to(Patch { place, time: 0.0 }) { track.sweep(edit ring, patch) }
    last.place = place
  }
}

test "a stroke across the lanes pushes its ice ahead of it" {
  var ring = even_ring()
  stroke(edit ring, [polar(220, 0.3), polar(265, 0.3)])
  expect across(ring, 207, 278).all(depth => depth == 0)

  // Only the first patch's inner half is left behind.
  expect across(ring, 160, 207).sum() == 4_700 + 1_300
  expect across(ring, 278, 301).all(depth => depth == 350) and across(ring, 301, 303) == [150, 100]
}

test "a stroke that comes back beside its track heaps no ice there, but the next stroke may" {
  (there, back) = ([polar(250, 0.27), polar(250, 0.33)], [polar(270, 0.33), polar(270, 0.27)])
  var once = even_ring(), twice = even_ring()
  stroke(edit once, there[..] + back)
  expect across(once, 235, 278).all(depth => depth == 0) and across(once, 278, 279) == [350]
  stroke(edit twice, there)
  stroke(edit twice, back)
  expect across(twice, 251, 252) == [350]
}

test "once ice has come back to a track, the same stroke heaps more there" {
  var ring = even_ring(), track = Track()
  track.sweep(edit ring, Patch { place: polar(250, 0.3), time: 0.0 })
  ring.pour(:rose, 102, orbit.sector_at(102, 0.3, 0.0), 1)
  track.sweep(edit ring, Patch { place: polar(276, 0.3), time: 0.0 })
  expect across(ring, 261, 264) == [0, 350, 0]
}

// The middle of a cell, before the lanes have begun to turn.
fn middle_of(at: Cell) -> Vec2 {
  polar(F32(160 + at / 256) + 0.5, (F32(at % 256) + 0.5) / 256)
}

fn distance_to_line(place: Vec2, from: Vec2, to: Vec2) -> F32 {
  way = (to - from).normalize_or_zero()
  (place - from - way * (place - from).dot(way).clamp(0, (to - from).length())).length()
}

type Reach = Int where -500 <= it <= 500

test "any stroke leaves a bare track and no heap over the brim, and keeps each color's account" (
  corners: [(Reach, Reach); 4],
) {
  set_time_limit(10m)
  places = corners.map(((x, y)) => shading.vec2(F32(x), F32(y)))
  var ring = even_ring()
  stroke(edit ring, places)

  // A patch is centered on a cell, which may be over four lanes from the pointer.
  for at in 0..cell_count {
    away = [0, 1, 2].map(k => distance_to_line(middle_of(at), places[k], places[k + 1]))
    expect ring.depth(at) == 0 or away.all(lanes => lanes > 8)
    expect ring.depth(at) >= usual_depth or away.any(lanes => lanes < 18)
    expect ring.depth(at) <= 350_000
  }

  expect ring.layers.map(layer => layer.cells.sum(n => Int(n)) + layer.fallen + layer.escaped)
    == [0, 1_228_800_000, 3_686_400_000, 0]
}

test "a stroke from far beyond the window is as unbroken as any" {
  var ring = even_ring()
  stroke(edit ring, [polar(9000, 0.3), polar(9000, 0.8)])
  expect across(ring, 160, 352).all(depth => depth == 0)
}
