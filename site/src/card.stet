// What the card says about the gap that's followed.
import ./marks { is_open }
import ./resonance { Gap }
import ./study { Study, Tally }
import ./world { World }
import ./moons

// Another gap is a neighbor if it's within this many lanes.
const neighborhood = 12

pub data Card { gap: Gap, laps: Tally, is_open: Bool, neighbors: List<Gap> }

// The gap is found afresh, so a card can't outlast it.
pub fn Card.of(study: Study, world: World) -> Card? {
  claim (result is none) == (study.id().find(world.moons) is none)

  // It names a moon that's in the sky, and a Gap's own claim vouches for the lane and the ratio.
  claim if result is some(card) {
    card.gap.id() == study.id() and (any moon in world.moons.all { identical(card.gap.moon, moon) })
  }

  claim if result is some(card) { card.laps.keeps(card.gap.ratio) }

  gap = try study.id().find(world.moons)
  neighbors = resonance.gaps(world.moons)
    .filter(other => other.id() != gap.id() and (other.lane - gap.lane).abs() <= neighborhood)

  Card {
    gap,
    laps: study.laps(world.time),
    is_open: is_open(gap, world.ring, world.ring.ledger().in_ring),
    neighbors: neighbors.sorted_by(other => other.lane),
  }
}

test "a card names the other gaps within 12 lanes, of any moon, from the inside out" {
  // Pan 5:3, 3:2 and 4:3 are at 165, 177 and 191, and Janus 1:1 is at Janus's own orbit.
  (orbit, expected) = each(
    (164, "Pan 5:3"),
    (165, "Pan 5:3, Janus 1:1"),
    (177, "Pan 5:3, Janus 1:1"),
    (189, "Pan 5:3, Janus 1:1"),
    (190, "Pan 5:3"),
  )
  var world = World()
  world.moons.put(moons.Moon { name: :janus, orbit, mass: 1 })
  id = resonance.GapId { moon: :pan, ratio: :three_to_two }
  card = Card.of(Study.begin(id, world.moons, world.time) else never, world) else never
  expect card.neighbors.map(gap => gap.id().label()).join(", ") == expected
}
