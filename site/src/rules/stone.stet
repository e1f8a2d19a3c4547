// A hailstone: the path that it has taken, and the layers of ice that it gathered on the way.
import json { Json }
import ./air { Ice, Place }

pub type Milligrams = Size

// One moment of a stone's journey, with the water that froze onto it there.
pub data Waypoint { place: Place, frozen: Milligrams }

// The layer formed along the waypoints `from..to` of its stone's path.
pub data Layer { ice: Ice, mass: Milligrams, from: Size, to: Size }

// The layers run from the center outward. Other modules can't write these fields, so the claims
// hold of every stone at every moment.
pub type Stone {
  pub readonly mass: Milligrams,
  pub readonly layers: List<Layer>,
  pub readonly path: List<Waypoint>,
}
  claim @mass == @layers.sum(layer => layer.mass)

  // The layers' stretches follow one another along the path, and cover all of it.
  claim @layers.size > 0 and @layers[0].from == 0 and @layers[@layers.size - 1].to == @path.size
  claim every layer in @layers { layer.from < layer.to <= @path.size }
  claim every k in 1..@layers.size { @layers[k].from == @layers[k - 1].to }

  // A layer is exactly the water that froze along its stretch, and is the kind that formed there.
  // allow(slow-guard): the stretches don't overlap, so this visits each waypoint once.
  claim every layer in @layers {
    0 < layer.mass == @path[layer.from..layer.to].sum(point => point.frozen)
  }
  claim every layer in @layers {
    every k in layer.from..layer.to { @path[k].frozen == 0 or @path[k].place.ice() == layer.ice }
  }

  // Neighbors differ, so each layer is a ring of its own.
  claim every k in 1..@layers.size { @layers[k].ice != @layers[k - 1].ice }

  claim every method { has_grown_from(self, old self) }

// A stone that's read from text is refused unless it keeps those claims.
pub Stone is Json

// The pellet that a stone starts as, unless the air is too warm or there's nothing to freeze.
pub fn Stone.pellet(place: Place, mass: Milligrams) -> Stone? {
  claim (result is none) == (mass == 0 or place.celsius() > 0)
  claim if result is some(stone) {
    stone.mass == mass and stone.path == [Waypoint { place, frozen: mass }]
  }

  if mass == 0 { return none }
  Stone {
    mass,
    layers: [Layer { ice: try place.ice(), mass, from: 0, to: 1 }],
    path: [Waypoint { place, frozen: mass }],
  }
}

// Moves the stone on to a place where it strikes some droplets, and returns how much of them froze.
pub fn Stone.pass_through(edit self, place: Place, droplets: Milligrams) -> Milligrams {
  claim result == (if place.celsius() <= 0 { droplets } else { 0 })
  claim @mass == old @mass + result
  claim @path == old @path + [Waypoint { place, frozen: result }]

  ice = if droplets > 0 { place.ice() } else { none }
  frozen = if ice is none { 0 } else { droplets }
  outer = @layers.size - 1
  @path.push(Waypoint { place, frozen })
  @mass += frozen
  if ice is some(kind) and kind != @layers[outer].ice {
    @layers.push(Layer { ice: kind, mass: frozen, from: @path.size - 1, to: @path.size })
  } else {
    @layers[outer].mass += frozen
    @layers[outer].to = @path.size
  }

  frozen
}

// The layer that was outermost at a moment of the path, counting from the center.
pub fn Stone.ring_at(self, moment: Int) -> Int {
  proved require 0 <= moment < @path.size
  claim 0 <= result < @layers.size and @layers[result].from <= moment < @layers[result].to

  var ring = 0
  while @layers[ring].to <= moment {
    // The stretches follow one another, so this one can't start after the moment.
    invariant 0 <= ring < @layers.size and @layers[ring].from <= moment

    ring += 1
  }

  ring
}

// The middle one of the moments at which a layer grew. Its stretch may also cross air that's dry or
// warm, as the outermost one's does on the way to the ground.
pub fn Stone.midst_of(self, ring: Int) -> Int {
  proved require 0 <= ring < @layers.size
  claim @layers[ring].from <= result < @layers[ring].to and @path[result].frozen > 0

  var growing = List<Int>()
  for moment in @layers[ring].from..@layers[ring].to {
    if @path[moment].frozen > 0 { growing.push(moment) }
  }

  growing[growing.size / 2]
}

// Where a stone has been never changes, and nor does ice that has been buried. The layer that was
// outermost can only get thicker.
pub spec fn has_grown_from(now: Stone, before: Stone) -> Bool {
  outer = before.layers.size - 1
  now.path.size >= before.path.size
    and (every k in 0..before.path.size { now.path[k] == before.path[k] })
    and now.layers.size > outer
    and (every k in 0..outer { now.layers[k] == before.layers[k] })
    and now.layers[outer].ice == before.layers[outer].ice
    and now.layers[outer].from == before.layers[outer].from
    and now.layers[outer].mass >= before.layers[outer].mass
}
