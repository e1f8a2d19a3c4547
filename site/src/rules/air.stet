// How cold the air is, and what that does to a droplet that strikes a stone.

// The air cools by one degree for every 150 meters of height.
const meters_per_degree = 150
pub const freezing_height = 3000
pub const white_ice_height = 6000
pub const white_ice_celsius = -20

pub type Meters = Int where -100_000 <= it <= 100_000

// A place is measured from the ground under the middle of the storm.
pub data Place { east: Meters, height: Meters }

// A droplet that freezes at once traps air, and is white. One that has time to spread is clear.
pub type Ice = white | clear

pub fn Place.celsius(self) -> Int { (freezing_height - @height).ceil_div(meters_per_degree) }

// The ice that forms here, which is none if the air is too warm.
pub fn Place.ice(self) -> Ice? {
  claim (result == some(Ice.white)) == (@celsius() <= -20)
  claim (result == some(Ice.clear)) == (-20 < @celsius() <= 0)

  // The picture draws its two lines at these heights, so they must be where the ice changes.
  claim (result == some(Ice.white)) == (@height >= white_ice_height)
  claim (result is none) == (@height < freezing_height)

  if @celsius() > 0 { return none }
  if @celsius() <= white_ice_celsius { :white } else { :clear }
}
