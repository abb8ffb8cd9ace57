// The lengths that an engine is made to, in micrometers.

// The laps are how far a centered valve reaches past each port, on the outside and on the inside.
pub data Dimensions {
  crank_throw: Int,
  connecting_rod: Int,
  eccentric_throw: Int,
  steam_lap: Int,
  exhaust_lap: Int,
  port_width: Int,
}
  where 5_000 <= crank_throw <= 50_000
    and 3 * crank_throw <= connecting_rod <= 10 * crank_throw
    and 2_000 <= eccentric_throw <= 8_000
    and 0 <= exhaust_lap <= steam_lap < eccentric_throw
    and 500 <= port_width <= 8_000

// The five engines that come with the page are all made to these.
pub const standard = Dimensions {
  crank_throw: 20_000,
  connecting_rod: 80_000,
  eccentric_throw: 5_000,
  steam_lap: 2_500,
  exhaust_lap: 300,
  port_width: 3_000,
}

claim standard.travel() == 10_000

pub fn Dimensions.stroke(self) -> Int { 2 * @crank_throw }

pub fn Dimensions.travel(self) -> Int { 2 * @eccentric_throw }

// How far a port opens to the air when the rod is right.
pub fn Dimensions.widest_opening(self) -> Int { min(@eccentric_throw - @steam_lap, @port_width) }
