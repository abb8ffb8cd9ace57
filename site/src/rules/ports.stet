// What the valve does to the two ports. Its outer edges admit air from the chest, and the hollow
// underneath it lets air out to the exhaust. Lengths are in micrometers.
import ./angle { Angle, every_angle, turned }
import ./dimensions { Dimensions }
import ./linkage { End, Setting, valve }

// How far the valve has moved from the middle, in the direction that admits air to this end.
fn swing(dimensions: Dimensions, setting: Setting, crank: Angle, end: End) -> Int {
  if end == :head { valve(dimensions, setting, crank) } else { -valve(dimensions, setting, crank) }
}

// The gap between the port's outer edge and the valve. It's negative while the valve overlaps it.
pub fn steam_gap(dimensions: Dimensions, setting: Setting, crank: Angle, end: End) -> Int {
  // The valve uncovers a port by moving away from that port's end.
  claim if end == :head {
    result == valve(dimensions, setting, crank) - dimensions.steam_lap
  }

  claim if end == :crank {
    result == -valve(dimensions, setting, crank) - dimensions.steam_lap
  }

  swing(dimensions, setting, crank, end) - dimensions.steam_lap
}

// How much of a port's width is open to the chest, and how much to the exhaust.
pub data Openings { admission: Int, exhaust: Int }

pub fn openings(dimensions: Dimensions, setting: Setting, crank: Angle, end: End) -> Openings {
  // Air never blows straight through a port to the exhaust.
  claim result.admission == 0 or result.exhaust == 0
  claim (result.admission > 0) == (steam_gap(dimensions, setting, crank, end) > 0)

  Openings {
    admission: steam_gap(dimensions, setting, crank, end).clamp(0, dimensions.port_width),
    exhaust: (-swing(dimensions, setting, crank, end) - dimensions.exhaust_lap).clamp(
      0,
      dimensions.port_width,
    ),
  }
}

pub proof fn one_end_at_a_time(dimensions: Dimensions, setting: Setting, crank: Angle) {
  claim openings(dimensions, setting, crank, :head).admission == 0
    or openings(dimensions, setting, crank, :crank).admission == 0
}

pub type Flow = admission | shut | exhaust

pub fn flow(dimensions: Dimensions, setting: Setting, crank: Angle, end: End) -> Flow {
  Openings { admission, exhaust } = openings(dimensions, setting, crank, end)
  if admission > 0 { :admission } else if exhaust > 0 { :exhaust } else { :shut }
}

// Part of a turn, from its first degree up to the first that's past it.
pub data Span { from: Angle, to: Angle }

pub fn Span.degrees(self) -> Angle { turned(@to, -@from) }

// The four events of one end's cycle are where these two spans begin and end. A span is none if the
// port never opens that way, which a rod that's far out can do to a valve with a short travel.
pub data Cycle { admission: Span?, exhaust: Span? }

pub fn cycle(dimensions: Dimensions, setting: Setting, end: End) -> Cycle {
  Cycle {
    admission: span(dimensions, setting, end, :admission),
    exhaust: span(dimensions, setting, end, :exhaust),
  }
}

fn span(dimensions: Dimensions, setting: Setting, end: End, wanted: Flow) -> Span? {
  inside = every_angle.map(crank => flow(dimensions, setting, crank, end) == wanted)
  from = every_angle.first_where(crank => inside[crank] and not inside[turned(crank, -1)])
  to = every_angle.first_where(crank => not inside[crank] and inside[turned(crank, -1)])
  Span { from: try from, to: to else panic("a port that opens also shuts") }
}
