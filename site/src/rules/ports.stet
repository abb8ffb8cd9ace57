// What the valve does to the two ports. Its outer edges admit air from the chest, and the hollow
// underneath it lets air out to the exhaust. Lengths are in micrometers.
import ./angle { Angle, every_angle, turned }
import ./linkage { End, Setting, valve }

pub const port_width = 3_000

// How far a centered valve reaches past each port, on the outside and on the inside.
pub const steam_lap = 2_500
pub const exhaust_lap = 300

// How far the valve has moved from the middle, in the direction that admits air to this end.
fn swing(setting: Setting, crank: Angle, end: End) -> Int {
  if end == :head { valve(setting, crank) } else { -valve(setting, crank) }
}

// The gap between the port's outer edge and the valve. It's negative while the valve overlaps it.
pub fn steam_gap(setting: Setting, crank: Angle, end: End) -> Int {
  // The valve uncovers a port by moving away from that port's end.
  claim if end == :head { result == valve(setting, crank) - steam_lap }
  claim if end == :crank { result == -valve(setting, crank) - steam_lap }

  swing(setting, crank, end) - steam_lap
}

// How much of a port's width is open to the chest, and how much to the exhaust.
pub data Openings { admission: Int, exhaust: Int }

pub fn openings(setting: Setting, crank: Angle, end: End) -> Openings {
  // Air never blows straight through a port to the exhaust.
  claim result.admission == 0 or result.exhaust == 0
  claim (result.admission > 0) == (steam_gap(setting, crank, end) > 0)

  Openings {
    admission: steam_gap(setting, crank, end).clamp(0, port_width),
    exhaust: (-swing(setting, crank, end) - exhaust_lap).clamp(0, port_width),
  }
}

pub proof fn one_end_at_a_time(setting: Setting, crank: Angle) {
  claim openings(setting, crank, :head).admission == 0
    or openings(setting, crank, :crank).admission == 0
}

pub type Flow = admission | shut | exhaust

pub fn flow(setting: Setting, crank: Angle, end: End) -> Flow {
  Openings { admission, exhaust } = openings(setting, crank, end)
  if admission > 0 { :admission } else if exhaust > 0 { :exhaust } else { :shut }
}

// Part of a turn, from its first degree up to the first that's past it.
pub data Span { from: Angle, to: Angle }

pub fn Span.degrees(self) -> Angle { turned(@to, -@from) }

// The four events of one end's cycle are where these two spans begin and end.
pub data Cycle { admission: Span, exhaust: Span }

pub fn cycle(setting: Setting, end: End) -> Cycle {
  Cycle { admission: span(setting, end, :admission), exhaust: span(setting, end, :exhaust) }
}

fn span(setting: Setting, end: End, wanted: Flow) -> Span {
  inside = every_angle.map(crank => flow(setting, crank, end) == wanted)
  from = every_angle.first_where(crank => inside[crank] and not inside[turned(crank, -1)])
  to = every_angle.first_where(crank => not inside[crank] and inside[turned(crank, -1)])
  Span {
    from: from else panic("the rod has too little thread to keep a port from opening"),
    to: to else panic("a port that opens also shuts"),
  }
}
