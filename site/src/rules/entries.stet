// What's typed in the form for a drawing, and why it may be refused. Lengths are in hundredths of a
// millimeter.
import ./dimensions { Dimensions }
import ./drawing { Drawing, is_reachable, lead_at, leading_angles }

pub table Figure | title: Str {
  stroke         | "Stroke"
  connecting_rod | "Connecting rod"
  travel         | "Valve travel"
  steam_lap      | "Steam lap"
  exhaust_lap    | "Exhaust lap"
  port_width     | "Port width"
  least_lead     | "Least lead"
  most_lead      | "Most lead"
}

pub fn figure_of(drawing: Drawing, figure: Figure) -> Int {
  match figure {
    :stroke => drawing.dimensions.stroke() / 10
    :connecting_rod => drawing.dimensions.connecting_rod / 10
    :travel => drawing.dimensions.travel() / 10
    :steam_lap => drawing.dimensions.steam_lap / 10
    :exhaust_lap => drawing.dimensions.exhaust_lap / 10
    :port_width => drawing.dimensions.port_width / 10
    :least_lead => drawing.least
    :most_lead => drawing.most
  }
}

type Millimeters = Decimal(2)

// Some phones' keypads have a comma and no point.
pub fn read_figure(typed: Str) -> Int? {
  number = typed.trim().replace(",", ".")
  if number.lower_ascii().has('e') or (number.cut('.').1 else "").size > 2 { return none }
  (try Millimeters.read(number)).units
}

// An entry is none if what was typed isn't a figure.
pub data Entries {
  stroke: Int?,
  connecting_rod: Int?,
  travel: Int?,
  steam_lap: Int?,
  exhaust_lap: Int?,
  port_width: Int?,
  least_lead: Int?,
  most_lead: Int?,
}

pub fn Entries.new(entry: fn(Figure) -> Int?) -> Entries {
  Entries {
    stroke: entry(:stroke),
    connecting_rod: entry(:connecting_rod),
    travel: entry(:travel),
    steam_lap: entry(:steam_lap),
    exhaust_lap: entry(:exhaust_lap),
    port_width: entry(:port_width),
    least_lead: entry(:least_lead),
    most_lead: entry(:most_lead),
  }
}

fn Entries.at(self, figure: Figure) -> Int? {
  match figure {
    :stroke => @stroke
    :connecting_rod => @connecting_rod
    :travel => @travel
    :steam_lap => @steam_lap
    :exhaust_lap => @exhaust_lap
    :port_width => @port_width
    :least_lead => @least_lead
    :most_lead => @most_lead
  }
}

pub data Bounds { least: Int, most: Int }

const strokes = Bounds { least: 1_000, most: 10_000 }
const travels = Bounds { least: 400, most: 1_600 }
const port_widths = Bounds { least: 50, most: 800 }

fn within(entry: Int?, bounds: Bounds) -> Int? {
  if entry is some(length) and bounds.least <= length <= bounds.most { length } else { none }
}

// A lap of half the travel would leave no opening for a lead to be less than.
fn Entries.steam_laps(self) -> Bounds? {
  Bounds { least: 0, most: ((try within(@travel, travels)) - 1) / 2 }
}

fn Entries.good_steam_lap(self) -> Int? { within(@steam_lap, try @steam_laps()) }

// The leads that are less than the widest opening.
fn Entries.leads(self) -> Bounds? {
  open = (try @steam_laps()).most - (try @good_steam_lap())
  Bounds { least: 0, most: min(open, (try within(@port_width, port_widths)) - 1) }
}

// What a figure may be. That's none if it hangs on another that's refused.
fn Entries.bounds(self, figure: Figure) -> Bounds? {
  match figure {
    :stroke => strokes
    :connecting_rod => {
      stroke = try within(@stroke, strokes)
      Bounds { least: (3 * stroke + 1) / 2, most: 5 * stroke }
    }
    :travel => travels
    :steam_lap => @steam_laps()
    :exhaust_lap => Bounds { least: 0, most: try @good_steam_lap() }
    :port_width => port_widths
    :least_lead => @leads()
    :most_lead => {
      leads = try @leads()
      Bounds { ..leads, least: within(@least_lead, leads) else 0 }
    }
  }
}

fn Entries.good(self, figure: Figure) -> Int? { within(@at(figure), try @bounds(figure)) }

// The dimensions, if all six of their figures are in bounds.
fn Entries.dimensions(self) -> Dimensions? {
  Dimensions {
    crank_throw: 5 * (try @good(:stroke)),
    connecting_rod: 10 * (try @good(:connecting_rod)),
    eccentric_throw: 5 * (try @good(:travel)),
    steam_lap: 10 * (try @good(:steam_lap)),
    exhaust_lap: 10 * (try @good(:exhaust_lap)),
    port_width: 10 * (try @good(:port_width)),
  }
}

// The bounds, just as README.md gives them under "My engine".
spec fn are_in_bounds(entries: Entries) -> Bool {
  Entries {
    stroke: some(stroke),
    connecting_rod: some(rod),
    travel: some(travel),
    steam_lap: some(lap),
    exhaust_lap: some(exhaust_lap),
    port_width: some(port),
    least_lead: some(least),
    most_lead: some(most),
  } = entries else return false

  1_000 <= stroke <= 10_000
    and 3 * stroke <= 2 * rod <= 10 * stroke
    and 400 <= travel <= 1_600
    and 0 <= exhaust_lap <= lap
    and 50 <= port <= 800
    and 0 <= least <= most
    and 2 * most < min(travel - 2 * lap, 2 * port)
}

pub fn Entries.drawing(self) -> Drawing? {
  // A drawing has just the figures that were typed, and they're in bounds.
  claim if result is some(drawing) {
    are_in_bounds(self) and every figure: Figure { @at(figure) == figure_of(drawing, figure) }
  }

  // Figures that are in bounds are refused only if no whole degree can pass.
  claim if are_in_bounds(self) and result is none {
    @dimensions() is some(dimensions)
      and @least_lead is some(least)
      and @most_lead is some(most)
      and not is_reachable(dimensions, least, most)
  }

  (dimensions, least, most) = (try @dimensions(), try @good(:least_lead), try @good(:most_lead))
  if is_reachable(dimensions, least, most) { Drawing(dimensions, least, most) } else { none }
}

// `between` has the nearest leads that whole degrees give, either side of the range.
pub type Objection = outside(Bounds?) | between(below: Int, above: Int)

pub fn Entries.objection(self, figure: Figure) -> Objection? {
  length = @at(figure) else return :outside(@bounds(figure))
  bounds = @bounds(figure) else return if length < 0 { :outside(none) } else { none }
  if within(length, bounds) is none { return :outside(bounds) }
  if figure != :most_lead { return none }

  (dimensions, least) = (try @dimensions(), try @good(:least_lead))
  if is_reachable(dimensions, least, length) { return none }
  (below, above) = nearest_leads(dimensions, least, length)
  :between(below, above)
}

fn nearest_leads(dimensions: Dimensions, least: Int, most: Int) -> (Int, Int) {
  require 0 <= least <= most <= 800 and 10 * most < dimensions.widest_opening()
  require not is_reachable(dimensions, least, most)
  claim result.0 < least and most < result.1
  claim any eccentric in 0..180 { lead_at(dimensions, eccentric) == result.0 }
  claim any eccentric in 0..180 { lead_at(dimensions, eccentric) == result.1 }
  claim every eccentric in 0..180 { not (result.0 < lead_at(dimensions, eccentric) < result.1) }

  // At 0° the port is covered, and at 179° it's as wide as it opens.
  var below = 0, above = 179
  for eccentric in 0..180 {
    invariant 0 <= below < 180 and lead_at(dimensions, below) < least
    invariant 0 <= above < 180 and most < lead_at(dimensions, above)
    invariant every seen in 0..eccentric {
      not (lead_at(dimensions, below) < lead_at(dimensions, seen) < lead_at(dimensions, above))
    }

    lead = lead_at(dimensions, eccentric)
    prove leading_angles[eccentric] == eccentric
    if lead_at(dimensions, below) < lead < least { below = eccentric }
    if most < lead < lead_at(dimensions, above) { above = eccentric }
  }

  (lead_at(dimensions, below), lead_at(dimensions, above))
}

// Figures are never refused without a word beside one of them, or accepted with one.
pub proof fn a_refusal_is_explained(entries: Entries) {
  claim if entries.drawing() is none {
    any figure: Figure { entries.objection(figure) is not none }
  } else {
    every figure: Figure { entries.objection(figure) is none }
  }
}
