// The figures that someone has taken from their own drawing, and what its setting card says.
import json { Json }
import ./angle { Angle, every_angle }
import ./dimensions { Dimensions }
import ./linkage { End, Setting, piston }
import ./ports { cycle }
import ./verdict {
  Hundredths, Leads, Limits, judge, leads, reversed_means_trailing, the_rod_trades_lead,
}

// An engine's dimensions, and the least and the most lead that it should have.
pub type Drawing {
  pub readonly dimensions: Dimensions,
  pub readonly least: Hundredths,
  pub readonly most: Hundredths,
}
  claim 0 <= @least <= @most and 10 * @most < @dimensions.widest_opening()
  claim is_reachable(@dimensions, @least, @most)

// A saved drawing that breaks those claims can't be read.
pub Drawing is Json

// The angles at which the eccentric leads the crank.
pub const leading_angles: List<Angle> = List.filled_by(180, degrees => degrees)

// What the gauge reads at either dead center when the rod is right.
pub fn lead_at(dimensions: Dimensions, eccentric: Angle) -> Hundredths {
  leads(dimensions, Setting { rod: 0, eccentric }).head.gap
}

// Whether some whole degree of the eccentric gives a lead in this range.
pub fn is_reachable(dimensions: Dimensions, least: Int, most: Int) -> Bool {
  leading_angles.any(eccentric => least <= lead_at(dimensions, eccentric) <= most)
}

pub fn Drawing.new(dimensions: Dimensions, least: Hundredths, most: Hundredths) -> Drawing {
  require 0 <= least <= most and 10 * most < dimensions.widest_opening()
  require is_reachable(dimensions, least, most)
  claim result.dimensions == dimensions and result.least == least and result.most == most

  Drawing { dimensions, least, most }
}

// A change to any dimension makes another engine. The leads are only what's asked of it.
pub fn Drawing.is_same_engine(self, other: Drawing) -> Bool { @dimensions == other.dimensions }

// A range may be only one reading wide, which leaves no room for a margin.
pub fn Drawing.limits(self) -> Limits { Limits { least: @least, most: @most, apart: 5, margin: 0 } }

fn Drawing.passes_at(self, eccentric: Angle) -> Bool {
  judge(leads(@dimensions, Setting { rod: 0, eccentric }), @limits()).passes
}

// A drawing's verdict, in the words that the page gives it.
pub proof fn is_judged_by_its_own_range(drawing: Drawing, found: Leads) {
  spec (head, crank, verdict) = (found.head.gap, found.crank.gap, judge(found, drawing.limits()))
  spec are_opening = found.head.is_opening and found.crank.is_opening
  claim verdict.passes
    == (are_opening
      and drawing.least <= head <= drawing.most
      and drawing.least <= crank <= drawing.most
      and (head - crank).abs() <= 5)
  claim (verdict.timing == :late) == (are_opening and head + crank < 2 * drawing.least)
  claim (verdict.timing == :early) == (are_opening and head + crank > 2 * drawing.most)
}

proof fn passes_if_in_range(drawing: Drawing, eccentric: Angle) {
  spec lead = lead_at(drawing.dimensions, eccentric)
  claim drawing.passes_at(eccentric) == (eccentric < 180 and drawing.least <= lead <= drawing.most)

  reversed_means_trailing(drawing.dimensions, Setting { rod: 0, eccentric }, drawing.limits())
}

pub fn Drawing.passing_angles(self) -> List<Angle> {
  claim every eccentric: Angle { result.has(eccentric) == @passes_at(eccentric) }

  prove every eccentric: Angle { every_angle[eccentric] == eccentric }
  every_angle.filter(eccentric => @passes_at(eccentric))
}

// Twice the distance from an angle's lead to the middle of the range.
fn Drawing.off_middle(self, eccentric: Angle) -> Int {
  (2 * lead_at(@dimensions, eccentric) - @least - @most).abs()
}

pub fn Drawing.best(self) -> Angle {
  claim result < 180 and @passes_at(result)

  // No angle's lead is nearer the middle of the range, and none that's smaller is as near.
  claim every other in 0..180 { @off_middle(result) <= @off_middle(other) }
  claim every other in 0..result { @off_middle(result) < @off_middle(other) }

  var best: Angle = 0
  for eccentric in 1..180 {
    invariant every other in 0..eccentric { @off_middle(best) <= @off_middle(other) }

    if @off_middle(eccentric) < @off_middle(best) { best = eccentric }
  }

  proof passes_if_in_range(self, best)
  best
}

pub fn Drawing.well_set(self) -> Setting { Setting { rod: 0, eccentric: @best() } }

// How much of its stroke the piston has made when a well-set valve cuts off, in percent.
pub fn Drawing.cut_off(self, end: End) -> Int {
  admission = cycle(@dimensions, @well_set(), end).admission
    else panic("with a right rod, the travel is more than the laps")
  (stroke, from_head) = (@dimensions.stroke(), piston(@dimensions, admission.to))
  made = if end == :head { from_head } else { stroke - from_head }
  (100 * made + stroke / 2) / stroke
}
