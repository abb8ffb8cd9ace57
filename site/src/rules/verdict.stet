// Judges a valve by its lead, which is how far a port is open as the piston starts from that end.
//
// The rod moves lead from one end to the other, and the eccentric adds to both or takes from both.
// So the difference between the two leads is the rod's doing, and their sum is the eccentric's.
import ./angle { Angle, cosine_falls, turned }
import ./dimensions { Dimensions }
import ./linkage {
  End, Notches, Setting, eccentric_center, leading_moves_it_toward_the_crank_end, notch,
  swings_evenly, valve,
}
import ./ports { steam_gap }

// The gauge reads to a hundredth of a millimeter. An engine is judged on what a gauge would read,
// so a figure on the page never looks as if it's inside a limit that it failed.
pub type Hundredths = Int where -2_000 <= it <= 2_000

// A port's gap, and whether it grows as the wheel goes forward.
pub data Reading { gap: Hundredths, is_opening: Bool }

pub fn gauge(dimensions: Dimensions, setting: Setting, crank: Angle, end: End) -> Reading {
  claim -5 <= steam_gap(dimensions, setting, crank, end) - 10 * result.gap < 5
  claim result.is_opening
    == (steam_gap(dimensions, setting, turned(crank, 1), end)
      > steam_gap(dimensions, setting, crank, end))

  gap = steam_gap(dimensions, setting, crank, end)
  Reading {
    gap: (gap + 5).floor_div(10),
    is_opening: steam_gap(dimensions, setting, turned(crank, 1), end) > gap,
  }
}

pub data Leads { head: Reading, crank: Reading }

pub fn Leads.at(self, end: End) -> Reading {
  if end == :head { @head } else { @crank }
}

// Claims spell these three out for themselves, so that a slip here can't hide in them too.
pub fn Leads.sum(self) -> Int { @head.gap + @crank.gap }

pub fn Leads.average(self) -> Int { @sum() / 2 }

// How much more the head end has than the crank end.
pub fn Leads.difference(self) -> Int { @head.gap - @crank.gap }

// The true leads, taken at the true dead centers.
pub fn leads(dimensions: Dimensions, setting: Setting) -> Leads {
  Leads {
    head: gauge(dimensions, setting, 0, :head),
    crank: gauge(dimensions, setting, 180, :crank),
  }
}

// Each lead has to be from `least` to `most`, and the two no more than `apart` from each other.
// The timing is right if leads with that average could differ by `margin` and still be in range.
pub data Limits { least: Hundredths, most: Hundredths, apart: Hundredths, margin: Hundredths }

pub fn Limits.allow(self, lead: Reading) -> Bool { lead.is_opening and @least <= lead.gap <= @most }

// Whether the leads average too little to be on time, whichever way the ports are moving.
pub fn Leads.are_too_small(self, limits: Limits) -> Bool {
  @sum() < 2 * limits.least + limits.margin
}

pub type Balance = equal | wider_at(End)
pub type Timing = on_time | late | early | reversed

pub data Verdict { balance: Balance, timing: Timing, passes: Bool }

pub fn judge(found: Leads, limits: Limits) -> Verdict {
  claim result.passes
    == (found.head.is_opening
      and found.crank.is_opening
      and limits.least <= min(found.head.gap, found.crank.gap)
      and max(found.head.gap, found.crank.gap) <= limits.most
      and (found.head.gap - found.crank.gap).abs() <= limits.apart)

  claim (result.balance == :equal) == ((found.head.gap - found.crank.gap).abs() <= limits.apart)

  // Nobody is failed without being told of a fault. With a small margin that takes leads that are
  // just equal, as true ones are when the rod is right.
  claim if (found.head.gap - found.crank.gap).abs() <= limits.margin
      or limits.apart <= limits.margin {
    result.passes or result.balance != :equal or result.timing != :on_time
  }

  claim if result.balance is :wider_at(end) and limits.apart >= 0 {
    found.at(end).gap > found.at(end.other()).gap + limits.apart
  }

  // Timing is reversed if a port is closing. Otherwise it's late or early if the leads' average is
  // so low or so high that a difference of `margin` would put one of them out of range.
  spec are_opening = found.head.is_opening and found.crank.is_opening
  spec sum = found.head.gap + found.crank.gap
  spec is_too_little = sum - limits.margin < 2 * limits.least
  spec is_too_much = sum + limits.margin > 2 * limits.most
  claim (result.timing == :reversed) == not are_opening
  claim (result.timing == :late) == (are_opening and is_too_little)
  claim (result.timing == :early) == (are_opening and is_too_much and not is_too_little)

  balance = balance_of(found, limits)
  Verdict {
    balance,
    timing: timing_of(found, limits),
    passes: limits.allow(found.head) and limits.allow(found.crank) and balance == :equal,
  }
}

fn balance_of(found: Leads, limits: Limits) -> Balance {
  if found.difference().abs() <= limits.apart { return :equal }
  :wider_at(if found.difference() > 0 { :head } else { :crank })
}

fn timing_of(found: Leads, limits: Limits) -> Timing {
  if not (found.head.is_opening and found.crank.is_opening) { return :reversed }
  if found.are_too_small(limits) { return :late }
  if found.sum() > 2 * limits.most - limits.margin { return :early }
  :on_time
}

// Each notch takes 0.05 mm from the head end's lead, and gives it to the crank end's.
pub proof fn the_rod_trades_lead(dimensions: Dimensions, setting: Setting) {
  spec found = leads(dimensions, setting)
  spec even = leads(dimensions, Setting { ..setting, rod: 0 }).head.gap
  claim found.head.gap == even - 5 * setting.rod and found.crank.gap == even + 5 * setting.rod

  swings_evenly(dimensions, setting, 0)
  prove valve(dimensions, setting, 0)
    == valve(dimensions, Setting { ..setting, rod: 0 }, 0) - setting.rod * notch
}

// A wrong eccentric is never blamed on the rod.
pub proof fn balance_ignores_the_eccentric(
  dimensions: Dimensions,
  setting: Setting,
  eccentric: Angle,
  limits: Limits,
) {
  claim judge(leads(dimensions, Setting { ..setting, eccentric }), limits).balance
    == judge(leads(dimensions, setting), limits).balance

  // At both angles, the leads differ by just what the rod makes them.
  the_rod_trades_lead(dimensions, setting)
  the_rod_trades_lead(dimensions, Setting { ..setting, eccentric })
}

// A wrong rod is never blamed on the eccentric.
pub proof fn timing_ignores_the_rod(
  dimensions: Dimensions,
  setting: Setting,
  rod: Notches,
  limits: Limits,
) {
  claim judge(leads(dimensions, Setting { ..setting, rod }), limits).timing
    == judge(leads(dimensions, setting), limits).timing
}

// The verdict finds no fault in a rod of the right length, or an eccentric that gives the middle
// lead.
pub proof fn right_parts_are_found_right(dimensions: Dimensions, setting: Setting, limits: Limits) {
  require 0 <= limits.apart and limits.margin <= limits.most - limits.least

  spec found = leads(dimensions, setting)
  spec is_central = found.head.gap + found.crank.gap == limits.least + limits.most
  claim if setting.rod == 0 { judge(found, limits).balance == :equal }
  claim if is_central and found.head.is_opening and found.crank.is_opening {
    judge(found, limits).timing == :on_time
  }
}

// "Reversed" means that the eccentric doesn't lead the crank.
pub proof fn reversed_means_trailing(dimensions: Dimensions, setting: Setting, limits: Limits) {
  claim (judge(leads(dimensions, setting), limits).timing == :reversed)
    == (setting.eccentric >= 180)

  leading_moves_it_toward_the_crank_end(dimensions, setting)
  swings_evenly(dimensions, setting, 0)
}

// The end that's called wider is the one that the rod favors, so the cure that's given is right.
pub proof fn wider_means_the_rod_is_out(dimensions: Dimensions, setting: Setting, limits: Limits) {
  require limits.apart >= 0

  claim if judge(leads(dimensions, setting), limits).balance == :wider_at(:head) { setting.rod < 0 }
  claim if judge(leads(dimensions, setting), limits).balance == :wider_at(:crank) {
    setting.rod > 0
  }
}

// While the eccentric leads the crank, advancing it never takes lead away.
pub proof fn advancing_adds_lead(dimensions: Dimensions, behind: Setting, ahead: Setting) {
  require behind.eccentric <= ahead.eccentric < 180

  claim leads(dimensions, behind).head.gap + leads(dimensions, behind).crank.gap
    <= leads(dimensions, ahead).head.gap + leads(dimensions, ahead).crank.gap

  cosine_falls(behind.eccentric, ahead.eccentric)
  swings_evenly(dimensions, behind, 0)
  swings_evenly(dimensions, ahead, 0)
  prove valve(dimensions, behind, 0) + behind.rod * notch
    <= valve(dimensions, ahead, 0) + ahead.rod * notch
}
