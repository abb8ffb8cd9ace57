// How lengths and angles are written and drawn.

// The drawings are in millimeters, and the rules are in micrometers.
pub fn mm(micrometers: Int) -> F64 { F64(micrometers) / 1000.0 }

pub fn tenths(length: Int) -> Text { "{(F64(length) / 10.0).to_fixed(1)} mm" }
