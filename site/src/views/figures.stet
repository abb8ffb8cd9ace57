// How lengths and angles are written and drawn.

// The drawings are in millimeters, and the rules are in micrometers.
pub fn mm(micrometers: Int) -> F64 { F64(micrometers) / 1000.0 }
