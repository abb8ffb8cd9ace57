import ./angle { every_angle }
import ./linkage { Setting, most_notches }

pub fn every_setting() -> List<Setting> {
  var settings = List<Setting>()
  for rod in -most_notches..=most_notches {
    for eccentric in every_angle { settings.push(Setting { rod, eccentric }) }
  }

  settings
}
