// What the power controller says of the UPS.

// A change that the power controller reports. The texts are the names of strings.
pub type Event =
  | mains_on
  | mains_failed  // This is a real outage.
  | drill_began   // The load was put on the batteries on purpose, until the next `mains_on`.
  | floating(Text)
  | recharging(Text)  // It's back on the float charger, but isn't yet full.
  | off_float(Text)
  | healthy(Text)
  | unhealthy(Text)
  | exhausted(Text)  // A discharge has brought it down to its end voltage.

// The string that an event is about, or none if it's about the mains.
pub fn string_named_in(event: Event) -> Str? {
  match event {
    :mains_on | :mains_failed | :drill_began => none
    :floating(name) | :recharging(name) | :off_float(name) => name
    :healthy(name) | :unhealthy(name) | :exhausted(name) => name
  }
}
