// What a booking carries with it, both while it waits and once it has started.
import ./action { Action }
import ./recovery { Mark }

pub unique type Plan {
  pub readonly booked: Mark,
  pub readonly isolate: Action,
  pub readonly start: Action,
  pub readonly restore: Action,
}

pub fn Plan.new(
  booked: Mark,
  take isolate: Action,
  take start: Action,
  take restore: Action,
) -> Plan {
  Plan { booked, isolate, start, restore }
}
