// What a booking carries from one try to the next.
import ./action { Action }
import ./recovery { Mark }

pub unique type Plan {
  pub readonly booked: Mark,
  pub readonly isolate: Action,
  pub readonly start: Action,
  pub readonly restore: Action,
  pub readonly retries: Int,
  pub readonly tries: Int = 0,  // How often it has started.
}

pub fn Plan.new(
  booked: Mark,
  take isolate: Action,
  take start: Action,
  take restore: Action,
  retries: Int,
) -> Plan {
  Plan { booked, isolate, start, restore, retries }
}

pub fn Plan.has_try_left(self) -> Bool { @tries <= @retries }

pub fn Plan.count_try(edit self) { @tries += 1 }
