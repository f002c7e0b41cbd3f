part of plant

// The terms that the plant's claims use. Several look like methods of BatteryString, but they have
// to read the fields for themselves, or one slip would change both the code and what checks it.

pub spec fn Plant.is_taken(self, name: Str) -> Bool {
  @strings.get(name) is some(string) and string.is_taken
}

spec fn Plant.report(self, name: Str) -> Report? { @strings.get(name)?.report }

spec fn Plant.is_reported_healthy(self, name: Str) -> Bool {
  @strings.get(name) is some(string) and string.is_reported_healthy
}

spec fn Plant.recharge(self, name: Str) -> Recharge? { @strings.get(name)?.recharge }

spec fn Plant.longest_failed(self, name: Str) -> Duration? { @strings.get(name)?.longest_failed }

// How many strings other than this one are floating, full, healthy and free of any booking.
spec fn Plant.others_on_guard(self, name: Str) -> Int {
  @strings.count((other, string) => other != name and is_on_guard(string))
}

// How many there would be if the recharging strings were full.
spec fn Plant.others_on_guard_if_full(self, name: Str) -> Int {
  @strings.count((other, string) => other != name and is_on_guard_if_full(string))
}

spec fn is_on_guard(string: BatteryString) -> Bool {
  is_on_guard_if_full(string) and is_full(string)
}

spec fn is_full(string: BatteryString) -> Bool {
  string.report is :floating and string.recharge is :not_owed
}

spec fn is_on_guard_if_full(string: BatteryString) -> Bool {
  string.report is :floating | :recharging
    and string.is_reported_healthy
    and string.longest_failed is none
    and not string.is_taken
}
