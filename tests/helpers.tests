// What the tests in this folder share.
import sim
import upstest { Booking, BookingId, Kind, Logbook, News, Settings }

with upstest

// For the fake controller's three strings.
pub fn keeping(minimum_floating: Int, recharge_time: Duration = 0s) -> Settings {
  Settings { strings: ["A", "B", "C"], minimum_floating, poll_interval: 1m, recharge_time }
}

// A booking that lasts for ten minutes.
pub fn booking(string: Str, due_in: Duration = 0s, kind: Kind = :capacity_test) -> Booking {
  Booking { kind, string, due: Clock.now() + due_in, duration: 10m }
}

// A booking that lasts for two hours.
pub fn long_booking(string: Str, due_in: Duration = 0s, kind: Kind = :capacity_test) -> Booking {
  Booking { ..booking(string, due_in, kind), duration: 2h }
}

// Returns the time now. From here on, each step is taken exactly on time.
pub fn begin_timing() -> Moment {
  sim.set_max_delay(0ms)
  Clock.now()
}

// When this was logged of a booking, if it has been.
pub fn time_of(id: BookingId, news: News) -> Moment? {
  Logbook.entries.first_where(entry => entry.job.id == id and entry.news == news)?.at
}
