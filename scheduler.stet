part of upstest

// The bookings of one UPS. `run` makes one, and lends it to your code.
pub unique type Scheduler {
  settings: Settings,
  plant: Plant,
  events_heard: Size = 0,
  last_id: Int = 0,
  waiting: List<Waiting> = [],  // In the order they fall due, and then the order they were booked.
  started: List<Started> = [],
}

type Waiting {
  job: Job,
  booked: Mark,
  isolate: Action,
  start: Action,
  restore: Action,
  logged_obstacle: Obstacle? = none,
}

// Runs `body` with a new scheduler. However `body` returns or fails, every booking is then ended.
pub fn run<R: Owned, E: Owned>(settings: Settings, body: scope fn(edit Scheduler) -> R fails E) -> R
    fails E | SettingsError uses Clock, Logbook, tasks {
  settings.validate()
  runs.keeping(() => {
    plant = Plant.new(settings.strings, settings.minimum_floating, Clock.monotonic())
    var scheduler = Scheduler { settings, plant }
    value = body(edit scheduler) catch e {
      scheduler.close()
      fail e
    }

    scheduler.close()
    value
  })
}

pub fn Scheduler.book(edit self, take booking: Booking) -> BookingId fails BookingError
    uses Clock, Logbook, PowerController, tasks {
  Booking { kind, string, due, duration, isolate, start, restore } = take booking
  if not @settings.strings.has(string) { fail :unknown_string(string) }
  if duration <= 0s { fail :no_duration }

  // Otherwise an outage that's already over would seem to have come after this booking.
  @tend()

  @last_id += 1
  job = Job { id: BookingId(@last_id), kind, string, due, duration }
  position = @waiting.partition_point(other => other.job.due <= due)
  @waiting.insert(position, Waiting { job, booked: @plant.mark(), isolate, start, restore })
  log(job, :booked)
  job.id
}

// The bookings that haven't started, earliest first.
pub fn Scheduler.waiting_jobs(self) -> List<Job> { @waiting.map(waiting => waiting.job) }

// The bookings that have a string off float, in the order they started.
pub fn Scheduler.started_jobs(self) -> List<Job> { @started.map(started => started.job()) }
