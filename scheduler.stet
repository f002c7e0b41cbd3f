part of upstest

// The bookings of one UPS. `run` makes one, and lends it to your code.
pub unique type Scheduler {
  settings: Settings,
  plant: Plant,
  events_heard: Size = 0,
  last_id: Int = 0,
  waiting: List<Waiting> = [],  // In the order they fall due, and then the order they were booked.
  started: List<Started> = [],
  fallback: Fallback,
}
  // The minimum and the recharge time that the plant's rules use are the configured ones.
  claim @plant.minimum_floating == @settings.minimum_floating
  claim every method { @settings.minimum_floating == old @settings.minimum_floating }
  claim @plant.recharge_time == @settings.recharge_time
  claim every method { @settings.recharge_time == old @settings.recharge_time }

  claim every each in @started { @plant.is_taken(each.job().string) }

  // A booking's time only counts while its string is reported off float.
  claim every each in @started {
    if each.is_counting() { not @plant.is_reported_on_float(each.job().string) }
  }

  // No call returns while a string that's known to be wanted back is still waiting for its restore.
  // For `cancel`, which hears nothing new, that's only tested.
  claim every pub method except [cancel] {
    if not (old self).owes_restore() { not @owes_restore() }
  }

  // The fallback for a panic knows of exactly the started bookings.
  claim @fallback.rescues.size == @started.size and @fallback.events_heard == @events_heard
  claim every i in 0..@started.size { @fallback.rescues[i].job == @started[i].job() }

  // No string has two bookings at once.
  claim every i in 0..@started.size {
    every j in 0..i { @started[i].job().string != @started[j].job().string }
  }

unique type Waiting {
  job: Job,
  unended: Unended,
  plan: Plan,
  logged_obstacles: Set<Obstacle> = Set(),
}
  claim @plan.has_try_left()

// These strings may still be off float, and someone has to see to them.
pub data NotRestored { strings: List<Text> }

pub NotRestored is Shown {
  fn text(self) -> Text {
    "couldn't restore these strings to float: {@strings.join(", ")}"
  }
}

// Runs `body` with a new scheduler. However `body` returns or fails, every booking is then ended,
// and its string is restored. If one can't be, this fails with NotRestored, whatever `body` did.
// If `body` panics in a unit of work, the strings get the controller's `restore` instead.
pub fn run<R: Owned, E: Owned>(settings: Settings, body: scope fn(edit Scheduler) -> R fails E) -> R
    fails E | SettingsError | NotRestored uses Clock, Logbook, PowerController, tasks {
  claim before Plant.new(strings, minimum, _, _) {
    strings == settings.strings and minimum == settings.minimum_floating and minimum >= 1
  }

  claim before Plant.new(_, _, recharge_time, _) {
    recharge_time == settings.recharge_time and recharge_time >= 0s
  }

  settings.validate()
  runs.keeping(() => {
    plant = Plant.new(
      settings.strings,
      settings.minimum_floating,
      settings.recharge_time,
      Clock.monotonic(),
    )
    var scheduler = Scheduler { settings, plant, fallback: Fallback {} }
    value = body(edit scheduler) catch e {
      scheduler.close()
      fail e
    }

    scheduler.close()
    value
  })
}

pub fn Scheduler.book(edit self, take booking: Booking) -> BookingId fails BookingError
    uses Clock, Logbook, PowerController, tasks {
  claim Plan.new.calls.size <= 1
  claim before Plan.new(_, _, _, _, allowed) { allowed == old booking.retries }

  Booking { kind, string, due, duration, isolate, start, restore, retries } = take booking
  if not @settings.strings.has(string) { fail :unknown_string(string) }
  if duration <= 0s { fail :no_duration }
  if retries < 0 { fail :negative_retries }

  // Otherwise an outage that's already over would seem to have come after this booking.
  @tend()

  @last_id += 1
  job = Job { id: BookingId(@last_id), kind, string, due, duration }
  @enqueue(job, Plan.new(@plant.mark(), isolate, start, restore, retries))
  log(job, :booked)
  job.id
}

// Ties go by id, so a booking that's to be tried again gets its old place.
fn Scheduler.enqueue(edit self, job: Job, take plan: Plan) {
  proved require plan.has_try_left()

  position =
    @waiting.partition_point(other => (other.job.due, Int(other.job.id)) < (job.due, Int(job.id)))
  @waiting.insert(position, Waiting { job, unended: Unended { job }, plan })
}

// Withdraws a booking, or stops it and restores its string. Returns false if it was already over.
// A test is still logged as falling short if its string turns out to have been exhausted. A
// booking that's only waiting for its restore in order to be tried again ends as interrupted.
pub fn Scheduler.cancel(edit self, id: BookingId) -> Bool
    uses Clock, Logbook, PowerController, tasks {
  if @waiting.find_where(waiting => waiting.job.id == id) is some(position) {
    @waiting.remove(position).unended.end(:canceled)
    return true
  }

  position = @started.find_where(started => started.job().id == id) else return false
  if @started[position].outcome() is not none and not @started[position].will_retry() {
    return false
  }

  @started[position].end(:canceled)
  _ = @restore_ended()
  true
}

// The bookings that are waiting to start, or to be tried again, earliest first.
pub fn Scheduler.waiting_jobs(self) -> List<Job> { @waiting.map(waiting => waiting.job) }

// The bookings that have a string off float, in the order they started.
pub fn Scheduler.started_jobs(self) -> List<Job> { @started.map(started => started.job()) }

// The strings that were recharging when the controller was last heard, in the order of the
// settings.
pub fn Scheduler.recharging_strings(self) -> List<Text> {
  @settings.strings.filter(name => @plant.is_recharging(name))
}

fn Scheduler.owes_restore(self) -> Bool { @started.any(started => started.is_owed_restore()) }

fn Scheduler.close(take self) fails NotRestored {
  claim fails == (Started.abandon called)

  var scheduler = take self
  scheduler.restore_all()
  Scheduler { waiting, started, fallback, .. } = take scheduler
  fallback.cancel_cleanup()
  for each in take waiting { each.unended.end(:shut_down) }

  var strings = List<Text>()
  for each in take started {
    outcome = each.outcome() else panic("every booking was ended")
    log(each.job(), :abandoned(outcome))
    strings.push(each.abandon())
  }

  if not strings.is_empty() { fail NotRestored { strings } }
}

// Ends the started bookings, and keeps trying to restore their strings for as long as it may.
fn Scheduler.restore_all(edit self) {
  for edit started in @started { started.end(:shut_down) }
  _ = @restore_ended(keep_trying_for: @settings.shutdown_limit)

  // No later step will hear whether a string that's given up on has given out.
  if @has_undecided_test() { as_cleanup(() => @listen()) }
}
