// Compares the scheduler with a slow model that keeps the whole history, and goes by the words of
// SPEC.md, README.md and NOTES.md.
import tasks
import upstest { Booking, BookingId, Event, Kind, Logbook, PowerController, Scheduler }
import ./helpers { begin_timing, keeping }

with upstest

const tick = 6h

type Name = a | b | c
type Ticks = Int where 1 <= it <= 6
type Length = Int where 1 <= it <= 2
type RechargeTicks = Int where 0 <= it <= 3
type Retries = Int where 0 <= it <= 2
type Minimum = Int where 1 <= it <= 2

type Change =
  | outage
  | drill
  | mains_on
  | floating(Name, Bool)
  | recharging(Name)
  | healthy(Name, Bool)
  | exhausted(Name)

type Step =
  | book(Name, Kind, Ticks?, Length, Retries)
  | change(Change)
  | blip
  | wait(Ticks)
  | cancel_last

type Steps = List<Step> where it.size <= 30

fn Name.text(self) -> Text { @name.upper_ascii() }

data ModelString {
  is_on_charger: Bool = true,
  is_reported_recharging: Bool = false,
  is_healthy: Bool = true,
  failed_lengths: List<Int> = [],  // Of the tests that it has failed since it was last cleared.
  drained_in: Int? = none,         // The first snapshot after its latest test or exhaustion.
}

data Snapshot { at: Int, is_outage: Bool, is_all_floating: Bool, is_charging: List<Bool> }

data ModelBooking {
  string: Name,
  kind: Kind,
  due: Int,
  length: Int,
  retries_left: Int,
  booked_in: Int,  // The snapshot that was current.
  started: Int? = none,
  outcome: Text? = none,
  retries_used: Int = 0,
  tries_held_by_recharge: Set<Int> = Set(),
}

fn ModelBooking.is_running(self) -> Bool { @started is not none and @outcome is none }

data Model {
  minimum: Int,
  restores_to_recharging: Bool,
  recharge_ticks: Int,
  now: Int = 0,
  is_outage: Bool = false,
  is_drill: Bool = false,
  strings: List<ModelString> = List.filled(3, ModelString {}),
  bookings: List<ModelBooking> = [],
  history: List<Snapshot> = [
    Snapshot { at: 0, is_outage: false, is_all_floating: true, is_charging: [true, true, true] },
  ],
}

fn Model.indexes(self) -> List<Int> { List.filled_by(@bookings.size, i => i) }

fn Model.is_busy(self, name: Name) -> Bool {
  @bookings.any(b => b.is_running() and b.string == name)
}

fn Model.is_floating(self, name: Name) -> Bool {
  string = @strings[Int(name)]
  string.is_on_charger and not string.is_reported_recharging and not @is_busy(name)
}

fn Model.is_recharging(self, name: Name) -> Bool {
  @strings[Int(name)].is_reported_recharging or @owes_recharge_time(name)
}

// Whether it's been drained, and hasn't since been charged for the whole time without a break.
fn Model.owes_recharge_time(self, name: Name) -> Bool {
  drained_in = @strings[Int(name)].drained_in else return false
  for first in drained_in..@history.size {
    end = @history[first..].first_where(snapshot => not snapshot.is_charging[Int(name)])?.at
      else @now
    if end - @history[first].at >= @recharge_ticks { return false }
  }

  true
}

// The same UPS, if its recharging strings were full.
fn Model.if_full(self) -> Model {
  var full = copy self
  for edit string in full.strings {
    string.is_reported_recharging = false
    string.drained_in = none
  }

  full
}

fn Model.can_spare(self, name: Name) -> Bool {
  others = Name.all.count(other => {
    string = @strings[Int(other)]
    is_healthy = string.is_healthy and string.failed_lengths.is_empty()
    other != name and @is_floating(other) and not @is_recharging(other) and is_healthy
  })

  not @is_outage and not @is_drill and others >= @minimum
}

// This leaves aside the 24 hours after an outage.
fn Model.can_start_on(self, name: Name) -> Bool {
  @is_floating(name) and not @is_recharging(name) and @can_spare(name)
}

fn Model.remember(edit self) {
  is_all_floating = not @is_outage and not @is_drill and Name.all.all(name => @is_floating(name))
  is_charging = @strings.map(string => string.is_on_charger and not @is_outage and not @is_drill)
  @history.push(Snapshot { at: @now, is_outage: @is_outage, is_all_floating, is_charging })
}

fn Model.must_drop(self, booking: ModelBooking) -> Bool {
  @must_not_start(booking) and @history[booking.booked_in..].any(snapshot => snapshot.is_outage)
}

// Whether it's a test, and the strings haven't floated for 24 hours since the latest outage.
fn Model.must_not_start(self, booking: ModelBooking) -> Bool {
  outage = @history.find_last_where(snapshot => snapshot.is_outage) else return false
  if booking.kind is not :capacity_test { return false }
  for first in outage + 1..@history.size {
    end = @history[first..].first_where(snapshot => not snapshot.is_all_floating)?.at else @now
    if (end - @history[first].at) * tick >= 24h { return false }
  }

  true
}

fn Model.end(edit self, index: Int, outcome: Str) {
  edit booking = @bookings[index]
  edit string = @strings[Int(booking.string)]
  if booking.is_running() {
    string.is_on_charger = true
    string.is_reported_recharging = @restores_to_recharging
    if booking.kind is :capacity_test { string.drained_in = @history.size }
  }

  if outcome == "fell_short" { string.failed_lengths.push(booking.length) }
  has_passed = booking.kind is :capacity_test and outcome == "completed"
  if has_passed and string.failed_lengths.all(length => booking.length >= length) {
    string.failed_lengths.clear()
  }

  if outcome == "interrupted" and booking.retries_left > 0 {
    booking.retries_left -= 1
    booking.retries_used += 1
    booking.started = none
  } else {
    booking.outcome = outcome
  }

  @remember()
}

fn Model.running_on(self, name: Name) -> Int? {
  @bookings.find_where(b => b.is_running() and b.string == name)
}

fn Model.change(edit self, change: Change) {
  match change {
    :outage => @is_outage = true
    :drill => @is_drill = true
    :mains_on => {
      @is_outage = false
      @is_drill = false
    }
    :floating(name, _) | :recharging(name) => {
      is_on_charger = change is not :floating(_, false)
      @strings[Int(name)].is_on_charger = is_on_charger
      @strings[Int(name)].is_reported_recharging = change is :recharging(_)
      if is_on_charger and @running_on(name) is some(index) { @end(index, "failed") }
    }
    :healthy(name, is_healthy) => @strings[Int(name)].is_healthy = is_healthy
    :exhausted(name) => {
      @strings[Int(name)].drained_in = @history.size
      if @running_on(name) is some(index) and @bookings[index].kind is :capacity_test {
        @end(index, "fell_short")
      }
    }
  }

  @remember()
  unsafe = @indexes().filter(i => @bookings[i].is_running() and not @can_spare(@bookings[i].string))
  for index in unsafe { @end(index, "interrupted") }
}

fn Model.settle(edit self) {
  for index, booking in copy @bookings {
    if booking.is_running() and booking.started is some(start) and @now >= start + booking.length {
      @end(index, "completed")
    }
  }

  while @start_next() {}
}

fn Model.start_next(edit self) -> Bool {
  for index in @indexes().sorted_by(i => @bookings[i].due) {
    booking = @bookings[index]
    if booking.started is not none or booking.outcome is not none or booking.due > @now { continue }
    if @must_drop(booking) {
      @end(index, "dropped")
    } else if not @can_start_on(booking.string) {
      if @if_full().can_start_on(booking.string) {
        @bookings[index].tries_held_by_recharge.add(booking.retries_used)
      }
    } else if not @must_not_start(booking) {
      @bookings[index].started = @now
      @strings[Int(booking.string)].is_on_charger = false
      @remember()
      return true
    }
  }

  false
}

table event_for(change: Change) -> Event {
  :outage                => :mains_failed
  :drill                 => :drill_began
  :mains_on              => :mains_on
  :floating(name, true)  => :floating(name.text())
  :floating(name, false) => :off_float(name.text())
  :recharging(name)      => :recharging(name.text())
  :healthy(name, true)   => :healthy(name.text())
  :healthy(name, false)  => :unhealthy(name.text())
  :exhausted(name)       => :exhausted(name.text())
}

fn change_both(edit model: Model, change: Change) {
  model.change(change)
  PowerController.report(event_for(change))
}

fn settle_and_compare(edit scheduler: Scheduler, edit model: Model) {
  scheduler.step()
  model.settle()
  for index, booking in model.bookings {
    id = BookingId(index + 1)
    expect Logbook.outcome(id).map(outcome => Text(outcome.name)) == booking.outcome
    log = Logbook.news(id)
    starts = booking.retries_used + if booking.started is none { 0 } else { 1 }
    expect log.count(news => news is :started) == starts
    expect log.count(news => news is :retrying(_)) == booking.retries_used
    expect log.count(news => news is :ended(_)) == if booking.outcome is none { 0 } else { 1 }
    expect log.count(news => news is :waiting(:recharging)) == booking.tries_held_by_recharge.size
  }

  waiting = model.indexes()
    .filter(i => model.bookings[i].started is none and model.bookings[i].outcome is none)
  expect scheduler.waiting_jobs().map(job => Int(job.id) - 1)
    == waiting.sorted_by(i => model.bookings[i].due)

  for name in Name.all {
    expect (PowerController.states[name.text()] is not :floating) == model.is_busy(name)
    expect scheduler.recharging_strings().has(name.text()) == model.is_recharging(name)
  }
}

test "the scheduler agrees with the model" (
  minimum: Minimum,
  restores_to_recharging: Bool,
  recharge_ticks: RechargeTicks,
  steps: Steps,
) {
  if restores_to_recharging { PowerController.answer_restores_with_recharging() }
  start = begin_timing()
  upstest.run(keeping(minimum, recharge_time: recharge_ticks * tick), (edit scheduler) => {
    var model = Model { minimum, restores_to_recharging, recharge_ticks }
    for step in steps {
      match step {
        :book(string, kind, due_in, length, retries) => {
          due = model.now + (due_in else 0)
          _ = scheduler.book(Booking {
            kind,
            string: string.text(),
            due: start + due * tick,
            duration: length * tick,
            retries,
          })

          model.bookings.push(ModelBooking {
            string,
            kind,
            due,
            length,
            retries_left: retries,
            booked_in: model.history.size - 1,
          })
        }
        :change(change) => change_both(edit model, change)
        :blip => for change in [Change.outage, :mains_on] { change_both(edit model, change) }
        :wait(ticks) => for _ in 0..ticks {
          _ = tasks.sleep(tick)
          model.now += 1
          settle_and_compare(edit scheduler, edit model)
        }
        :cancel_last => {
          is_open = model.bookings.last() is some(last) and last.outcome is none
          expect scheduler.cancel(BookingId(model.bookings.size)) == is_open
          if is_open { model.end(model.bookings.size - 1, "canceled") }
        }
      }

      settle_and_compare(edit scheduler, edit model)
    }
  })

  expect PowerController.is_all_floating()
}
