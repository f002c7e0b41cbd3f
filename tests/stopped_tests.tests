// A test that's been stopped is judged in the same way, whatever stopped it.
import tasks
import upstest { Booking, BookingId, Event, Logbook, News, NotRestored, PowerController, Settings }
import ./helpers {
  Fault, SlowLine, begin_timing, booking, hanging, keeping, long_booking, run_and_cancel, run_until,
  stuck,
}

with upstest

// Reports each event this long after the start, if A is still discharging then.
fn report_all(start: Moment, reports: [(Duration, Event)]) {
  for (time, event) in reports.sorted_by(report => report.0) {
    _ = tasks.sleep(max(start + time - Clock.now(), 0s))
    if PowerController.states["A"] is :discharging { PowerController.report(event) }
  }
}

// Tests A for two hours, but shuts down after one. Returns the strings that weren't restored.
fn shut_down(
  shutdown_limit: Duration,
  fault: Fault,
  works_after: Duration,
  reports: [(Duration, Event)],
) -> List<Text> {
  start = begin_timing()
  (left, _) = tasks.all(
    () => {
      upstest.run(Settings { ..keeping(2), shutdown_limit }, (edit scheduler) => {
        _ = scheduler.book(stuck(long_booking("A"), works_after, fault))
        scheduler.run_for(1h)
        _ = tasks.sleep(2ms)
      }) catch NotRestored(failure) {
        return failure.strings
      }

      List<Text>()
    },
    () => report_all(start, reports),
  )

  left
}

fn is_soon_after(time: Duration, earliest: Duration) -> Bool { 0s <= time - earliest <= 2s }

// The last that was logged, with how long after the first.
fn last_news() -> (Duration, News) {
  last = Logbook.entries.last() else panic("something was logged")
  (last.at - Logbook.entries[0].at, last.news)
}

test "a shutdown that gives up on a string still logs that it fell short" {
  gave_out = each(70m, 1h + 1ms)
  expect shut_down(30m, :fails_at_once, 99h, [(gave_out, :exhausted("A"))]) == ["A"]
  (time, news) = last_news()
  expect is_soon_after(time, 90m)
  expect news is :abandoned(:fell_short(lasted)) and is_soon_after(lasted, gave_out)
}

test "so does a shutdown that gives up at once" {
  expect shut_down(0s, :fails_at_once, 99h, [(1h + 1ms, :exhausted("A"))]) == ["A"]
  expect last_news().1 == :abandoned(:fell_short(1h + 2ms))
}

test "so does a canceled task, even if the restore uses up all of its time" {
  start = begin_timing()
  fault = each(Fault.all)
  gave_out = 1h + 30s + each(-10s, 0s, 3s)
  _ = tasks.all(
    () => {
      expect run_and_cancel(1h + 30s, keeping(2), () => {
        [stuck(long_booking("A"), 99h, fault)]
      }) fails NotRestored { strings: ["A"] }
    },
    () => report_all(start, [(gave_out, :exhausted("A"))]),
  )

  expect last_news().1 is :abandoned(:fell_short(lasted))
    and is_soon_after(lasted, max(gave_out, 1h + 30s))
}

test "a string that a drill may have drained during the shutdown hasn't fallen short" {
  reports: List<(Duration, Event)> = [(65m, :drill_began), (70m, :exhausted("A"))]
  expect shut_down(30m, :fails_at_once, 99h, reports) == ["A"]
  expect last_news().1 == :abandoned(:shut_down)
}

test "a string that outlasts its test during the shutdown hasn't fallen short" {
  expect shut_down(forever, each(Fault.all), 4h, [(3h, :exhausted("A"))]).is_empty()
  (time, news) = last_news()
  expect news == :ended(:shut_down) and 4h <= time <= 4h + 1m
}

test "a string that gives out during the shutdown lasted until then, and not until its restore" {
  expect shut_down(forever, each(Fault.all), 4h, [(90m, :exhausted("A"))]).is_empty()
  expect last_news().1 is :ended(:fell_short(lasted)) and is_soon_after(lasted, 90m)
}

type Stop = cancel | shutdown

// In tens of seconds from the start.
type Slot = Int where 1 <= it <= 8

// A's test would last 45 s, and is stopped after 11 s. The run gives up on it after 95 s.
test "a stopped test falls short exactly if its string gave out in time, with the mains on" (
  fault: Fault,
  works_in: Slot?,
  exhausted_in: Slot,
  drill_in: Slot?,
  has_hanging_neighbor: Bool,
  has_slow_line: Bool,
) {
  start = begin_timing()
  stop = each(Stop.all)
  gave_out = exhausted_in * 10s
  works_after = works_in.map(slot => slot * 10s + 5s) else 99h
  var reports: List<(Duration, Event)> = [(gave_out, :exhausted("A"))]
  if drill_in is some(slot) { reports.push((slot * 10s + 3s, :drill_began)) }

  shutdown_limit = if stop is :shutdown { 84s } else { 0s }
  settings = Settings { ..keeping(1), poll_interval: 1s, action_limit: 25s, shutdown_limit }
  line = SlowLine { from: start + 11s, answer_delay: if has_slow_line { 1500ms } else { 0s } }
  _ = tasks.all(
    () => with PowerController = line {
      upstest.run(settings, (edit scheduler) => {
        ids = [
          scheduler.book(stuck(Booking { ..booking("A"), duration: 45s }, works_after, fault)),
          scheduler.book(hanging(long_booking("B", if has_hanging_neighbor { 0s } else { 99h }))),
        ]

        scheduler.step()
        _ = tasks.sleep(11s)
        if stop is :cancel {
          for id in ids { _ = scheduler.cancel(id) }
          run_until(edit scheduler, start + 95s)
        }
      }) catch NotRestored(_) {}
    },
    () => report_all(start, reports),
  )

  was_reported = PowerController.events_after(0) is :events(events) and events.has(:exhausted("A"))
  was_in_drill = drill_in is some(slot) and slot < exhausted_in
  is_short = was_reported and gave_out < 45s and not was_in_drill
  (:ended(outcome) | :abandoned(outcome)) = Logbook.news(BookingId(1)).last() else panic("it ended")
  if is_short {
    expect outcome is :fell_short(lasted) and gave_out <= lasted <= gave_out + 4s
  } else {
    expect outcome == if stop is :cancel { :canceled } else { :shut_down }
  }
}
