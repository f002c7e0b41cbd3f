# upstest

upstest is a Stet package for a UPS that's fed by several parallel battery strings. You book capacity tests and equalize charges for particular strings. The package starts each booking when the load can spare its string, stops it if the load may need that string back, restores the string to float, and logs the result. If a mains outage has overtaken a test, it drops the test.

## A first program

Add the package to your project with `stet add PATH/TO/upstest acme/upstest`, and write `may use tasks, Log, Clock` under its entry in your package.stet. Save this as src/main.stet, and run it with `stet run src/main.stet`. It tests one string and then charges another, and logs both in about seven seconds.

```stet
import sockets
import acme/upstest { Booking, Event, Job, Logbook, PlainLog, PowerController, Settings }

const strings: List<Text> = ["A", "B", "C"]

// Real bookings, and a real recharge, last for hours.
fn maintain() {
  settings = Settings { strings, minimum_floating: 2, poll_interval: 100ms, recharge_time: 2s }
  upstest.run(settings, (edit scheduler) => {
    due = Clock.now() + 1s
    _ = scheduler.book(Booking { kind: :capacity_test, string: "A", due, duration: 2s })
    _ = scheduler.book(Booking { kind: :equalize_charge, string: "B", due, duration: 1s })
    scheduler.run_for(7s)
  })
}

fn main() {
  var events: List<Event> = [:mains_on]
  for name in strings { events.extend([:floating(name), :healthy(name)]) }
  with PowerController = PretendUps { events }, Logbook = PlainLog {} {
    // With this, the strings are restored on Ctrl-C or SIGTERM too.
    _ = sockets.until_signal([:int, :term], 10s, () => maintain())
  }
}

// Yours would talk to the hardware.
shared type PretendUps { events: List<Event> }

PretendUps is PowerController {
  fn events_after(self, count: Size) -> PowerController.events_after {
    :events(copy @events[count..])
  }

  fn isolate(edit self, job: Job) -> PowerController.isolate {
    @events.push(:off_float(job.string))
    :done
  }

  fn start_discharge(self, _job: Job) -> PowerController.start_discharge { :done }
  fn start_equalize(self, _job: Job) -> PowerController.start_equalize { :done }

  fn restore(edit self, job: Job) -> PowerController.restore {
    @events.push(:floating(job.string))
    :done
  }
}
```

Both bookings are due together, but two strings have to protect the load. So B's charge waits until A has been tested and has recharged. To see an outage too, run `stet run demo/main.stet` in this package's folder.

## The ports and the calls

Your program provides two ports.

- `PowerController` (controller.stet) is your hardware. It has to carry out commands in order, or not at all. It also reports outages, drills, and each string's float, health and exhaustion. A string is *on float* if its latest report is `floating`, or `recharging`, which means back on the float charger but not yet full. Each `run` asks for the events from the first. They carry no time, so one that's first heard at startup counts from then, however old it is.
- `Logbook` (logbook.stet) is told all that happens to each booking. `PlainLog {}` writes that to the program's log. A logbook can't wait, so one that writes to a file or a database has to queue its entries for another task.

| Call | What it does |
|-|-|
| `run(settings, body)` | It lends `body` a scheduler, which has the other calls. |
| `book(booking)` | It adds a booking, and returns its id. |
| `cancel(id)` | It withdraws a booking, or stops it and restores its string. |
| `step()` | It hears from the controller, and ends and starts bookings. |
| `run_for(duration)` | It takes a step every `poll_interval`, which is 1 s unless you set it. |
| `waiting_jobs()`, `started_jobs()` | They list the bookings that aren't over. |
| `recharging_strings()` | It lists the strings that are recharging, in the order of the settings. |

## Rules and limits

These are what you need to plan for. NOTES.md has the finer points.

### Steps and tasks

Nothing happens between steps, not even the end of a discharge, so call `step` or `run_for` all the time.

- To take bookings from other tasks, loop: book whatever they've queued, and call `run_for(1s)`. A `Booking` can't be kept in shared state, so they have to queue a record of their own.
- Don't use a race or a deadline to get out of `run_for` early, since that counts as a shutdown for the started bookings.
- Have only one `run` at a time for a UPS, since two would each count on the other's string.

### Starting and interruptions

A booking that's due starts once the mains is on, no other booking has its string, and at least `minimum_floating` other strings are floating and healthy. It's interrupted by an outage, a drill, too few other strings, or a single request for events that the controller doesn't answer.

### Outages

After a real outage, no test starts until all the strings have floated for 24 unbroken hours. A test that was booked before the outage ended is dropped if it falls due in that time, and one that was booked later waits. Charges are neither dropped nor held.

- Any loss of mains is a real outage, however short, unless the controller reports it as a drill.
- The 24 hours start again with a drill, a charge or any other booking, or a report that any string is off float or recharging.
- Leave a string that's out of service out of the settings, since otherwise the 24 hours never come.

### Results

A test or a charge only completes if the controller reports its string off float for the whole duration. So a charge that the controller ends early by itself is logged as failed. So is a booking whose string it reports recharging before that has left float.

A test falls short if its string is reported exhausted, and that string then doesn't count as healthy until it has passed a test at least as long. A test that has been canceled, interrupted or shut down, or that has failed, still falls short if its string gives out before it's restored and within the test's duration. That's logged even if the string is never restored.

- Exhaustion counts when it's heard. So a good string can fail its test if steps are far apart, or are held up by an action.
- Exhaustion doesn't count once the mains has been lost, since the load may have drained the string. So a bad string can be missed then.
- A report of floating that comes before the start action doesn't fail the booking at once, and the start action is still run. If the string then stays on float, the booking keeps it for the whole duration, and only then fails.

### Recharging

A recharging string doesn't count toward the minimum, and no booking starts on it. A string is recharging while the controller says so. It also owes the `recharge_time` after any test whose start action was tried, and after any report that it's exhausted. It's then recharging until it has been on float, with the mains on and free of bookings, for that long without a break. An outage, a drill, its going off float or another report of exhaustion starts that time again.

- `recharge_time` is zero by default, so set it if your controller says `floating` as soon as a string is restored.
- Nothing else leaves recharge time owing. A string that an outage or a drill has partly drained is only recharging if the controller says so.

### Retries

An interrupted booking is tried again if it has a retry left, and no other outcome is retried. `retries` is zero unless you set it. Once the string is restored, the log gets `retrying` with the reason, in place of an end, and the booking waits in its old place under the same id. It starts as soon as it can, from its isolate action and for its whole duration.

- A booking that's canceled or shut down isn't tried again. If that comes between its interruption and its restore, it ends as interrupted.
- A test that a real outage interrupts is dropped in place of being tried again.
- Set a `recharge_time` if your tests have retries. Otherwise, unless the controller reports the string recharging, a test starts again on the string that it has just partly discharged. A good string may then fall short.
- There's no pause between tries, apart from any recharge. If each try is interrupted as it starts, one step can use up all the retries, so keep their number small.

### Actions

A booking holds three actions, `isolate`, `start` and `restore`, which call the controller unless you give it others. Yours may use your own ports, as these two use a `LoadBank`. The restore action has to undo what the other two do. It's run even if they failed, and it may be repeated.

```stet
Booking {
  kind: :capacity_test, string: "A", due, duration: 2h,
  start: job => {
    is_connected = LoadBank.connect(job.string) is :done
    if not is_connected { fail upstest.ActionFailed { reason: "no load bank" } }
    upstest.start(job)
  },
  restore: job => {
    is_disconnected = LoadBank.disconnect(job.string) is :done
    upstest.restore(job)
    if not is_disconnected { fail upstest.ActionFailed { reason: "the load bank is stuck" } }
  },
}
```

An action has failed if it fails, panics or takes longer than `action_limit`, which is a minute by default. It should return promptly, since the scheduler waits for each one.

- An outage waits for any action that's running. While one string's restore hangs, another's discharge can go on for `action_limit` into an outage.
- `book` waits for any restore that hangs, too.
- An action that never waits holds up every string. If a restore loops, or is stuck in a blocking call, it can use up a canceled task's 5 s before the others have been restored.

### Restores

A booking that has started isn't over until its restore action has succeeded, and the controller reports its string on float. A restore that has failed is logged and repeated.

- If the controller says neither floating nor recharging, during a recharge or an outage, the booking stays open for that long. Its restore is repeated, and `run` waits for it.
- A restore that's acknowledged but not carried out is only repeated after `action_limit`. By default, that's longer than a canceled task has, so its string gets just the one try.
- The controller's latest report confirms a restore, even if it's an old one. If the controller is slow to report that a string left float, a booking that's stopped at once ends on its restore action's word. The late reports can then fail its next try.

### Stopping

When `body` returns or fails, `run` ends every booking and restores the strings. It keeps trying for `shutdown_limit`, which is forever unless you set it. It then logs the bookings that are left as abandoned, and fails with `NotRestored`.

- The shutdown limit doesn't cut off an action that's running. So `run` can go on for `action_limit` longer, and for the controller's last answers.
- A canceled task gets only 5 s to restore its strings, which is all that Stet allows a package. A restore that takes longer is cut off, and its string may go on discharging, though the other strings don't wait for it. If yours are that slow, call `run` inside `tasks.uncanceled`, and have `body` return when it's time to stop.
- Ctrl-C or SIGTERM restores nothing unless your program catches it, as the first program does by `sockets.until_signal`. That cancels the task.
- No string is restored if the process is killed, or if a panic outside any unit of work ends it. Each command carries its booking's duration, so give the hardware a timeout somewhat longer than that.

### Panics

To have strings restored after a panic in your own code, call `run` inside a unit of work, such as `tasks.isolated`, and provide the two ports outside that unit. The controller's `restore` is then tried for 5 s, in place of each booking's own action. Every booking ends in the log, unless it's the logbook that panics.

- With a provider inside the unit, all that is skipped, or the compiler asks you to move the provider.
- Whatever else your restore action would have undone stays as it is, so a load bank stays connected.
- A test's exhaustion may be missing from the log. The test may be logged as canceled or shut down, say, though its string gave out.

### Restarts

Everything is kept only in memory, for one `run`. After a restart, the bookings are gone, any recharge time that was owed is forgotten, a string that fell short counts as healthy again, and one that was left off float isn't restored. A test that you book again counts as new, so an earlier outage can only hold it, and only if the controller reports that outage again.

## Testing your program

In a .tests file, `with upstest` provides a fake controller with the strings A, B and C, and a fake logbook (upstest.fakes). Time is simulated, so hours cost next to nothing. The fake reports a restored string floating at once, or recharging if you've called `PowerController.answer_restores_with_recharging()`. To test the first program, save this as src/main.tests, and run `stet test`.

```stet
import tasks
import acme/upstest { BookingId }

test "an outage drops the test, and the charge still runs" with upstest {
  _ = tasks.all(() => maintain(), () => {
    _ = tasks.sleep(500ms)
    PowerController.report(:mains_failed)
    PowerController.report(:mains_on)
  })

  expect Logbook.outcome(BookingId(1)) == :dropped
  expect Logbook.outcome(BookingId(2)) == :completed
}
```

## What's proved, and what's tested

The proofs are about what the scheduler has heard from the controller, and a string's state is whatever was last reported of it. Three things that they rely on are only tested: that each event is heard exactly once, that the right action is run, and that its success or failure is read correctly.

These are proved:
- **Starting.** A booking takes its string only while the mains is on, that string isn't recharging, and at least the configured minimum of other strings are floating, healthy, free of bookings and not recharging. That's judged on an answer that was asked for in the same step, after the latest action had ended.
- **One at a time.** A string never has two started bookings at once.
- **Outages.** After a real outage, no test takes its string until the strings have floated for 24 unbroken hours. In that time, a due test is marked for dropping exactly if the outage came since it was booked, and the controller is answering. It's only tested that the test is then dropped, that the outage is put on the right side of the booking, and that nothing else, such as a drill, is taken for an outage.
- **Recharge time.** A string owes the configured recharge time after each test whose start action was tried, after each report that it's exhausted, and after nothing else. It's then recharging until it has been on float, with the mains on and free of bookings, for that long without a break. Once the time has run out, no other event brings it back. That `recharging_strings()` lists the right strings is only tested.
- **Reasons for waiting.** The reason is `recharging` exactly when a booking can't start, but could if the recharging strings were full, leaving aside the 24 hours. A recharge alone is never given as too few other strings, or as a string that isn't floating. The reason is `recovering` exactly when only the 24 hours hold a test.
- **Completing.** A booking completes only if its isolate and start actions succeeded, and its whole duration was counted while its string was reported off float. That the count begins at the right time is only tested.
- **Failing.** A report that a booking's own string is recharging fails any try that has no outcome yet. That its start action then isn't run is only tested.
- **Falling short.** Once a test has ended as falling short, its string isn't counted as healthy again in that `run` until it has passed a test at least as long. A pass as long as the longest that it failed does clear it. That a string which gives out fails its test is only tested.
- **Retries.** A booking never takes its string more often than once plus its number of retries. It goes back to waiting only if it was interrupted and its string has been restored, and the log then gets no end for it. It's still judged on the outages since it was first booked. It's only tested that it does go back when it should, that a cancel or the shutdown stops that, and that it keeps its id, actions and place.
- **Trying a restore.** `step` doesn't return until the restore of each booking that has ended has been tried. That `cancel` and the shutdown try it, and that it's repeated until it works, is only tested.
- **Confirming a restore.** A booking frees its string only after its restore action has succeeded, and the controller has answered a later request. If that answer has news of the string's float, the latest has to be floating or recharging. If it has none, the report before it has to be one of those, but that's only tested.
- **No forgotten string.** Unless there's a panic, a started booking can only end by freeing its string or by giving up on it. That only the shutdown gives up, and that `run` then fails with `NotRestored`, is only tested.
- **Panics.** If your code panics between its calls to the scheduler, the cleanup knows of exactly the started bookings. What it then does is only tested.
- **Default actions.** Each of the three succeeds only if the controller confirmed its command.

The rest is tested: that bookings do start when they may, their order, interruptions, the other results, cancels (of a booking or of its task), that a slow restore doesn't cost another string its own, that a shutdown judges exhaustion as a cancel does, time limits and the log, including that each booking ends once, however many tries it has. The tests include a comparison with a model on three strings, every minimum on eight, and simulations of a controller whose calls are lost, slow or refused.
