# upstest

A Stet package that schedules capacity tests and equalize charges for the parallel battery strings of one UPS. It starts a booking only when the load can spare its string, drops a test that an outage has overtaken, holds later tests until the strings have recovered, puts each string back on float, lets it recharge before anything relies on it, tries an interrupted booking again if you allow that, and logs the result.

Add it with `stet add PATH/TO/upstest acme/upstest`, and write `may use tasks, Log, Clock` under its entry in your package.stet.

## Using it

```stet
import acme/upstest { Booking, Settings }

pub fn maintain() {
  settings = Settings { strings: ["A", "B", "C"], minimum_floating: 2, recharge_time: 10h }
  upstest.run(settings, (edit scheduler) => {
    due = Clock.now() + 1h
    _ = scheduler.book(Booking { kind: :capacity_test, string: "A", due, duration: 2h, retries: 1 })
    _ = scheduler.book(Booking { kind: :equalize_charge, string: "B", due, duration: 4h })
    scheduler.run_for(18h)
  })
}
```

Call that with providers for two ports. demo/main.stet is a whole program that does, and `stet run demo/main.stet` runs it in a few seconds.

- `PowerController` (controller.stet) is your hardware. It reports outages, drills and each string's float and health, and carries out commands. Each `run` asks for its events from the first. It has to carry them out in order, or not at all. A test or a charge only completes if it reports the string off float for the whole duration, so a charge that it ends early by itself is logged as failed. So is a booking whose string it reports `recharging` before that has left float. A booking isn't over until it reports the string on float again, which is either `floating` or `recharging` (back on the float charger, but not yet full).
- `Logbook` (logbook.stet) is told all that happens to each booking. `PlainLog {}` writes that to the program's log.

| Call | What it does |
|-|-|
| `run(settings, body)` | Lends `body` a scheduler. When `body` returns or fails, it ends every booking and restores the strings. |
| `book(booking)` | Adds a booking, and returns its id. |
| `cancel(id)` | Withdraws a booking, or stops it and restores its string. It isn't tried again. |
| `step()` | Hears from the controller, and ends and starts bookings. |
| `run_for(duration)` | Takes a step every `poll_interval`, which is 1 s unless you set it. |
| `waiting_jobs()`, `started_jobs()` | List the bookings that aren't over. One that's to be tried again is waiting once its string has been restored. |
| `recharging_strings()` | Lists the strings that are recharging, in the order of the settings. |

**A test that's canceled or shut down still falls short if its string gives out** before it's restored, within the test's duration and before any loss of mains. That's logged even if the string is never restored.

**Nothing happens between steps,** not even the end of a discharge. To take bookings from other tasks, loop: book whatever they've queued, and call `run_for(1s)`. Don't use a race or a deadline to get out of `run_for` early, since that counts as a shutdown for the started bookings. Have only one `run` at a time for a UPS, since two would each count on the other's string.

**A canceled task gets only 5 s to restore its strings,** which is all that Stet allows a package. A restore that takes longer is cut off, and its string may go on discharging, though the other strings don't wait for it. If yours are that slow, call `run` inside `tasks.uncanceled`, and have `body` return when it's time to stop.

**A recharging string doesn't count toward the minimum, and no booking starts on it.** A string is recharging while the controller says so. After any test whose start action was tried, and after any report that it's exhausted, it's also recharging until it has been on float, with the mains on and free of bookings, for an unbroken `recharge_time`. An outage, a drill, its going off float or another such report starts that again. The setting is zero by default, so set it if your controller says "floating" as soon as a string is restored. In the example, B's charge waits for 10 hours after A's test has been logged.

**An interrupted booking is tried again if it has a retry left.** `retries` is zero unless you set it. Once the string is restored, the log gets `retrying` with the reason, in place of an end, and the booking waits in its old place under the same id. It starts as soon as it can, from its isolate action and for its whole duration. No other outcome is retried. If it's canceled or shut down before that restore has worked, it ends as interrupted.

**Set a `recharge_time` if your tests have retries.** Otherwise, unless the controller reports the string recharging, a test starts again on the string that it has just partly discharged. A good string may then fall short, and stop counting as healthy.

**After a real outage, no test starts until all the strings have floated for 24 unbroken hours.** One that was booked before the outage ended is dropped if it falls due in that time, and a later one waits. So a test that a real outage interrupts is dropped, even if it has retries. Charges aren't held, but each starts the 24 hours again, as does a report of recharging. Events carry no time, so an outage that's first heard of at startup counts too, however old it is, and its 24 hours begin then. Leave a string that's out of service out of the settings, since otherwise the 24 hours never come.

A booking holds three actions, `isolate`, `start` and `restore`, which call the controller unless you give it others. Yours may use your own ports, and should return promptly, since the scheduler waits for each one. One that fails, panics or takes longer than `action_limit` has failed.

```stet
Booking {
  kind: :capacity_test, string: "A", due, duration: 2h,
  start: job => {
    if LoadBank.connect(job.string) is not :done { fail upstest.ActionFailed { reason: "no load bank" } }
    upstest.start(job)
  },
}
```

**To have strings restored after a panic in your own code,** call `run` inside a unit of work, such as `tasks.isolated`, and provide the two ports outside that unit. The controller's `restore` is then tried for 5 s, in place of each booking's own action, and every booking ends in the log, unless it's the logbook that panics. Whatever else your action would have undone, such as connecting a load bank, stays as it is. With a provider inside the unit, that's skipped, or the compiler asks you to move the provider.

## Limits to plan for

- **An outage waits for any action that's running.** While one string's restore hangs, another's discharge can go on for `action_limit` into an outage, which is a minute by default.
- **The shutdown limit doesn't cut off an action that's running.** So `run` can go on for `action_limit` longer, and for the controller's last answers.
- **A restore that's acknowledged but not carried out is only repeated after `action_limit`.** By default, that's longer than a canceled task has, so its string gets just the one try.
- **An action that never waits holds up every string.** If a restore loops, or is stuck in a blocking call, it can use up a canceled task's 5 s before the others have been restored.
- **A report of floating that comes before the start action doesn't fail the booking at once.** The start action is still run. If the string then stays on float, the booking keeps it for the whole duration, and only then fails.
- **After a panic, a test's exhaustion may be missing from the log.** The test may be logged as canceled or shut down, say, though its string gave out.
- **Any loss of mains is a real outage,** however short, unless the controller reports it as a drill.
- **There's no pause between tries,** apart from any recharge. If each try is interrupted as it starts, one step can use up all the retries, so keep their number small.
- **Exhaustion counts when it's heard.** So a good string can fail its test if steps are far apart, or are held up by an action. It doesn't count once the mains has been lost, so a bad string can be missed then.
- **The controller's latest report confirms a restore, even an old one.** If it's slow to report that a string left float, a booking that's stopped at once ends on its restore action's word. The late reports can then fail its next try.
- **A string isn't restored until it's reported floating or recharging.** If the controller says neither during a recharge or an outage, the booking stays open for that long, its restore is repeated, and `run` waits for it.
- **Only a test or a report of exhaustion leaves recharge time owing.** A string that an outage or a drill has partly drained is only recharging if the controller says so. Events carry no time, so a report that's first heard at startup counts, however old it is.
- **Everything is kept only in memory, for one `run`.** After a restart, the bookings are gone, any recharge time that was owed is forgotten, a string that fell short counts as healthy again, and one that was left off float isn't restored. A test that you book again counts as new, so an earlier outage can only hold it, and only if the controller reports that again.
- **No string is restored if the process is killed,** or if a panic outside any unit of work ends it. Each command carries its booking's duration, so give the hardware a timeout somewhat longer than that.

NOTES.md has the rules in detail.

## Testing your program

In a .tests file, `with upstest` provides a fake controller with the strings A, B and C, and a fake logbook (upstest.fakes). Time is simulated, so hours cost next to nothing. The fake reports a restored string floating at once, or recharging if you've called `PowerController.answer_restores_with_recharging()`.

```stet
import tasks
import acme/upstest { BookingId, Logbook, PowerController }

test "an outage drops the test, and the charge still runs" with upstest {
  _ = tasks.all(() => maintain(), () => {
    _ = tasks.sleep(30m)
    PowerController.report(:mains_failed)
    PowerController.report(:mains_on)
  })

  expect Logbook.outcome(BookingId(1)) == :dropped
  expect Logbook.outcome(BookingId(2)) == :completed
}
```

## What's proved, and what's tested

The proofs are about what the scheduler has heard from the controller, and a string's state is whatever was last reported of it. Three things that they rely on are only tested: that each event is heard exactly once, that the right action is run, and that its success or failure is read correctly.

These are proved:
- **Starting.** A booking takes its string only while the mains is on, that string isn't recharging, and at least the configured minimum of other strings are floating, healthy, free of bookings and not recharging. That's judged on an answer that was asked for in the same step, after the latest action had ended.
- **One at a time.** A string never has two started bookings at once.
- **Outages.** After a real outage, no test takes its string until the strings have floated for 24 unbroken hours. In that time, a due test is marked for dropping exactly if the outage came since it was booked, and the controller is answering. It's only tested that the test is then dropped, that the outage is put on the right side of the booking, and that nothing else, such as a drill, is taken for an outage.
- **Recharge time.** A string owes the configured recharge time after each test whose start action was tried, after each report that it's exhausted, and after nothing else. It's then recharging until it has been on float, with the mains on and free of bookings, for that long without a break. Once the time has run out, no other event brings it back. That `recharging_strings()` lists the right strings is only tested.
- **Reasons for waiting.** The reason is `recharging` exactly when a booking can't start, but could if the recharging strings were full, leaving aside the 24 hours. A recharge alone is never given as too few other strings, or as a string that isn't floating. The reason is `recovering` exactly when only the 24 hours hold a test.
- **Completing.** A booking completes only if its isolate and start actions succeeded, and its whole duration was counted while its string was reported off float. That the count begins at the right time is only tested.
- **Failing.** A report that a booking's own string is recharging fails any try that has no outcome yet. That its start action then isn't run is only tested.
- **Falling short.** Once a test has ended as falling short, its string isn't counted as healthy again in that `run` until it has passed a test at least as long. A pass as long as the longest that it failed does clear it. That a string which gives out fails its test is only tested.
- **Retries.** A booking never takes its string more often than once plus its number of retries. It goes back to waiting only if it was interrupted and its string has been restored, and the log then gets no end for it. It's still judged on the outages since it was first booked. It's only tested that it does go back when it should, that a cancel or the shutdown stops that, and that it keeps its id, actions and place.
- **Trying a restore.** `step` doesn't return until the restore of each booking that has ended has been tried. That `cancel` and the shutdown try it, and that it's repeated until it works, is only tested.
- **Confirming a restore.** A booking frees its string only after its restore action has succeeded, and the controller has answered a later request. If that answer has news of the string's float, the latest has to be floating or recharging. If it has none, the report before it has to be one of those, but that's only tested.
- **No forgotten string.** Unless there's a panic, a started booking can only end by freeing its string or by giving up on it. That only the shutdown gives up, and that `run` then fails with `NotRestored`, is only tested.
- **Panics.** If your code panics between its calls to the scheduler, the cleanup knows of exactly the started bookings. What it then does is only tested.
- **Default actions.** Each of the three succeeds only if the controller confirmed its command.

The rest is tested: that bookings do start when they may, their order, interruptions, the other results, cancels (of a booking or of its task), that a slow restore doesn't cost another string its own, that a shutdown judges exhaustion as a cancel does, time limits and the log, including that each booking ends once, however many tries it has. The tests include a comparison with a model on three strings, every minimum on eight, and simulations of a controller whose calls are lost, slow or refused.
