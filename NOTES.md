# Notes

## Rules that must always hold
1. The load is never left unprotected for maintenance: no booking starts while the mains is off, or while fewer than the minimum of other strings are floating and healthy.
2. A test is dropped, not run, if there's been a real outage since it was booked and the strings haven't since floated for 24 unbroken hours.
3. A string never has two bookings running at once, so never a test and an equalize charge.
4. Every started booking ends with its string back on the float charger, even if the test itself fails.
5. No booking vanishes: each ends once, however many tries it has, and the log says how.
6. A string that fell short never counts as protecting the load until it has passed a test at least as long.
7. "Completed" means that the string was off float for the booking's whole duration.
8. No test starts between a real outage and the end of 24 unbroken hours of float.
9. A recharging string never counts as protecting the load, and no booking starts on it.
10. A string that a test may have discharged, or that's been reported exhausted, is recharging until it has had the whole recharge time, unbroken.
11. A booking never starts more often than once plus its number of retries.
12. A booking's string is restored after every try, before the next one begins.
13. Once the task is canceled, one string's slow restore never keeps another from being restored, or from being logged as restored, so long as it's slow because it waits.
14. A shutdown judges a string's exhaustion by the same rules as a cancel does, however long the restore takes, and even if it never works.

## Other rules
- The minimum is at least 1, and less than the number of strings.
- The mains isn't on, and no string is floating or healthy, until the controller has said so. Events about strings that aren't in the settings are ignored.
- The latest of a string's reports of floating, recharging and off float stands. It's on float if that's either of the first two.
- A string is recharging while the controller says so, or while it owes recharge time. That's zero unless it's set, and can't be negative.
- The recharge time is owed after each try of a test whose start action was tried, however it ended, from when its restore has worked and the try is over. A charge doesn't leave it owing, nor does a try that ended before its start action.
- The whole recharge time is also owed from each report that a string is exhausted, whatever drained it. If a booking has the string, it's listed as recharging at once, but the time only runs once that try is over. Owing it changes neither that booking's result nor the string's health.
- The recharge time runs out once the string has been on float, with the mains on, for that long without a break. It's counted as the 24 hours are. An outage, a drill or that string going off float starts it again, but doesn't bring it back once it has run out.
- A booking's own string has to be floating and not recharging, but needn't be healthy.
- A booking waits with the reason `recharging` if it could start were the recharging strings full, leaving aside the 24 hours after an outage. Otherwise its reason is the one that it would have if they were full. Being full wouldn't put a string on float, or make it healthy.
- Due bookings are tried earliest first, and ties in the order they were booked. One that can't start waits for as long as it takes, and doesn't hold up the others. Each of its reasons is logged once for each try.
- A test is only dropped once it's due, and not while the controller is silent. An equalize charge is never dropped.
- A due test that was booked after an outage isn't dropped for it, but waits until the strings have floated for 24 unbroken hours. That reason, `recovering`, is logged only when nothing else holds the test. A drill alone holds nothing, and charges aren't held.
- A test that's booked while the controller is silent counts any outage that hadn't been heard of yet.
- A real outage is any loss of mains, however short, that the controller doesn't report as a drill. One that's still going on when a test is booked counts as happening since.
- All the strings have to float over the same 24 hours. Those needn't be the latest 24: once the strings have recovered, only another real outage undoes that. A string that's reported floating counts for them, even if it still owes recharge time.
- A drill, a booking, or any string being reported off float or recharging starts the 24 hours again. They're counted from when the scheduler heard that all was floating, and setting the clock doesn't change them, or a booking's duration.
- A running booking is interrupted by an outage, a drill, too few other strings (even if that's because one is recharging), or a single request for events that the controller doesn't answer, unless that was made during a restore, or to check one. While any booking's action is running, that has to wait, even in an outage, but the string's restore is always tried in the step that hears of it.
- A booking has no retries unless they're set, and a negative number is refused at booking.
- A booking that's interrupted with a retry left doesn't end. Once its string is restored, it uses up a retry, is logged as `retrying` with the reason for the interruption, and waits again. No other outcome is retried, so neither is an interrupted test that turns out to have fallen short.
- A booking that waits again keeps its id, its actions, its due time and its place among ties, and any outage since it was first booked counts against it. It starts as soon as it can, even in the same step, from its isolate action and for its whole duration.
- A test that a real outage interrupts is never tried again. If it has a retry left, it's logged as `retrying`, and is then dropped.
- A booking with a retry left that's canceled or shut down after its interruption, but before its string is restored, isn't tried again, and ends as interrupted. Its task's cancel counts as a shutdown. That `cancel` returns true, but a second one returns false, as does one of an interrupted booking with no retry left.
- A booking fails at once if its string is reported recharging after it has been taken, even before that has left float, and its start action isn't run if it hasn't been. A try that has already ended, as by an interruption, keeps its outcome, since that's also how a restore is reported.
- A booking whose isolate or start action is cut off because its task was canceled ends as shut down, and not as failed.
- A test or a charge completes if its string stays off float for the whole duration, which is counted from when the work has begun and the string has been heard to be off float. It ends as failed as soon as the string is reported back on float during that count, or if the count hasn't begun a whole duration after the start action.
- A test that completes has passed. It falls short if the string is reported exhausted before the scheduler has passed it, even if that's first heard of after its time was up. Exhaustion doesn't count once the mains has been lost, since the load may have drained the string. A charge never falls short, or changes a string's health.
- A test that was canceled, interrupted or shut down, or that failed, still falls short if its string is reported exhausted before that try is over. That's unless the mains was lost first, or the string was heard to last its duration. After a panic, its exhaustion may be missing from the log.
- While such a test could still fall short, the controller is asked for events every second during any restore and throughout the shutdown, and once more before `run` gives up on the string. So the test's time ends when its exhaustion is heard, and not when its restore works.
- A string that fell short isn't healthy, whatever the controller says, until it passes a test whose duration is at least that of the longest it has failed since it was last cleared. That's the duration that was booked, and not how long the string lasted. A shorter pass is still logged as completed.
- A restore has only worked once its action has succeeded, and the controller's latest report of the string is that it's floating or recharging. If that isn't so within `action_limit` of the action's end, the restore has failed. The report needn't be a new one, since a string that never left float gets no other.
- A booking ends, and its result is logged, without waiting for its string to recharge. That goes for the shutdown and a panic too.
- A restore that has failed is logged, and repeated at each step. Until it works, the booking isn't over and its string doesn't count as floating.
- A canceled task starts nothing, and gives no reasons for waiting. Its steps log only the ends of its bookings, and any restore that fails on the way there.
- At its end, `run` repeats a restore that has failed until it works. It only gives up once `shutdown_limit` has passed and the actions and requests under way have ended, or 5 s after its task is canceled, and then fails with `NotRestored`.
- In the shutdown, and once the task is canceled, a restore that has failed is repeated every second, and one whose action succeeded is checked as often, even while another's is running. A string that's restored meanwhile is logged once the others' running actions have ended. Until the task is canceled, those repeats pause after each `action_limit` to let that happen.
- If the task is canceled before or during any restore, even in `cancel`, every running booking is shut down at once.
- After a panic in the caller's code, a string gets the controller's `restore`, in place of its booking's own action.
- After a panic, a booking that had no outcome yet ends as shut down. One whose string isn't reported on float within 5 s is logged as abandoned, whatever `shutdown_limit` is.
- Bookings and their results are kept only in memory. After a restart, a string that fell short counts as healthy again, any recharge time that was owed is forgotten, and a string that was left off float isn't restored. A test that's booked again counts as new, so an outage from before the restart doesn't drop it, and only holds it if the controller reports that outage again.
