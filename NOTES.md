# Notes

## Rules that must always hold
1. The load is never left unprotected for maintenance: no booking starts while the mains is off, or while fewer than the minimum of other strings are floating and healthy.
2. No test starts between a real outage and the end of 24 unbroken hours of float. One that falls due then is dropped if the outage came since it was booked.
3. A string never has two bookings running at once, so never a test and an equalize charge.
4. Every try of a booking ends with its string back on the float charger, before the next try begins, and even if the test itself fails.
5. No booking vanishes: each ends once, however many tries it has, and the log says how.
6. A booking never starts more often than once plus its number of retries.
7. "Completed" means that the string was off float for the booking's whole duration.
8. A string that fell short never counts as protecting the load until it has passed a test at least as long.
9. A recharging string never counts as protecting the load, and no booking starts on it. One that a test may have discharged, or that's been reported exhausted, is recharging until it has had the whole recharge time, unbroken.
10. Once the task is canceled, one string's slow restore never keeps another from being restored, or from being logged as restored, so long as it's slow because it waits.
11. A shutdown judges a string's exhaustion by the same rules as a cancel does, however long the restore takes, and even if it never works.

## Other rules
These are the ones that neither SPEC.md nor README.md gives.

### Settings and reports
- The minimum is at least 1, and less than the number of strings. A negative recharge time is refused, and so is a booking with negative retries.
- The mains isn't on, and no string is floating or healthy, until the controller has said so. Events about strings that aren't in the settings are ignored.
- The 24 hours and a recharge time are counted from when the scheduler heard that they could begin. Setting the clock doesn't change them, or a booking's duration.

### Starting and waiting
- A booking's own string has to be floating, but needn't be healthy.
- Due bookings are tried earliest first, and ties in the order they were booked. One that can't start waits for as long as it takes, and doesn't hold up the others.
- Each reason for waiting is logged once for each try. Unless it's `recharging` or `recovering`, it's the reason that the booking would have if the recharging strings were full, which wouldn't put a string on float or make it healthy.

### Outages
- A test that's booked while the controller is silent counts any outage that hadn't been heard of yet.
- All the strings have to float over the same 24 hours. Those needn't be the latest 24: once the strings have recovered, only another real outage undoes that. A string that's reported floating counts for them, even if it still owes recharge time.

### Results
- A booking's duration is counted from when the work has begun and the string has been heard to be off float. The booking fails as soon as the string is reported back on float during that count, or if the count hasn't begun a whole duration after the start action.
- A test that completes has passed. It falls short if exhaustion is heard before the scheduler has passed it, even after its time was up. A charge never falls short, or changes a string's health.
- While a stopped test could still fall short, the controller is asked for events every second during any restore and throughout the shutdown, and once more before `run` gives up on the string. So the test's time ends when its exhaustion is heard, and not when its restore works.
- The controller can't clear a string that fell short. The pass that does is measured against the duration that was booked, and not how long the string lasted. A shorter pass is still logged as completed.

### Recharge time and retries
- A string's recharge time only runs from when the try that has it is over, however that ended. But one that's reported exhausted during its booking is listed as recharging at once. Owing the time changes neither the booking's result nor the string's health. No booking's end waits for a recharge, even in the shutdown or after a panic.
- A retry keeps the booking's due time, and may start in the step that restored its string. Until that restore, the booking is listed as started, and the `cancel` that stops its retry returns true. A second one returns false, as does one of an interrupted booking with no retry left. An interrupted test that turns out to have fallen short isn't retried, and one that an outage interrupted is logged as `retrying` before it's dropped.

### Restores and stopping
- A request for events that goes unanswered interrupts no booking if it was made during a restore, or to check one.
- A restore has failed if its string isn't reported on float within `action_limit` of the action's end. One that has failed is repeated at each step, and until it works, its string doesn't count as floating. In the shutdown, and once the task is canceled, it's repeated every second, and one whose action succeeded is checked as often, even while another's is running. A string that's restored meanwhile is logged once the others' running actions have ended. Until the task is canceled, the repeats pause after each `action_limit` to let that happen.
- A task's cancel counts as a shutdown. The task starts nothing, gives no reasons for waiting, and logs only the ends of its bookings and any restore that fails on the way there. If it's canceled before or during any restore, even in `cancel`, every running booking is shut down at once. One whose isolate or start action it cuts off ends as shut down, and not as failed.
- After a panic, a booking that had no outcome yet ends as shut down. One whose string isn't reported on float within 5 s is logged as abandoned, whatever `shutdown_limit` is.
