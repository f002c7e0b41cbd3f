# Reviews

## 2027-01-07, of e412e6c

Tried, in tests and a caller that weren't committed:
- 1,500 random runs with retries, cancels and slow or failing actions, while another task reported drills, outages, bad health and exhaustion, and made requests fail. No rule was broken.
- Shutdowns, canceled tasks and panics with a stuck restore, reports during each action, a second `run`, `forever` as a time, and the largest number of retries.
- README.md's first example and its test, from another project. As a built program: an action that panics or spins, signals, a string's name with a newline, 30 million steps (12 s and 14 MB), and a panic with 100,000 bookings waiting, which all ended in the log.

### Bugs
Each uses the fake controller, a minimum of 2, a `poll_interval` of a minute, and a 2-hour test of A that starts at 0:00.

**1. A discharge is started on a string that has been reported back on float.**
- Input: the isolate action is `upstest.isolate(job)` and then `PowerController.report(:floating("A"))`, so A is reported off float and then floating. The start action succeeds and reports nothing. A test of B is due too.
- Right answer: A's test fails at 0:00. NOTES.md says that it "ends as failed as soon as the string is reported back on float", and it does if that report comes during the start action.
- What happened: both reports were heard, and the start action was then run anyway. A wasn't restored until 2:00, when it failed with "the string was found on float at the end of its discharge". B waited until then.

**2. In a shutdown, a string that outlasts its test is logged as falling short.**
- Input: `body` returns at 1:00. Until 4:00 the restore action succeeds but does nothing, and from then on it calls `upstest.restore`. Another task reports A exhausted at 3:00.
- Right answer: `ended(shut_down)`. NOTES.md says that a stopped test doesn't fall short if "the string was heard to last its duration", and the controller was answering all along. With a `cancel` at 1:00 in place of the shutdown, it does end as canceled.
- What happened: `ended(fell_short(10800.368s))`, so the log fails a string that lasted 3 hours of a 2-hour test. If the action fails until 4:00 instead, the log says that it lasted 4 hours.

**3. In a shutdown that gives up on a string, its failed test is lost.**
- Input: `shutdown_limit` is 30 minutes, the restore action always fails, and `body` returns at 1:00. A is reported exhausted at 1:10.
- Right answer: `abandoned(fell_short(…))`. NOTES.md says that a test that was shut down "still falls short if its string is reported exhausted before that try is over".
- What happened: `abandoned(shut_down)` at 1:30, and nothing in the log says that A gave out. It's the same if A is reported exhausted just before `body` returns, unless there's a step in between.

### For the owner to decide
README.md or NOTES.md allows each of these, but they could hurt a site. The worst are first.
1. **Should a string that an outage or a drill has drained count as protecting the load?** With a `recharge_time` of 10 hours, the mains was off for 2 hours, and B and C were reported exhausted but never off float or recharging. A charge took A the moment that the mains was back.
2. **Should the examples handle an ordinary stop?** Ctrl-C or SIGTERM in mid-test ends the program with no restore, and no end in the log. README.md only warns of a process that's "killed". Inside `sockets.until_signal`, SIGTERM did restore the strings.
3. **Should a new `run` forget a failed test?** A fell short at 0:10. A second `run` at 0:20 started B's test at once, counting on A, despite a `recharge_time` of 10 hours.
4. **Should an old report confirm a restore?** A's test was canceled before the controller had reported A off float, and its restore action only claimed to work. B's discharge began at once, and went on until that report came.
5. **Is 5 s enough for a canceled task?** A restore that takes 8 s was cut off, and A was left discharging, with `NotRestored`. README.md's advice to use `tasks.uncanceled` works.
6. **Should an outage wait for another string's action?** While A's restore hung, B went on discharging for about a minute into an outage.
7. **Should a test be retried with no recharge time?** One lost answer at 1:59 restarted A's discharge at once. When A gave out 10 minutes later, it was logged as falling short after 10 minutes, and B's test was held.
8. **Should there be a pause between tries?** With 100 retries, and C briefly unhealthy at each isolation, one step isolated and restored A 101 times.

Also seen, though no page mentions them:
- README.md's example of a custom `start` connects a load bank, and has no `restore` to disconnect it.
- Each `book` waits for any restore that hangs, so 50 calls took 50 minutes.

## 2027-01-07, second review, of 95d71d3

The code hasn't changed since the review above, whose bugs and questions are still open. This one looked mostly at how one booking's trouble affects another's string.

Tried, in tests and programs that weren't committed:
- A canceled task, SIGTERM, a panic and `shutdown_limit`, each with a restore that hangs, is lost or is confirmed late. In a built program, a restore that hangs, spins, panics or is refused beside a good one.
- These all worked: actions with timeouts of their own, one that goes on polling after a cancel, a cancel after an earlier deadline, a lost answer during `book`, a provider inside another, two UPSes at once, 1,500 bookings that are due together, and a week of 1 s steps.

### Bugs
Each uses the fake controller and 2-hour tests that start at 0:00, unless it says otherwise. In the first two, the minimum is 1, and A and B are tested together.

**1. If the task is canceled during one string's slow restore, another string is never sent its restore.**
- Input: `poll_interval` is 1 s. A's test lasts an hour, and its restore action waits 30 s and fails, as when the controller doesn't answer. B's actions are the defaults, and work at once. The task is canceled at 1:30.
- Right answer: B is restored, and `NotRestored` names only A. That's rule 4 of NOTES.md, and it's what happens if the cancel comes at 0:30. README.md only warns that a restore which itself takes over 5 s is cut off.
- What happened: the controller never got `restore` for B, which was left discharging. The log says that "the power controller didn't confirm it", and then `abandoned(shut_down)`, and `NotRestored` names A and B.
- It's the same if A's restore just takes 8 s, and the cancel comes 2 s into it. It was also seen in a built program with only default actions, on SIGTERM inside `sockets.until_signal`. Calling `run` inside `tasks.uncanceled` avoids it.

**2. In a canceled task, a restore that hangs leaves the other strings just one try, and one check.**
- Input: A's restore action hangs, and the controller refuses B's restore once. The task is canceled at 1:00, while both are discharging.
- Right answer: B's restore is repeated, and works. NOTES.md says that `run` "repeats a restore until it works", for 5 s after a cancel. It does so if A's restore fails at once in place of hanging.
- What happened: B wasn't sent a second restore, and was left discharging, with `abandoned(shut_down)`.
- If B's restore works, and B is reported floating half a second later, it's still logged as abandoned and named in `NotRestored`.

**3. After a panic, a test that fell short is logged as canceled or shut down.**
- Input: the minimum is 2, and `run` is inside `tasks.isolated`. A is reported exhausted at 1:00:15. At 1:00:30, with no step in between, `body` cancels the test, whose restore succeeds but isn't yet reported. Then `body` panics.
- Right answer: `ended(fell_short(…))`, as it is without the panic. NOTES.md says that a canceled test "still falls short if its string is reported exhausted before that try is over", and the scheduler had been given that report during `cancel`.
- What happened: `ended(canceled)`, and nothing in the log says that A gave out.
- Without the `cancel`, it's `ended(shut_down)` after a panic, and `fell_short` if `body` returns. NOTES.md can be read either way on that, since it also says that after a panic "a booking that had no outcome yet ends as shut down".

### For the owner to decide
README.md or NOTES.md allows each of these, or doesn't mention it, but they could hurt a site. The worst are first.
1. **Should a lost restore be repeated sooner than `action_limit`?** The controller answered `done` once, and did nothing. In a canceled task, that was the only try, and A was left discharging, though after a panic it's repeated in a second. With an `action_limit` of `forever`, a 2-hour test discharged for 48 hours, with nothing logged until the shutdown.
2. **Should a string that's known to be exhausted wait for another booking's start action?** A was reported exhausted during B's 50 s isolate action. The scheduler heard that, then began B's 50 s start action, and only afterward restored A, 95 s after the report.
3. **Should `shutdown_limit` cut off a restore that hangs?** With a limit of 10 s, `run` took a minute to fail with `NotRestored`. With an `action_limit` of `forever`, it was still waiting 99 hours later.
4. **Should a logbook be able to wait?** The log is the only record of a result, but the compiler refuses a provider that calls `io.append_lines`, since `record` can't wait. That rules out a database too, unless the provider queues its entries for another task.

Also seen:
- README.md says to book whatever other tasks have queued, but a `Booking` can't be kept in shared state, or built before `run`. Callers need a record of their own for that.
- The fake logbook's `outcome` is none for an abandoned booking, as if that hadn't ended.
