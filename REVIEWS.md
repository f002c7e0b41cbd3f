# Reviews

## 2027-01-07, of e412e6c

Tried, in tests and a caller that weren't committed:
- 1,500 random runs with retries, cancels and slow or failing actions, while another task reported drills, outages, bad health and exhaustion, and made requests fail. No rule was broken.
- Shutdowns, canceled tasks and panics with a stuck restore, reports during each action, a second `run`, `forever` as a time, and the largest number of retries.
- README.md's first example and its test, from another project. As a built program: an action that panics or spins, signals, a string's name with a newline, 30 million steps (12 s and 14 MB), and a panic with 100,000 bookings waiting, which all ended in the log.

### Bugs
Each uses the fake controller, a minimum of 2, a `poll_interval` of a minute, and a 2-hour test of A that starts at 0:00.

**1. A discharge is started on a string that has been reported back on float.**
- Input: the isolate action is `upstest.isolate(job)` and then `PowerController.report(:floating("A"))`, so A is reported off float and then floating. The start action succeeds and reports nothing. A test of B is due too.
- Right answer: A's test fails at 0:00. NOTES.md says that it "ends as failed as soon as the string is reported back on float", and it does if that report comes during the start action.
- What happened: both reports were heard, and the start action was then run anyway. A wasn't restored until 2:00, when it failed with "the string was found on float at the end of its discharge". B waited until then.

**2. In a shutdown, a string that outlasts its test is logged as falling short.**
- Input: `body` returns at 1:00. Until 4:00 the restore action succeeds but does nothing, and from then on it calls `upstest.restore`. Another task reports A exhausted at 3:00.
- Right answer: `ended(shut_down)`. NOTES.md says that a stopped test doesn't fall short if "the string was heard to last its duration", and the controller was answering all along. With a `cancel` at 1:00 in place of the shutdown, it does end as canceled.
- What happened: `ended(fell_short(10800.368s))`, so the log fails a string that lasted 3 hours of a 2-hour test. If the action fails until 4:00 instead, the log says that it lasted 4 hours.

**3. In a shutdown that gives up on a string, its failed test is lost.**
- Input: `shutdown_limit` is 30 minutes, the restore action always fails, and `body` returns at 1:00. A is reported exhausted at 1:10.
- Right answer: `abandoned(fell_short(…))`. NOTES.md says that a test that was shut down "still falls short if its string is reported exhausted before that try is over".
- What happened: `abandoned(shut_down)` at 1:30, and nothing in the log says that A gave out. It's the same if A is reported exhausted just before `body` returns, unless there's a step in between.

### For the owner to decide
README.md or NOTES.md allows each of these, but they could hurt a site. The worst are first.
1. **Should a string that an outage or a drill has drained count as protecting the load?** With a `recharge_time` of 10 hours, the mains was off for 2 hours, and B and C were reported exhausted but never off float or recharging. A charge took A the moment that the mains was back.
2. **Should the examples handle an ordinary stop?** Ctrl-C or SIGTERM in mid-test ends the program with no restore, and no end in the log. README.md only warns of a process that's "killed". Inside `sockets.until_signal`, SIGTERM did restore the strings.
3. **Should a new `run` forget a failed test?** A fell short at 0:10. A second `run` at 0:20 started B's test at once, counting on A, despite a `recharge_time` of 10 hours.
4. **Should an old report confirm a restore?** A's test was canceled before the controller had reported A off float, and its restore action only claimed to work. B's discharge began at once, and went on until that report came.
5. **Is 5 s enough for a canceled task?** A restore that takes 8 s was cut off, and A was left discharging, with `NotRestored`. README.md's advice to use `tasks.uncanceled` works.
6. **Should an outage wait for another string's action?** While A's restore hung, B went on discharging for about a minute into an outage.
7. **Should a test be retried with no recharge time?** One lost answer at 1:59 restarted A's discharge at once. When A gave out 10 minutes later, it was logged as falling short after 10 minutes, and B's test was held.
8. **Should there be a pause between tries?** With 100 retries, and C briefly unhealthy at each isolation, one step isolated and restored A 101 times.

Also seen, though no page mentions them:
- README.md's example of a custom `start` connects a load bank, and has no `restore` to disconnect it.
- Each `book` waits for any restore that hangs, so 50 calls took 50 minutes.
