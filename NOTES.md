# Notes

## Open questions about the spec
- **Should a test that's booked just after an outage wait for 24 hours of float too?** The spec only drops tests that were booked before the outage, so this one runs as soon as the strings are floating.
- **What is a "real" outage?** Here it's any loss of mains, however short, that the controller doesn't report as a drill. One that's still going on when a test is booked counts as happening since.
- **Which strings have to float for 24 hours?** Here it's all of them, over the same 24 hours. Those needn't be the latest 24: once the strings have recovered, only another real outage undoes that.

## Rules that must always hold
1. The load is never left unprotected for maintenance: no booking starts while the mains is off, or while fewer than the minimum of other strings are floating and healthy.
2. A test is dropped, not run, if there's been a real outage since it was booked and the strings haven't since floated for 24 unbroken hours.
3. A string never has two bookings running at once, so never a test and an equalize charge.
4. Every started booking ends with its string restored to float, even if the test itself fails.
5. No booking vanishes: each ends once, and the log says how.
