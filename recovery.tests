// Whether an outage is outstanding after periods of these conditions and lengths, for a mark that's
// taken after the first few of them.
fn is_outstanding(marked_after: Int, periods: [(Condition, Duration)]) -> Bool {
  var recovery = Recovery.new(), mark = recovery.mark(), start = Clock.monotonic()
  for index, (condition, length) in periods {
    recovery.record(Period { start, end: start + length, condition })
    start += length
    if index < marked_after { mark = recovery.mark() }
  }

  recovery.has_unrecovered_outage(mark)
}

test "only a real outage after the mark counts" {
  expect not is_outstanding(0, [])
  expect not is_outstanding(0, [(:unsettled, 1h)])
  expect is_outstanding(0, [(:real_outage, 1ms)])
  expect not is_outstanding(1, [(:real_outage, 1h), (:all_floating, 1h)])
  expect is_outstanding(1, [(:real_outage, 1h), (:real_outage, 1h)])
}

test "recovery takes exactly 24 hours" {
  expect is_outstanding(0, [(:real_outage, 1h), (:all_floating, 24h - 1us)])
  expect not is_outstanding(0, [(:real_outage, 1h), (:all_floating, 24h)])
  expect not is_outstanding(0, [(:real_outage, 1h), (:all_floating, 12h), (:all_floating, 12h)])
}

test "a break in the float starts the 24 hours again" {
  break_in_float = each(Condition.unsettled, Condition.real_outage)
  expect is_outstanding(0, [
    (:real_outage, 1h),
    (:all_floating, 23h),
    (break_in_float, 1s),
    (:all_floating, 23h),
  ])
}

test "only another real outage undoes a recovery" {
  expect not is_outstanding(0, [(:real_outage, 1h), (:all_floating, 24h), (:unsettled, 1h)])
  expect is_outstanding(0, [(:real_outage, 1h), (:all_floating, 24h), (:real_outage, 1h)])
}
