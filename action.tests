import runs
import sim
import ./job { BookingId }

type Behavior = works | refuses | hangs | panics

fn behave(behavior: Behavior) {
  match behavior {
    :works => _ = tasks.sleep(59s)
    :refuses => fail ActionFailed { reason: "the breaker is stuck" }
    :hangs => _ = tasks.sleep(forever)
    :panics => panic("a bug in the action")
  }
}

fn problem_with(behavior: Behavior) -> Text? {
  job = Job { id: BookingId(1), kind: :capacity_test, string: "A", due: Clock.now(), duration: 1h }
  runs.keeping(() => attempt(_ => behave(behavior), job, 1m))
}

test "an action that fails, hangs or panics is reported" {
  sim.allow_panics(1)
  expect problem_with(:works) is none
  expect problem_with(:refuses) == "the breaker is stuck"
  expect problem_with(:hangs) == "it was cut short"
  expect problem_with(:panics) == "the work panicked"
}
