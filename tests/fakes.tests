import upstest { BookingId, FakeController, Job, PowerController }

fn job_for(string: Str) -> Job {
  Job { id: BookingId(1), kind: :capacity_test, string, due: Clock.now(), duration: 1h }
}

test "the fake controller reports its state at startup, and then each change"
    with PowerController = FakeController.new(["A"]) {
  expect PowerController.events_after(0) == :events([:mains_on, :floating("A"), :healthy("A")])
  expect PowerController.isolate(job_for("A")) is :done
  expect PowerController.start_discharge(job_for("A")) is :done
  expect PowerController.states["A"] is :discharging
  PowerController.report(:mains_failed)
  expect PowerController.restore(job_for("A")) is :done
  expect PowerController.restore(job_for("A")) is :done
  expect PowerController.events_after(3)
    == :events([:off_float("A"), :mains_failed, :floating("A")])
}

test "the fake controller refuses commands that are out of order" with upstest {
  expect PowerController.start_discharge(job_for("A")) is :refused(_)
  expect PowerController.start_equalize(job_for("A")) is :refused(_)
  expect PowerController.restore(job_for("Z")) is :refused(_)
  expect PowerController.is_all_floating()
  expect PowerController.isolate(job_for("A")) is :done
  expect PowerController.isolate(job_for("A")) is :refused(_)
}

test "the fake controller reports a restored string floating, whoever reported it off float"
    with upstest {
  PowerController.report(:off_float("A"))
  expect PowerController.restore(job_for("A")) is :done
  expect PowerController.events_after(7) == :events([:off_float("A"), :floating("A")])
}

type Move = isolate | discharge | restore | report(Bool) | report_recharging

test "after any command that it obeys, the fake's latest report of the string is true" (
  moves: List<Move>,
  is_recharging: Bool,
) with upstest {
  if is_recharging { PowerController.answer_restores_with_recharging() }
  job = job_for("A")
  for move in moves {
    is_obeyed = match move {
      :isolate => PowerController.isolate(job) is :done
      :discharge => PowerController.start_discharge(job) is :done
      :restore => PowerController.restore(job) is :done
      :report(is_floating) => {
        PowerController.report(if is_floating { :floating("A") } else { :off_float("A") })
        false
      }
      :report_recharging => {
        PowerController.report(:recharging("A"))
        false
      }
    }

    if not is_obeyed { continue }
    :events(events) = PowerController.events_after(0) else panic("the fake always answers")
    latest =
      events.last_where(event => event is :floating("A") | :recharging("A") | :off_float("A"))
    expect (latest is some(:floating(_))) == (move is :restore and not is_recharging)
    expect (latest is some(:recharging(_))) == (move is :restore and is_recharging)
  }
}
