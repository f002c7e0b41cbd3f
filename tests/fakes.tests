import upstest { BookingId, FakeController, Job, PowerController }

fn job_for(string: Str) -> Job {
  Job { id: BookingId(1), kind: :capacity_test, string, due: Clock.now(), duration: 1h }
}

test "the fake controller reports its state at startup, and then each change"
    with PowerController = FakeController.new(["A"]) {
  expect PowerController.events_after(0) == :events([:mains_on, :floating("A"), :healthy("A")])
  expect PowerController.isolate(job_for("A")) is :done
  expect PowerController.start_discharge(job_for("A")) is :done
  expect PowerController.states["A"] is :discharging
  PowerController.report(:mains_failed)
  expect PowerController.restore(job_for("A")) is :done
  expect PowerController.restore(job_for("A")) is :done
  expect PowerController.events_after(3)
    == :events([:off_float("A"), :mains_failed, :floating("A")])
}

test "the fake controller refuses commands that are out of order" with upstest {
  expect PowerController.start_discharge(job_for("A")) is :refused(_)
  expect PowerController.start_equalize(job_for("A")) is :refused(_)
  expect PowerController.restore(job_for("Z")) is :refused(_)
  expect PowerController.is_all_floating()
  expect PowerController.isolate(job_for("A")) is :done
  expect PowerController.isolate(job_for("A")) is :refused(_)
}

test "the fake controller reports a restored string floating, whoever reported it off float"
    with upstest {
  PowerController.report(:off_float("A"))
  expect PowerController.restore(job_for("A")) is :done
  expect PowerController.events_after(7) == :events([:off_float("A"), :floating("A")])
}
