import ./job { BookingId, Kind }

// Three healthy strings on float, of which two have to protect the load.
fn quiet_plant(recharge_time: Duration = 0s) -> Plant {
  names: List<Text> = ["A", "B", "C"]
  var plant = Plant.new(names, 2, recharge_time, Clock.monotonic())
  plant.poll([:mains_on] + names.flat_map(name => [Event.floating(name), :healthy(name)].list()))
  plant
}

// Hears one answer from the controller, some time after the one before.
fn Plant.poll(edit self, events: [Event], after: Duration = 1s) {
  for event in events { @hear(event) }
  now = @period_start + after
  @catch_up(now, now)
}

test "nothing is assumed until the controller says it" {
  var plant = Plant.new(["A", "B"], 1, 0s, Clock.monotonic())
  expect plant.danger_without("A") == :controller_silent
  plant.poll([])
  expect plant.danger_without("A") == :no_mains
  plant.poll([:mains_on, :floating("B")])
  expect plant.danger_without("A") == :too_few_floating
  plant.poll([:healthy("B")])
  expect plant.danger_without("A") is none
  plant.lose_touch()
  expect plant.danger_without("A") == :controller_silent
}

test "a string only protects the load while it's floating and healthy" {
  var plant = quiet_plant()
  trouble = each(Event.off_float("B"), :recharging("B"), :unhealthy("B"))
  plant.poll([trouble, :floating("Z"), :healthy("Z")])
  expect plant.danger_without("A") == :too_few_floating
  expect plant.danger_without("B") is none
}

test "no string can be spared in an outage or a drill" {
  var plant = quiet_plant()
  plant.poll([each(Event.mains_failed, Event.drill_began)])
  expect plant.danger_without("A") == :no_mains
}

test "an outage counts even if it's over by the next answer, and a drill doesn't" {
  var plant = quiet_plant()
  mark = plant.mark()
  plant.poll([:drill_began, :mains_on])
  expect not plant.recovery.has_unrecovered_outage(mark)
  plant.poll([:mains_failed, :mains_on])
  expect plant.recovery.has_unrecovered_outage(mark)
}

test "an outage that's still going on at the mark counts, even if a drill is reported in it" {
  var plant = quiet_plant()
  plant.poll([:mains_failed, :drill_began])
  mark = plant.mark()
  plant.poll([:mains_on])
  expect plant.recovery.has_unrecovered_outage(mark)
}

test "one string's moment off float or recharging, or a drill, starts the 24 hours again" {
  var plant = quiet_plant()
  mark = plant.mark()
  plant.poll([:mains_failed, :mains_on])
  plant.poll([], 23h)
  trouble = each(Event.off_float("C"), :recharging("C"), :drill_began)
  plant.poll([trouble, :floating("C"), :mains_on], 2h)
  plant.poll([], 23h)
  expect plant.recovery.has_unrecovered_outage(mark)
  plant.poll([], 1h)
  expect not plant.recovery.has_unrecovered_outage(mark)
}

test "the time that the controller takes to answer doesn't lengthen a float" {
  var plant = quiet_plant()
  mark = plant.mark()
  start = plant.period_start
  plant.hear(:mains_failed)
  plant.hear(:mains_on)
  plant.catch_up(start, start + 5s)
  plant.catch_up(start + 24h + 4s, start + 24h + 9s)
  expect plant.recovery.has_unrecovered_outage(mark)
  plant.poll([])
  expect not plant.recovery.has_unrecovered_outage(mark)
}

fn job_for(string: Str, kind: Kind = :capacity_test) -> Job {
  Job { id: BookingId(1), kind, string, due: Clock.now(), duration: 1h }
}

test "a string that's been taken can't be taken again, and doesn't protect the load" {
  var plant = quiet_plant()
  mark = plant.mark()
  off_float = plant.take_off_float(job_for("A"), mark)
  plant.poll([:floating("A")])
  expect plant.verdict(job_for("A", each(Kind.all)), mark) == :wait(:string_busy)
  expect plant.verdict(job_for("B"), mark) == :wait(:too_few_floating)
  plant.put_back(off_float, may_be_discharged: false)
  expect plant.verdict(job_for(each("A", "B")), mark) == :start
}

test "a booking's own string has to be floating, but needn't be healthy" {
  var plant = quiet_plant()
  plant.poll([:unhealthy("A")])
  expect plant.verdict(job_for("A"), plant.mark()) == :start
  plant.poll([:off_float("A")])
  expect plant.verdict(job_for("A"), plant.mark()) == :wait(:string_not_floating)
}

test "an outage drops only tests, and only those that were booked before it ended" {
  var plant = quiet_plant()
  mark = plant.mark()
  plant.poll([:mains_failed])
  expect plant.verdict(job_for("A"), mark) == :drop
  expect plant.verdict(job_for("A", :equalize_charge), mark) == :wait(:no_mains)
  plant.poll([:mains_on])
  expect plant.verdict(job_for("A"), mark) == :drop
  expect plant.verdict(job_for("A", :equalize_charge), mark) == :start
  expect plant.verdict(job_for("A"), plant.mark()) == :wait(:recovering)
  plant.lose_touch()
  expect plant.verdict(job_for("A"), mark) == :wait(:controller_silent)
}

test "taking a string breaks the float, even if the controller never mentions it" {
  var plant = quiet_plant()
  mark = plant.mark()
  plant.poll([:mains_failed, :mains_on])
  off_float = plant.take_off_float(job_for("A", :equalize_charge), mark)
  plant.put_back(off_float, may_be_discharged: false)
  plant.poll([], 24h)
  expect plant.verdict(job_for("B"), mark) == :drop
}

test "the time that the controller takes to answer doesn't shorten a recharge" {
  var plant = quiet_plant(recharge_time: 10h)
  start = plant.period_start
  off_float = plant.take_off_float(job_for("A"), plant.mark())
  plant.put_back(off_float, may_be_discharged: true)
  plant.catch_up(start + 2h, start + 2h + 5s)
  plant.catch_up(start + 12h + 5s - 1us, start + 12h + 9s)
  expect plant.is_recharging("A")
  plant.catch_up(start + 12h + 9s, start + 12h + 9s)
  expect not plant.is_recharging("A")
}
