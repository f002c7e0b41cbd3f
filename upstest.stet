// Schedules capacity tests and equalize charges for the parallel battery strings of one UPS.

pub module

part booking, controller, logbook, panics, peeking, restoring, running, scheduler, settings

import runs
import tasks
import ./action { attempt }
import ./event
import ./job as jobs
import ./overheard { Overheard }
import ./plan { Plan }
import ./plant as plants { Plant }
import ./round { Round, Turns }
import ./started as started_bookings { Started }

pub type BookingId = jobs.BookingId
pub type Kind = jobs.Kind
pub type Job = jobs.Job
pub type Event = event.Event
pub type Action = action.Action
pub type ActionFailed = action.ActionFailed
pub type Outcome = started_bookings.Outcome
pub type Obstacle = plants.Obstacle

// Nothing else may decide that a string is back on float.
claim never uses Started.confirm_restore except [Restorer.take_turn]

// Nor that it has passed or failed a test.
claim never uses Plant.record_test except [Started.finish]

// Nor give it back without saying whether it may have been discharged.
claim never uses Plant.put_back except [Started.finish]

// A booking only gets its retries once, and only takes a string by using a try.
claim never uses Plan.new except [Scheduler.book]
claim never uses Plant.take_off_float except [Scheduler.start]
