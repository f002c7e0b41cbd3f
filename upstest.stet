// Schedules capacity tests and equalize charges for the parallel battery strings of one UPS.

pub module

part controller

import ./job as jobs
import ./plant

pub type BookingId = jobs.BookingId
pub type Kind = jobs.Kind
pub type Job = jobs.Job
pub type Event = plant.Event
