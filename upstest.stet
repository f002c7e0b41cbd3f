// Schedules capacity tests and equalize charges for the parallel battery strings of one UPS.

pub module

part booking, controller, logbook, scheduler, settings

import runs
import ./job as jobs
import ./plant as plants { Plant }
import ./recovery { Mark }

pub type BookingId = jobs.BookingId
pub type Kind = jobs.Kind
pub type Job = jobs.Job
pub type Event = plants.Event
