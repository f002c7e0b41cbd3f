// Schedules capacity tests and equalize charges for the parallel battery strings of one UPS.

pub module
