# upstest

A Stet package that schedules capacity tests and equalize charges for the parallel battery strings of one UPS.
