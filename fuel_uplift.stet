// Checks the fuel that a truck pumped into an aircraft against the change on the aircraft's gauges.

pub module
