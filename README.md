# fuel_uplift

A Stet package that checks the fuel a truck pumped into an aircraft against the change on the aircraft's gauges.
