# Notes

## Open questions about the spec
None.

## Rules that must always hold
1. The litres uplifted are the after reading minus the before reading, modulo the totalizer's range. A totalizer that rolls over loses no fuel and invents none.
2. At one density and temperature, more litres never come to fewer kilograms. The same litres never weigh more when the fuel is warmer.
3. No uplift is passed or flagged, by any route and even if it was saved, unless that truck's meter gave a whole and possible reading, with a density from 600 to 1,000 kg/m³ and a temperature from -60 to 70 °C. Those limits refuse no reading that's inside them, whatever its corrected density. The figures that are compared are what the reading comes to. With `reading.uplift()` and `compare`, the caller vouches for whose reading it is.
4. A discrepancy is raised exactly when the metered fuel and the expected uplift differ, either way, by more than the tolerance, and it carries the figures that were compared. The tolerance is the larger of the percentage of the expected uplift and the fixed minimum, in whole grams. The expected uplift is the change on the gauges.
5. A flight's check meters its deliveries in, less its deliveries out, and adds the fuel burned to the expected uplift. If the metered total is below zero, the percentage is of the expected fall.
6. A flight is cleared exactly when it has no discrepancy, and is neither short nor over. It's short if the gauges end below the required fuel, by even a gram, and over if they end above it by more than the tolerance.
7. A log, even one that was saved, never counts a delivery twice, for one flight or for two, unless it has recorded five new deliveries from that truck since the flight was closed. A delivery is known by its truck and its totalizer's before reading. Recording it again never lowers its litres.
8. Closing a flight hands back all of its deliveries, and no others, in the order first recorded, and never changes another flight's result. Closing many at once acts as closing each in turn, except that it fails whole if any closing would fail.
9. Only the package can make or change a log. A recording or a closing that fails leaves it as it was. A check and a closing read no meter, and a check changes nothing.
10. Whatever the names, a printed result has its decision on its first line.
11. The package needs no grants.

## Other rules
- Equal totalizer readings mean that nothing was pumped. A delivery of the whole range or more reads short, since the meter doesn't count its turns.
- A totalizer reading that's negative, or not below the range, is refused and not wrapped.
- If a reading is inside the limits, but its expansion leaves no usable density, it's refused as impossible fuel with a message that doesn't give the limits.
- Called directly, `corrected_density` refuses a density that isn't positive, before or after correction, and a temperature below absolute zero.
- A corrected density or a mass that's exactly halfway is rounded up.
- `check_uplift` remembers nothing, so one delivery can clear two aircraft whose gauges rose alike. A log prevents that.
- A metered total of exactly zero isn't a defuel. The tolerance is the fixed minimum for a defuel with no expected fall, and for any other fuelling whose expected uplift is negative.
- Recording reports a meter's error ahead of no litres, and no litres ahead of a delivery that the log already has. A check reports no delivery ahead of too great a mass.
- A delivery of some litres is recorded even if it weighs less than half a gram.
- Until it's forgotten, a closed delivery is refused even if it was resumed.
- A new delivery counts towards forgetting whatever its flight or direction, and even if it's a forgotten one that the link repeats.
- Any text is a name for a flight or a truck, even an empty one.
- A name that spells out `<U+000A>` prints just like one that holds a line feed. A mark that changes the direction of text is printed as it is.
- A saved uplift that names no expansion is read as jet fuel, and is refused if its figures don't fit that. Its owner can read it into a record of `reading`, `volume`, `density` and `mass`, and call `reading.uplift(expansion)`, as tests/saved_uplift.tests does.
- If the stand-in's last reading was outside its range, the next delivery starts there and is refused, but it ends inside the range.
