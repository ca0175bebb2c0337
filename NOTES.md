# Notes

## Open questions about the spec
None.

## Rules that must always hold
1. A discrepancy is raised exactly when the meter and the gauges differ by more than the tolerance, whichever is higher, and it carries the figures that were compared. A flight's check compares its deliveries in, less its deliveries out, with the change on the gauges plus the fuel burned.
2. The tolerance is the larger of the percentage of the expected uplift and the fixed minimum, in whole grams. The expected uplift is the change on the gauges, to which a flight's check adds the fuel burned. If a flight's metered total is below zero, the percentage is of the expected fall.
3. The litres uplifted are the after reading minus the before reading, modulo the totalizer's range. A totalizer that rolls over loses no fuel and invents none.
4. At one density and temperature, more litres never come to fewer kilograms.
5. The same litres never weigh more when the fuel is warmer.
6. An uplift is never passed, or flagged, unless that truck's meter gave a whole and possible reading. The figures that are compared are what that reading comes to. With `reading.uplift()` and `compare`, the caller vouches for whose reading it is.
7. No uplift is passed or flagged, by any route, unless the meter's density is from 600 to 1,000 kg/m³ and its temperature is from -60 to 70 °C. That covers a saved uplift too. The limits refuse no reading that's inside them, whatever its corrected density.
8. The package needs no grants.
9. A log never counts a delivery twice, for one flight or for two, unless it has recorded five new deliveries from that truck since the flight was closed. A delivery is known by its truck and its totalizer's before reading. That covers a saved log too.
10. A flight is cleared exactly when it has no discrepancy, and is neither short nor over. It's short if the gauges end below the required fuel, by even a gram, and over if they end above it by more than the tolerance.
11. Only the package can make or change a log. A recording or a closing that fails leaves it as it was. A check and a closing read no meter, and a check changes nothing.
12. Closing a flight hands back all of its deliveries, and no others, in the order first recorded.
13. Closing one flight never changes another flight's result.
14. Recording again never lowers a delivery's litres.
15. Closing many flights at once acts as closing each in turn, except that it fails whole, and changes nothing, if any closing would fail.
16. Whatever the names, a printed result has its decision on its first line.

## Other rules
- `check_uplift` remembers nothing, so one delivery can clear two aircraft whose gauges rose alike. A log prevents that.
- If the expected uplift is negative, the tolerance is the fixed minimum, unless a flight's metered total is below zero too. A total of exactly zero isn't a defuel, and a defuel with no expected fall gets the fixed minimum.
- An expansion has no limit. With 79.92, 10,000 L of density 800 at 25 °C come to 8 kg.
- Recording reports a meter's error ahead of no litres, and no litres ahead of a delivery that the log already has. A delivery of some litres is recorded even if it weighs less than half a gram.
- A delivery that's recorded again takes the new reading even if that weighs less or goes the other way, so long as it has as many litres.
- Until it's forgotten, a closed delivery is refused as already recorded, with its flight's name, even for a later flight of that name, and even if it was resumed.
- A closed delivery still counts as its truck's latest, so closing never lets an earlier one be replaced.
- A new delivery counts towards forgetting whatever its flight or direction, and even if it's a forgotten one that the link repeats.
- Any text is a name for a flight or a truck, even an empty one.
- A name that spells out `<U+000A>` prints just like one that holds a line feed. A mark that changes the direction of text is printed as it is.
- How far a flight is over is measured from the required fuel, and not from the end of the tolerance.
- A flight with no delivery is reported ahead of too great a mass.
- Equal totalizer readings mean that nothing was pumped. A delivery of the whole range or more reads short, since the meter doesn't count its turns.
- A totalizer reading that's negative, or not below the range, is refused and not wrapped.
- A reading inside the limits is still refused as impossible fuel if its expansion leaves no positive density, or one too large to hold. That message doesn't give the limits.
- Called directly, `corrected_density` refuses a density that isn't positive, before or after correction, and a temperature below absolute zero.
- A bad totalizer is reported ahead of bad fuel, and bad fuel ahead of too great a mass.
- A corrected density or a mass that's exactly halfway is rounded up.
- A percentage is from 0 to 100. A mass is from 0 to 10^15 kg, so that differences fit in 64 bits, and a reading that comes to more is refused.
- A saved uplift that names no expansion is read as jet fuel, and is refused if its figures don't fit that. Its owner can read it into a record of `reading`, `volume`, `density` and `mass`, and call `reading.uplift(expansion)`, as tests/saved.tests does.
- If the stand-in's last reading was outside its range, the next delivery starts there and is refused, but it ends inside the range.
