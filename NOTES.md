# Notes

## Open questions about the spec
- **What is "the expected uplift"?** The spec mentions the flight plan's order, but only says to compare the meter with the gauges. So the expected uplift is taken to be the change on the gauges. If the meter and the gauges agree on the wrong amount, no discrepancy is raised: comparing with the order is a separate call, which the dispatch program has to make.
- **How is density corrected?** The spec gives no formula. The meter's density is taken to be at 15 °C, and to fall in a straight line as the fuel warms, by an amount that the caller can choose. An operator who must use a petroleum measurement table needs that table here instead.
- **What does the link speak?** The spec names no protocol. The package declares the link, and the importing program connects it to its trucks.
- **Who vouches for a reading that the caller already has?** `reading.uplift()` and `compare` refuse an impossible reading and made-up figures, but a reading doesn't name its truck. So on that path, "that truck's meter" in rule 6 rests on the caller. Only `check_uplift` reads the truck and gives the verdict in one call. Nor does a reading name its delivery, so one delivery can clear two aircraft whose gauges rose alike.
- **Should a canceled read always be reported as canceled?** It's reported as a timeout unless the link itself answers `:canceled`. To tell the two apart, the package would need every importer to grant it `tasks`.
- **Does anyone hold uplifts of another fuel that were saved without an expansion?** Those are refused, since the package would have to guess it. Their owner can read them into a record of `reading`, `volume`, `density` and `mass`, and call `reading.uplift(expansion)`, as tests/saved.tests does.

## Rules that must always hold
1. A discrepancy is raised exactly when the meter and the gauges differ by more than the tolerance, whichever is higher, and it carries the figures that were compared.
2. The tolerance is the larger of the percentage of the expected uplift and the fixed minimum, in whole grams.
3. The litres uplifted are the after reading minus the before reading, modulo the totalizer's range. A totalizer that rolls over loses no fuel and invents none.
4. At one density and temperature, more litres never come to fewer kilograms.
5. The same litres never weigh more when the fuel is warmer.
6. An uplift is never passed, or flagged, unless that truck's meter gave a whole and possible reading. The figures that are compared are what that reading comes to.
7. No uplift is passed or flagged, by any route, unless the meter's density is from 600 to 1,000 kg/m³ and its temperature is from -60 to 70 °C. That covers a saved uplift too. The limits refuse no reading that's inside them, whatever its corrected density.

## Other rules
- If the gauges fell, the expected uplift is negative, and the tolerance is the fixed minimum.
- Equal totalizer readings mean that nothing was pumped. A delivery of the whole range or more reads short, since the meter doesn't count its turns.
- A totalizer reading that's negative, or not below the range, is refused and not wrapped.
- A reading inside the limits is still refused as impossible fuel if its expansion leaves no positive density, or one too large to hold. That message doesn't give the limits.
- Called directly, `corrected_density` refuses a density that isn't positive, before or after correction, and a temperature below absolute zero.
- A bad totalizer is reported ahead of bad fuel, and bad fuel ahead of too great a mass.
- A corrected density or a mass that's exactly halfway is rounded up.
- A percentage is from 0 to 100. A mass is from 0 to 10^15 kg, so that differences fit in 64 bits, and a reading that comes to more is refused.
- A saved uplift that names no expansion is read as jet fuel, and is refused if its figures don't fit that.
- If the stand-in's last reading was outside its range, the next delivery starts there and is refused, but it ends inside the range.
