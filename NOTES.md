# Notes

## Open questions about the spec
- **Should an expansion have a limit?** The caller chooses it, and the limits are only on the meter's own figures. So with an expansion of 79.92, 10,000 L of density 800 at 25 °C come to 8 kg, and pass against gauges that didn't move. No link can cause that by itself.

## Rules that must always hold
1. A discrepancy is raised exactly when the meter and the gauges differ by more than the tolerance, whichever is higher, and it carries the figures that were compared.
2. The tolerance is the larger of the percentage of the expected uplift, which is the change on the gauges, and the fixed minimum, in whole grams.
3. The litres uplifted are the after reading minus the before reading, modulo the totalizer's range. A totalizer that rolls over loses no fuel and invents none.
4. At one density and temperature, more litres never come to fewer kilograms.
5. The same litres never weigh more when the fuel is warmer.
6. An uplift is never passed, or flagged, unless that truck's meter gave a whole and possible reading. The figures that are compared are what that reading comes to. With `reading.uplift()` and `compare`, the caller vouches for whose reading it is.
7. No uplift is passed or flagged, by any route, unless the meter's density is from 600 to 1,000 kg/m³ and its temperature is from -60 to 70 °C. That covers a saved uplift too. The limits refuse no reading that's inside them, whatever its corrected density.
8. The package needs no grants.

## Other rules
- `check_uplift` remembers nothing, so one delivery can clear two aircraft whose gauges rose alike.
- If the gauges fell, the expected uplift is negative, and the tolerance is the fixed minimum.
- Equal totalizer readings mean that nothing was pumped. A delivery of the whole range or more reads short, since the meter doesn't count its turns.
- A totalizer reading that's negative, or not below the range, is refused and not wrapped.
- A reading inside the limits is still refused as impossible fuel if its expansion leaves no positive density, or one too large to hold. That message doesn't give the limits.
- Called directly, `corrected_density` refuses a density that isn't positive, before or after correction, and a temperature below absolute zero.
- A bad totalizer is reported ahead of bad fuel, and bad fuel ahead of too great a mass.
- A corrected density or a mass that's exactly halfway is rounded up.
- A percentage is from 0 to 100. A mass is from 0 to 10^15 kg, so that differences fit in 64 bits, and a reading that comes to more is refused.
- A saved uplift that names no expansion is read as jet fuel, and is refused if its figures don't fit that. Its owner can read it into a record of `reading`, `volume`, `density` and `mass`, and call `reading.uplift(expansion)`, as tests/saved.tests does.
- If the stand-in's last reading was outside its range, the next delivery starts there and is refused, but it ends inside the range.
