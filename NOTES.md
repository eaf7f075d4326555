# Notes

## Open questions about the spec
- **What makes a population "established"?** The spec doesn't say. Here it takes 10 records that are linked by steps of at most 500 km, and that aren't a mistyped copy of a better supported population. Both numbers are options.
- **Should a minus sign that was wrongly added be repaired too?** The spec names only missing ones, so a repair never removes a sign. Such a record is still questioned.
- **Are longitudes from 180 to 360 valid?** Darwin Core says no, so they're questioned as off the globe.

## Rules that must always hold
1. Every record appears exactly once, as accepted, questioned or unassessed.
2. My originals are never altered: the file stays as it is, and reports quote its cells as they were written.
3. A repair is proposed only if it lands within an established population of that record's species.
4. A repair only swaps the two coordinates or restores minus signs, and a record that's fine where it is never gets one.
5. A population that spans the date line is one population.
6. A few distant records don't move a population's middle, and a mistake doesn't become a population by being repeated.
