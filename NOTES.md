# Notes

## Open questions about the spec
- **What makes a population "established"?** The spec doesn't say. Here it takes 10 records that are linked by steps of at most 500 km, and that aren't a mistyped copy of a better supported population. Both numbers are options.
- **When is a mirror image a real population?** Coordinates alone can't always say, so the rule below weighs the collections behind each side. A real population that one collection found, just where a typing mistake would put a better supported one, is questioned. A mistake that's better supported than the truth is accepted, and if it's a swap, the true records may be the ones that get repairs.
- **Should a repeated mistake be looked for inside a population too?** Near the equator or the prime meridian, a mirror image can be close enough to link to the real records, and trimming then leaves part of it in. Rule 6 below doesn't hold there. With 60 good records within 300 km of 4°S, one that lost its minus sign is questioned. But of 30 from one collection, 26 are accepted, and the middle moves 260 km. `--gap 200` catches them all. Testing each collection against the others' records would too, but it would also question a collection that's the only one to sample its side of the line.
- **Where two populations both hold a repair, which should be named?** Today it's whichever the search comes to first, as described below, which needn't be the nearer or the better supported. Either of those would be easier to explain. The choice changes no verdict, but only the `population` and `km_from_middle` of the repairs report.
- **Should a minus sign that was wrongly added be repaired too?** The spec names only missing ones, so a repair never removes a sign. Such a record is still questioned.
- **Are longitudes from 180 to 360 valid?** Darwin Core says no, so they're questioned as off the globe.

## Rules that must always hold
1. Every record appears exactly once, as accepted, questioned or unassessed.
2. My originals are never altered: the file stays as it is, and the CSV reports quote its cells as they were written.
3. A repair is proposed only if it lands within an established population of that record's species.
4. A repair only swaps the two coordinates or restores minus signs, and a record that's fine where it is never gets one.
5. A population that spans the date line is one population.
6. A few distant records don't move a population's middle, and a collection can't make its mistake a population by repeating it, against better evidence.

## Other rules
- A group's support is the sum, over its collections, of the binary digits in each one's count of records. So three collections of 20 outrank one of 1,000. Where that's equal, the one with more records is the better supported. A species' populations are numbered in that order.
- A group is a mistyped copy if two thirds of its records can be repaired into better supported populations, so two that are tied both stand. Unless three quarters of it come from one collection, each of those also needs several collections and twice its records.
- Nearness is measured to one record in each cube that's a quarter of the gap across. So a step that's somewhat shorter than the gap may not count.
- A population's radius is at least 10 km.
- The spread comes from the vector sum, which measures straight through the Earth. So for a range that covers much of the globe, it's a few percent less than over the ground.
- Rows are never merged. Ten copies of one record are enough for a population.
- A position off the globe, or at exactly 0, 0, is always questioned, and never counts toward a population.
- A record is unassessed if a coordinate is blank or isn't a number, or if it has no species. One with the wrong number of cells is unassessed too, and is counted under the blank species and collection.
- Where two populations both hold a repair, it's listed once. Space is cut into cubes that are twice the gap across, and the population that's named is the one with a record in reach in the repair's own cube, or else in the first other cube in order of x, y and z. If both have one there, it's the lower-numbered. The order of the records makes no difference.
- A record with several repairs has them all listed, simplest mistake first. Only the first counts against its collection.
- Coordinates are rounded to seven decimal places, and proposed ones are printed without trailing zeros. The summary shows typed ones that way too.
- Names are compared byte for byte, without the spaces around them. They needn't be UTF-8, and the order of the records changes no verdict.
- If a file changes during the audit, it's read again from the start, even if it seemed broken. That's done just once, so that a file that keeps growing still gets a report, with a warning and exit code 3. A change is noticed by the file's size or time, so a writer that pauses for a whole reading goes unseen. The records report reads the file once more as it prints, so rows that were added since the audit are left out.
- Blank lines aren't records. A record's `line` is the line of the file that it starts on.
- A header with a tab makes the file tab-separated, and quotes then mean nothing. In CSV, a quote inside an unquoted cell is an ordinary character.
- CSV reports don't escape cells that a spreadsheet would run as formulas, since that would alter the originals.
