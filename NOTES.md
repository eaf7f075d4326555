# Notes

## Rules that must always hold
1. Every record appears exactly once, as accepted, questioned or unassessed.
2. My originals are never altered: the file stays as it is, and the CSV reports quote its cells as they were written. So `--output` never replaces my archive or my decisions, even if the run doesn't read them. The limit is that a compressed archive, or a file with a report's own headings, is protected only when the run can tell that it's an input.
3. A repair is proposed only if it lands within an established population of that record's species. It's within the population that it names, and within no lower-numbered one.
4. A repair only swaps the two coordinates or restores minus signs, and an accepted record never gets one.
5. A population that spans the date line is one population, whoever collected each side.
6. A few distant records don't move a population's middle, and a collection can't make a swap or a lost minus sign a population by repeating it, against better evidence. A record that I called right is the best evidence. The rule has these limits, which README.md gives too:
   - One collection's copy stands if fewer than half of its records can be repaired into better supported groups.
   - Small groups are evidence too. So a few slips from several collections can overrule one collection's real population, until I call one of its records right.
   - A range that comes within 0.25° of the equator or the prime meridian still hides a lost sign.
   - A distant record that's linked to a group can hide its mirror image, even if trimming then removes that record.
   - A lost sign beside the date line can join the population.
   - Inside a group, only one lost sign is looked for. A repeated swap where the latitude and longitude are nearly equal, as at 30°N 31.5°E, can join the real population and move its middle. So can records that lost both signs near 0, 0.
   - A real northern or eastern side that mostly one collection sampled can be set aside and questioned. That's so even if the same collection sampled the other side too, since more records are better support.
7. Records that are set aside as a mirror image never move a population's middle, and each still appears exactly once.
8. A record that I called right is always accepted and never gets a repair. One that I called wrong is always questioned.
9. The populations are exactly those that I'd get by deleting the wrong records from the archive and keeping my other decisions.
10. A species with no decided record gets exactly the verdicts, populations and repairs that it gets without `--decisions`.
11. After a run that exits with 0, the file that `--output` names holds exactly the bytes that the same run would have printed without the option.
12. That file never holds part of a report, even if I interrupt the run. After a run that doesn't exit with 0, it's as it was, or still absent. Ctrl-C, SIGTERM, SIGHUP or SIGQUIT during a save removes the unfinished report, and then ends the run by that signal. The limit is a signal that comes once the new report is in place: the run then usually exits with 0, but the signal can still end it.
13. The same number gets the same verdict and decision, however it's written. With spaces, a plus sign or an exponent, in either file, it's rounded as its plain form is: to seven places, with halves away from zero.

## Other rules
- A population is established by 10 records that are linked by steps of at most 500 km, and that aren't a mistyped copy of a better supported population. Both numbers are options.
- A group's support is the sum, over its collections, of the binary digits in each one's count of records. So three collections of 20 outrank one of 1,000. Where that's equal, the one with more records is the better supported. A confirmed group outranks every unconfirmed one. A species' populations are numbered in that order.
- A confirmed group is never a mistyped copy, and two groups that are tied both stand. Any other group is a copy in either of these cases:
  - Two thirds of its records can be repaired into better supported populations. Unless three quarters of it come from one collection, each of those also needs to be confirmed, or to have several collections and twice its records.
  - Three quarters of it come from one collection, and half of its records can be repaired into better supported populations or small groups, which have fewer than `--min-records`. Every small group counts, even a single right record, or one that looks like a copy itself. A record that's already within a better supported small group doesn't count toward that half. Small groups are never listed, and no repair is proposed into one.
- A real population that one collection found, just where a typing mistake would put a better supported group, is questioned, or unassessed if the species is left with no population. A mistake that's better supported than the truth is accepted, and if it's a swap or an added minus sign, the true records may be the ones that get repairs.
- A repair never removes a minus sign, and rule 6 doesn't cover one that was wrongly added. A few such records are questioned, with no repair for it. Enough of them become a population and are accepted, even if they're all from one collection.
- A mirror image is looked for in every group, including those that trimmed records make. A record that's set aside isn't linked again, even into a small group, but it's accepted if it's within a population.
- Two clusters that trimming parts are separate groups, at the date line as anywhere else. So one collection's cluster at 178.5°E can be taken for a mistyped copy of one at 178.5°W, and so can several collections' if only the western one is confirmed.
- Nearness is measured to one record in each cube that's a quarter of the gap across. So a step that's somewhat shorter than the gap may not count.
- A population's radius is at least 10 km.
- The spread comes from the vector sum, which measures straight through the Earth. So for a range that covers much of the globe, it's a few percent less than over the ground.
- Rows are never merged. Ten copies of one record are enough for a population.
- A position off the globe, or at exactly 0, 0, is always questioned, and never counts toward a population. A longitude over 180 is off the globe.
- A record is unassessed if a coordinate is blank or isn't a number, or if it has no species. One with the wrong number of cells is unassessed too, and is counted under the blank species and collection.
- Where several populations hold a repair, it's listed once. It names the lowest-numbered, and `km_from_middle` is measured from that one's middle.
- A record with several repairs has them all listed, simplest mistake first. Only the first counts against its collection.
- Proposed coordinates are printed without trailing zeros. The summary shows typed ones that way too.
- A middle is printed to three decimal places, and one that rounds to zero is 0.000, with no minus sign.
- Names are compared byte for byte, without the spaces around them. They needn't be UTF-8, and the order of the records changes no verdict.
- If a file changes during the audit, it's read again from the start, even if it seemed broken. That's done just once, so that a file that keeps growing still gets a printed report, with a warning and exit code 3. A change is noticed by the file's size or time, so a writer that pauses for a whole reading goes unseen. The records report reads the file once more as it prints, so rows that were added since the audit are left out.
- A wrong record's repair leaves it at the same place, and so isn't proposed, if it changes nothing, turns a longitude of 180 into -180, or changes only the longitude at a pole.
- The decisions are read before the archive, so their fault is the one that's reported if both have one. A row with the wrong number of cells is refused even if it seems to have no decision. `--decisions -` is a bad option.
- `right` is refused for a position off the globe or at 0, 0, even if its species is blank. That includes a coordinate beyond ±180, where `wrong` is just unused.
- Rows that can never apply to a record, as with a blank species or an unreadable coordinate, don't contradict each other. Both count as unused.
- If the file of decisions changes while it's read, it's read once more. If it changes then too, it counts as unreadable.
- A report that is or may be incomplete isn't saved, and standard error says so after its usual message. A run that fails leaves no stray file, and no folder is created. A kill, a second Ctrl-C or a power cut can leave a hidden file in the output's folder, which the next save to that name removes.
- A report's headings in another order or case aren't its own, so `--output` refuses to replace that file. Quotes, spaces, tabs for commas, a byte-order mark and CR LF make no difference.
- A report that can't be saved exits with 3, and the message names the file. That goes for an output that's an input or looks like one, and for one whose header can't be read to find out. It's found out after the audit, so a fault in an input is the one that's reported.
- The output has to be an ordinary file, or a new name. A folder, a pipe or a device, even /dev/null or /dev/stdout, can't be saved to. A link is followed and stays a link, and a file that's replaced keeps its permissions.
- A report is on the disk before the run ends. If only the last sync of its folder fails, the report is already in place, so the run exits with 0, and warns that a power cut could undo the save.
- Blank lines aren't records. A record's `line` is the line of the file that it starts on.
- A tab in the first line makes the file tab-separated, and quotes then mean nothing. In CSV, a quoted heading can have line breaks, like any quoted cell, and a quote inside an unquoted cell is an ordinary character.
- CSV reports don't escape cells that a spreadsheet would run as formulas, since that would alter the originals.
