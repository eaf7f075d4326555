# Notes

## Rules that must always hold
1. Every record appears exactly once, as accepted, questioned or unassessed.
2. My originals are never altered: the file stays as it is, and the CSV reports quote its cells as they were written. So `--output` never replaces my archive or my decisions, even if the run doesn't read them. The limit is that a compressed archive, or a file with a report's own headings, is protected only when the run can tell that it's an input.
3. A repair is proposed only if it lands within an established population of that record's species. It's within the population that it names, and within no lower-numbered one.
4. A repair only swaps the two coordinates or restores minus signs, and an accepted record never gets one.
5. A population that spans the date line is one population, whoever collected each side.
6. A few distant records don't move a population's middle, and a collection can't make a swap or a lost minus sign a population by repeating it, against better evidence. A record that I called right is the best evidence. The rule has these exceptions, which README.md explains under "Limits":
   - A mistake can stand if it's a copy of which under half can be repaired, a swap of nearly equal coordinates, or both signs lost near 0, 0.
   - A lost sign can be hidden by a range that comes within 0.25° of the line, by a distant record that's linked to the group, or by the date line.
   - What one collection really found can be overruled by a few slips from several others, or set aside as a northern or eastern mirror image.
7. Records that are set aside as a mirror image never move a population's middle, and each still appears exactly once.
8. A record that I called right is always accepted and never gets a repair. One that I called wrong is always questioned.
9. The populations are exactly those that I'd get by deleting the wrong records from the archive and keeping my other decisions.
10. A species with no decided record gets exactly the verdicts, populations and repairs that it gets without `--decisions`.
11. After a run that exits with 0, the file that `--output` names holds exactly the bytes that the same run would have printed without the option.
12. That file never holds part of a report, even if I interrupt the run. After a run that doesn't exit with 0, it's as it was, or still absent. Ctrl-C, SIGTERM, SIGHUP or SIGQUIT during a save removes the unfinished report, and then ends the run by that signal. The limit is a signal that comes once the new report is in place: the run then usually exits with 0, but the signal can still end it.
13. The same number gets the same verdict and decision, however it's written. With spaces, a plus sign or an exponent, in either file, it's rounded as its plain form is: to seven places, with halves away from zero.

## Other rules

### Reading
- Blank lines aren't records. A record's `line` is the line of the file that it starts on.
- A tab in the first line makes the file tab-separated, and quotes then mean nothing. In CSV, a quoted heading can have line breaks, like any quoted cell, and a quote inside an unquoted cell is an ordinary character.
- Names are compared byte for byte, without the spaces around them. They needn't be UTF-8, and the order of the records changes no verdict.
- If a file changes during the audit, it's read again from the start, even if it seemed broken. That's done just once, so that a file that keeps growing still gets a printed report, with a warning and exit code 3. A change is noticed by the file's size or time, so a writer that pauses for a whole reading goes unseen. The records report reads the file once more as it prints, so rows that were added since the audit are left out.

### Populations
- Every small group counts against a one-sided copy, even one that looks like a copy itself.
- A mirror image is looked for in every group, including those that trimmed records make. A record that's set aside isn't linked again, even into a small group, but it's accepted if it's within a population.
- A population's radius is at least 10 km.
- The spread comes from the vector sum, which measures straight through the Earth. So for a range that covers much of the globe, it's a few percent less than over the ground.
- A middle is printed to three decimal places, and one that rounds to zero is 0.000, with no minus sign.

### Verdicts and repairs
- A position off the globe, or at exactly 0, 0, is questioned even if its species has no population, and never counts toward one. A longitude over 180 is off the globe.
- A record is unassessed if a coordinate isn't a number, or if it has no species. One with the wrong number of cells is unassessed too, and is counted under the blank species and collection.
- Where several populations hold a repair, it's listed once, and `km_from_middle` is measured from the middle of the one that it names.
- A record with several repairs has them all listed, simplest mistake first. Only the first counts against its collection.
- A wrong record's repair leaves it at the same place, and so isn't proposed, if it changes nothing, turns a longitude of 180 into -180, or changes only the longitude at a pole.
- Proposed coordinates are printed without trailing zeros. The summary shows typed ones that way too.

### Decisions
- The decisions are read before the archive, so their fault is the one that's reported if both have one. A row with the wrong number of cells is refused even if it seems to have no decision. `--decisions -` is a bad option.
- `right` is refused for a position off the globe or at 0, 0, even if its species is blank. That includes a coordinate beyond ±180, where `wrong` is just unused.
- Rows that can never apply to a record, as with a blank species or an unreadable coordinate, don't contradict each other. Both count as unused.
- If the file of decisions changes while it's read, it's read once more. If it changes then too, it counts as unreadable.

### Saving
- A report's headings in another order or case aren't its own, so `--output` refuses to replace that file. Quotes, spaces, tabs for commas, a byte-order mark and CR LF make no difference.
- An output whose header can't be read is refused with exit code 3. Any refusal to save comes after the audit, so a fault in an input is the one that's reported.
- When a report isn't saved because it is or may be incomplete, standard error says so after its usual message. A save never creates a folder.
- Even /dev/null and /dev/stdout are devices that can't be saved to. An output that's a link is followed and stays a link, and a file that's replaced keeps its permissions.
- A report is on the disk before the run ends. If only the last sync of its folder fails, the report is already in place, so the run exits with 0, and warns that a power cut could undo the save.
