# Reviews

## 2027-01-07, at 95c50f2
Tried on the built program:
- 800 generated archives against a separate model of the method, from a file, from a pipe and saved. They had odd quoting and line ends, Latin-1, long cells, poles, the date line, ties, extreme options and decisions fed back. All agreed.
- The 20-million-record export, also as one species, out of order, with a broken quote, and with its records report as the input. The slowest run took 25 s, for one species at `--gap 1`. Saved reports matched printed ones, in about the same memory.
- `--output` through links, with odd names, onto an input under other names, and from five runs at once. Also 500 signals, a kill, and an archive that was cut, extended or deleted during the run. FILE never held part of a report.
- The gaps that README.md and NOTES.md name.

Below, each archive has the header `species,collection,lat,lon` and one species. "10 D at 1, 30" is ten rows of `F,D,1,30`, and "60 ABC" is 20 from each of the collections A, B and C. Options are the defaults.

### Bugs, worst first
**1. A few distant records, though trimmed away, hide a recurring mistake and move the middle.**
- Input: 60 ABC at -1, 30 and 10 D at 1, 30. That much works: the middle is -1.000, 30.000, D's ten records get repairs, and its mistake recurs. Now add 4 A at 4, 30.
- Right answer: the same, with the four questioned too. NOTES.md's rule 6 says that a few distant records don't move a middle, and that repeating a lost sign doesn't make it a population. None of its three limits applies.
- What it did: it questioned the four, but accepted D's ten, with no repair and no recurring mistake. The middle moved to -0.714, 30.000, and the radius grew from 10 to 191 km.
- In place of the four, one stray does it (1 A at 0.1, 34, which is itself questioned, so the range isn't near the equator). So does a separate population (30 ABC at 5, 30). Calling `F,A,-1,30` right doesn't help. It's the same at the prime meridian: 60 ABC at 40, -1, 10 D at 40, 1 and 4 A at 40, 5.
- README.md's step 2 allows this answer, so that step and rule 6 disagree.

**2. One collection can make a lost sign or a swap a population by repeating it, far from either line.**
- Input: 60 ABC at -20, 47, 6 D at 20, 47 and 3 D at 20.2, 47. That much works: D's nine are questioned, six get repairs, and its mistake recurs. Now add one more D at 20.2, 47.
- Right answer: ten questioned, and the same six repairs, by rule 6. Again none of its limits applies.
- What it did: it accepted all 70, and gave this Madagascan species a second population in Arabia, with no repair and no recurring mistake. Calling `F,A,-20,47` right doesn't help. A swap does the same, with D's at 47, -20 and 47, -20.2.
- It needs no special layout. With 12 ABC and 10 D drawn from one normal range (-20, 47, deviation 0.5°), and D's signs dropped, 134 of 2,000 species got the false population. With 30 ABC, 7 did.
- NOTES.md's two-thirds rule allows this answer. If the owner wants that to win, rule 6 needs another limit.

**3. A run can replace FILE and still end by a signal.**
- Input: with an old report in `out`, run `tmp/main ARCHIVE -r populations -o out`. Poll the size of `out`, and send SIGTERM from 0 to 2 ms after it changes.
- Right answer: exit code 0. NOTES.md says "If the report was already in place, the run exits with 0", and the ticket says that only a run that exits with 0 saves.
- What it did: it died by the signal, with no message and the old report replaced, in 18 of 200 runs on the export's first 1.5 million lines. With examples/frogs.csv and `-r records`, it was 3 of 200. SIGINT, SIGHUP and SIGQUIT do it too. The new report is whole, so the harm is only that a script takes the old one to be still there.

### For the owner to decide
Each of these was seen. They're documented or could be deliberate, but could hurt.

Lost work:
- `cat in.csv | tmp/main -o in.csv` replaces the archive, and exits with 0.
- Running README.md's `--report repairs --output decided.csv` a second time erases every decision in that file. It's protected only when it's also given to `--decisions`.
- If the command before a pipe fails, as in `zcat cut-short.gz | tmp/main -o out`, the last good report is replaced by one on part of the archive, with exit code 0.
- Two stray quotes can pair up, and hide the records between them without warning. With ditto marks in a locality column, the rows `F,A,",3,4` and `G,B,",5,6` become one record, of F at 5, 6. That's valid CSV.

Good records that get repairs:
- At the date line: 30 ABC at -17, -178.5 and 10 D at -17, 178.5. D's are questioned, and it's named for a recurring mistake. That's so even with a record from A at every half degree between them. NOTES.md allows it, but rule 5 says "whoever collected each side".
- 11 A at -1, 30 and 10 A at 1, 30: the northern ten get repairs.
- 10 A at 20, 47, and 11 D with a wrongly added sign at -20, 47: A's get repairs.
- 10 A at -20, 47, called right, and 60 BCD at 20, 47: all 60 get repairs.

Mistakes that are all accepted:
- Near the equator: 30 ABC at -1, 30, 1 A at -0.2, 30 and 10 D at 1, 30.
- Shared by two collections: 30 ABC at -1, 30 and 10 DE at 1, 30.
- A swap of nearly equal numbers: 30 ABC at 30, 31.5 and 10 D at 31.5, 30.
- Both signs lost near 0, 0: 30 ABC at -0.6, -0.6 and 10 D at 0.6, 0.6.
- An added sign: 30 ABC at 20, 47 and 10 D at -20, 47.
- A mistake with one more record than the truth: 10 A at -20, 47 and 11 D at 20, 47.
- The same rows twice: 30 ABC at -20, 47 and 5 D at 48, 2, doubled, make the five strays a population.

Also, a species named `=1+1` reaches the CSV reports as it is, and README.md has the user open those in a spreadsheet.
