# Reviews

## 2027-01-07, at 95c50f2
Tried on the built program:
- 800 generated archives against a separate model of the method, from a file, from a pipe and saved. They had odd quoting and line ends, Latin-1, long cells, poles, the date line, ties, extreme options and decisions fed back. All agreed.
- The 20-million-record export, also as one species, out of order, with a broken quote, and with its records report as the input. The slowest run took 25 s, for one species at `--gap 1`. Saved reports matched printed ones, in about the same memory.
- `--output` through links, with odd names, onto an input under other names, and from five runs at once. Also 500 signals, a kill, and an archive that was cut, extended or deleted during the run. FILE never held part of a report.
- The gaps that README.md and NOTES.md name.

Below, each archive has the header `species,collection,lat,lon` and one species. "10 D at 1, 30" is ten rows of `F,D,1,30`, and "60 ABC" is 20 from each of the collections A, B and C. Options are the defaults.

### Bugs, worst first
**1. A few distant records, though trimmed away, hide a recurring mistake and move the middle.**
- Input: 60 ABC at -1, 30 and 10 D at 1, 30. That much works: the middle is -1.000, 30.000, D's ten records get repairs, and its mistake recurs. Now add 4 A at 4, 30.
- Right answer: the same, with the four questioned too. NOTES.md's rule 6 says that a few distant records don't move a middle, and that repeating a lost sign doesn't make it a population. None of its three limits applies.
- What it did: it questioned the four, but accepted D's ten, with no repair and no recurring mistake. The middle moved to -0.714, 30.000, and the radius grew from 10 to 191 km.
- In place of the four, one stray does it (1 A at 0.1, 34, which is itself questioned, so the range isn't near the equator). So does a separate population (30 ABC at 5, 30). Calling `F,A,-1,30` right doesn't help. It's the same at the prime meridian: 60 ABC at 40, -1, 10 D at 40, 1 and 4 A at 40, 5.
- README.md's step 2 allows this answer, so that step and rule 6 disagree.

**2. One collection can make a lost sign or a swap a population by repeating it, far from either line.**
- Input: 60 ABC at -20, 47, 6 D at 20, 47 and 3 D at 20.2, 47. That much works: D's nine are questioned, six get repairs, and its mistake recurs. Now add one more D at 20.2, 47.
- Right answer: ten questioned, and the same six repairs, by rule 6. Again none of its limits applies.
- What it did: it accepted all 70, and gave this Madagascan species a second population in Arabia, with no repair and no recurring mistake. Calling `F,A,-20,47` right doesn't help. A swap does the same, with D's at 47, -20 and 47, -20.2.
- It needs no special layout. With 12 ABC and 10 D drawn from one normal range (-20, 47, deviation 0.5°), and D's signs dropped, 134 of 2,000 species got the false population. With 30 ABC, 7 did.
- NOTES.md's two-thirds rule allows this answer. If the owner wants that to win, rule 6 needs another limit.

**3. A run can replace FILE and still end by a signal.**
- Input: with an old report in `out`, run `tmp/main ARCHIVE -r populations -o out`. Poll the size of `out`, and send SIGTERM from 0 to 2 ms after it changes.
- Right answer: exit code 0. NOTES.md says "If the report was already in place, the run exits with 0", and the ticket says that only a run that exits with 0 saves.
- What it did: it died by the signal, with no message and the old report replaced, in 18 of 200 runs on the export's first 1.5 million lines. With examples/frogs.csv and `-r records`, it was 3 of 200. SIGINT, SIGHUP and SIGQUIT do it too. The new report is whole, so the harm is only that a script takes the old one to be still there.

### For the owner to decide
Each of these was seen. They're documented or could be deliberate, but could hurt.

Lost work:
- `cat in.csv | tmp/main -o in.csv` replaces the archive, and exits with 0.
- Running README.md's `--report repairs --output decided.csv` a second time erases every decision in that file. It's protected only when it's also given to `--decisions`.
- If the command before a pipe fails, as in `zcat cut-short.gz | tmp/main -o out`, the last good report is replaced by one on part of the archive, with exit code 0.
- Two stray quotes can pair up, and hide the records between them without warning. With ditto marks in a locality column, the rows `F,A,",3,4` and `G,B,",5,6` become one record, of F at 5, 6. That's valid CSV.

Good records that get repairs:
- At the date line: 30 ABC at -17, -178.5 and 10 D at -17, 178.5. D's are questioned, and it's named for a recurring mistake. That's so even with a record from A at every half degree between them. NOTES.md allows it, but rule 5 says "whoever collected each side".
- 11 A at -1, 30 and 10 A at 1, 30: the northern ten get repairs.
- 10 A at 20, 47, and 11 D with a wrongly added sign at -20, 47: A's get repairs.
- 10 A at -20, 47, called right, and 60 BCD at 20, 47: all 60 get repairs.

Mistakes that are all accepted:
- Near the equator: 30 ABC at -1, 30, 1 A at -0.2, 30 and 10 D at 1, 30.
- Shared by two collections: 30 ABC at -1, 30 and 10 DE at 1, 30.
- A swap of nearly equal numbers: 30 ABC at 30, 31.5 and 10 D at 31.5, 30.
- Both signs lost near 0, 0: 30 ABC at -0.6, -0.6 and 10 D at 0.6, 0.6.
- An added sign: 30 ABC at 20, 47 and 10 D at -20, 47.
- A mistake with one more record than the truth: 10 A at -20, 47 and 11 D at 20, 47.
- The same rows twice: 30 ABC at -20, 47 and 5 D at 48, 2, doubled, make the five strays a population.

Also, a species named `=1+1` reaches the CSV reports as it is, and README.md has the user open those in a spreadsheet.

## 2027-01-07, at 866b96c
A second look at the same code, where the review above didn't go. Its findings still stand, and its shorthand is used here. Tried on the built program:
- 400 generated archives of 0.6 to 3 MB, so that they're read in pieces. They had up to 9,005 columns, 70 KB cells, rows inside quoted cells and mixed line ends. Six reports agreed between a file and a pipe, the repairs agreed on one core, and shuffling changed no verdict, repair or population. Lines and cells were the generator's, and the counts added up.
- Odd spellings of numbers, in the archive and in decisions. Odd headers, closed streams and extreme options.
- Saving with SIGHUP, SIGINT or SIGQUIT ignored, as under `nohup`. Also to /dev/stdout when that's a file, over a hard link or another owner's file, and under limits on file size and open files. Nothing was lost. Denied permissions are still untried, since this ran as root.
- 20 million records with a species each, a collection each or a decision each. The slowest took 17 s and 11 GB, for a collection each. Also 300 million blank lines, and a tail of 500 MB of zeros.
- Species with barely enough records, and how one decision or one more record changes the verdicts on the rest.

### Bugs, worst first
**1. Where the true records just miss being a population, one collection's repeated mistake becomes the population, and the careful collections are blamed.**
- Input: 9 ABC at -20, 47 and 10 D at 47, -20.
- Right answer: D's aren't a population, and A, B and C get no repairs. By NOTES.md's rule 6, a collection can't make a swap a population by repeating it against better evidence. ABC's support is 6 and D's is 4, and none of the rule's limits applies. With 9 D, all are unassessed.
- What it did: it accepted D's ten, as a population in the Atlantic. It proposed moving the nine good records there, and named A, B and C for recurring swaps, at 100% each.
- Calling `F,A,-20,47` right doesn't help: B and C are still blamed. With all nine called right, D's ten are still accepted, as the only population. A lost sign (10 D at 20, 47) is accepted too.
- More true records needn't help. Add 8 ABC at -23, 47, which is 334 km away. All 17 are then questioned, and the nine keep their repairs.
- README.md's step 5 allows this answer, if "a better supported one" means a population. If the owner wants that to win, rule 6 needs another limit.

**2. A decision can miss its record when the same number is written with a space or a plus sign in one file only.**
- Input: 30 ABC at -20.7, 47.7, and the row `F, D, 20.73196525, 47.7`, with its spaces. The decision is `F,D,20.73196525,47.7,right`.
- Right answer: the record is accepted with no repair, as it is if the archive's row has no spaces. That's rule 8, and README.md says that coordinates are compared as numbers.
- What it did: the record stayed questioned and kept its repair. The summary said "0 right" and "Unused decisions: 1".
- Of 10,000 random records with eight decimal places and a space after each comma, 150 missed their decisions. With nine places 23 did, and with seven none did. With `+` before the longitude in place of the spaces, 78 did at eight places. The round trip through a spreadsheet is likely to drop such spaces and signs, though none was tried.

**3. A valid CSV file is refused if a heading has a line break in it.**
- Input: `printf 'species,collection,lat,lon,"elevation\n(m)"\nF,A,1,2,3\n' | tmp/main`. That's how CSV holds a spreadsheet's two-line heading.
- Right answer: a report of one record. README.md says that other columns are ignored, and that exit code 1 is for a broken header or quoted cell. This one isn't broken, and the same kind of cell is read in any later row.
- What it did: it exited with 1, saying "line 1: a quoted cell never ends", which isn't so. A file of decisions is refused in the same way.

### For the owner to decide
Each of these was seen. They're documented or could be deliberate, but could hurt.

Agreeing with the program can undo its findings, as rule 9 requires:
- 30 ABC at -1, 30, and 1 D at each of 1, 1.01 and 1.02, 30. D's three get repairs. Call the first one wrong, and the other two are accepted, the recurring mistake goes, and the middle moves to -0.874.
- 9 ABC at -20, 47, 1 A at -20.1, 47 and 20 D at 47, -20. D's get repairs. Call that one A wrong, and bug 1 takes over: D's are accepted, and A, B and C are blamed.

Mistakes that are all accepted:
- A lost sign beside the date line: 60 ABC at -17, -179 and 1,000 D at -17, 179 are one population, with its middle at 179.113. Rule 5 asks for that, but rule 6 doesn't list the date line among its limits.
- One collection under two spellings counts as two that agree: 20 A at -20, 47, with 5 `D` and 5 `d` at 20, 47.
- Zero for one unknown coordinate: 30 ABC at -20, 47 and 10 D at 0, 47 are two populations.

Populations that are lost or merged:
- More good records can remove one. 5 ABC at -20, 47 and 5 ABC at -23, 47 are a population. With 9 and 8 there's none, and all are unassessed.
- A step of 308 km can fail to link at the default gap of 500. Three records at each of (21.2, -4.9), (21, -5.7), (20.1, -8.5) and (19.8, -9.5) make no population. NOTES.md says only "somewhat shorter", and README.md's step 1 says "up to 500 km".
- One stray can merge two of equal size. 30 ABC at -20, 47 and 30 DEG at -28, 47 each have a radius of 10 km. Add 1 H at -24, 47, and they're one, centered on the stray, with a radius of 445 km.

Also, a sheet with the columns `genus,species,scientificName` is grouped by the epithet alone, without warning, since `species` comes first. A Parus major at 20, 47 got a repair into a population of Rana major at -20, 47.
