# Reviews

## 2027-01-08, at 2bc9094
One bug was found, which is of speed. No wrong answer, lost label or panic was seen.

### Bug: `apply_all` takes nearly a minute to skip 45,000 stale merges
**Input.** There are a million items, all judged:

| Items | Proposed | Trusted |
|-|-|-|
| 0 to 399,999 | `"a"` | x |
| 400,000 to 489,999 | 45,000 pairs, labeled `"p{item / 2}"` | x |
| 490,000 to 999,999 | `"b"` | y |

`repairs(45_000)` gives a merge of each pair into `"a"`. Then relabel the first item of each pair `"b"`, as a later run that lumps too much might, and call `apply_all(repairs, edit labels, [])`.

**Right answer.** All are skipped, in about a second. README.md allows repairs "suggested for labels that have since changed", and its slow cases don't include this. NOTES.md gives about a second for 45,000 repairs to a million items, and the ticket on grown groups says that a list "should stay about as fast as it is". Before that ticket, at 467291a, this call took 81 ms.

**What it did.** It rightly skipped them all, but took **52 to 54 seconds**, or 17 with whole numbers as labels. Asking `fits` of all 45,000, one by one, takes under a millisecond. If it's each pair's second item that's relabeled, `apply_all` takes 120 ms.

Random drift can do it too. With 300,000 items in `"a"`, 600,000 in groups of 30 (all x) and 100,000 in `"b"` (y), move each item of the small groups to `"b"` with chance 1/2. Skipping the best 20,000 merges then takes 7.3 seconds, where it took 76 ms. A similar list in which some merges still fitted took 78 ms.

### For the owner to decide
These are all documented, and each was tried.
- **A group that gains a judged item gets its repair refused, though the ticket would let it fit.** Proposed `aabc` and trusted `xxxx` suggest merging `[0, 1]` and `[2]`. That's refused in `aabb`, where it would mend all 4 errors. So if every item is judged, only new records can be gained. This is the open question in NOTES.md.
- **A merge takes gained records along unchecked, however many there are.** Proposed `aab` and trusted `xxx` suggest a merge with gain 2. It's made in `aabbbb`, and if the new records are then judged as `xxxyyy`, it has raised the errors from 5 to 9. Nothing that's returned says how many unlisted items moved.
- **A split leaves unjudged items where they are.** Proposed `aaaaa` and trusted `xxy??` give `aanaa`. If the last two are really y, it has parted them from their match.
- **Ranking can be slow, and has no budget.** For groups of 25 that each have 20 items of one trusted group and 5 strays from 300 others, the best 100 repairs took 3 seconds for 40,000 groups, and 11 for 160,000.

### What was tried
- 30,000 random cases of up to 135 items, through an importing program, against a separate model in Python. They had many ties, and unassigned, alone and unjudged items. It checked every score, the ranking and its ties, which side stays, and `compare_runs`. It also checked `fits` and `apply_all` on labels that had grown, drifted or been cut short, with repeated repairs from two trusted sets and too few or clashing new labels. All agreed.
- The scores of 30 inputs of up to a million items, including nearly all alone and nearly all in one group, against 40-digit arithmetic. None was off by more than 5e-12.
- Labels that are extreme numbers, odd texts, borrowed texts, optionals (with `none` as a label), tuples, lists, decimals and records.
- Times for 39 shapes of one to ten million items, with 1% more records before the list was applied. All were in line with README.md.
- README.md's two examples print what it says, and the first is released from an importing program in 30 seconds.
