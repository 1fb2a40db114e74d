# Reviews

## 2027-01-08, at 2bc9094
One bug was found, which is of speed. No wrong answer, lost label or panic was seen.

### Bug: `apply_all` takes nearly a minute to skip 45,000 stale merges
**Input.** There are a million items, all judged:

| Items | Proposed | Trusted |
|-|-|-|
| 0 to 399,999 | `"a"` | x |
| 400,000 to 489,999 | 45,000 pairs, labeled `"p{item / 2}"` | x |
| 490,000 to 999,999 | `"b"` | y |

`repairs(45_000)` gives a merge of each pair into `"a"`. Then relabel the first item of each pair `"b"`, as a later run that lumps too much might, and call `apply_all(repairs, edit labels, [])`.

**Right answer.** All are skipped, in about a second. README.md allows repairs "suggested for labels that have since changed", and its slow cases don't include this. NOTES.md gives about a second for 45,000 repairs to a million items, and the ticket on grown groups says that a list "should stay about as fast as it is". Before that ticket, at 467291a, this call took 81 ms.

**What it did.** It rightly skipped them all, but took **52 to 54 seconds**, or 17 with whole numbers as labels. Asking `fits` of all 45,000, one by one, takes under a millisecond. If it's each pair's second item that's relabeled, `apply_all` takes 120 ms.

Random drift can do it too. With 300,000 items in `"a"`, 600,000 in groups of 30 (all x) and 100,000 in `"b"` (y), move each item of the small groups to `"b"` with chance 1/2. Skipping the best 20,000 merges then takes 7.3 seconds, where it took 76 ms. A similar list in which some merges still fitted took 78 ms.

### For the owner to decide
These are all documented, and each was tried.
- **A group that gains a judged item gets its repair refused, though the ticket would let it fit.** Proposed `aabc` and trusted `xxxx` suggest merging `[0, 1]` and `[2]`. That's refused in `aabb`, where it would mend all 4 errors. So if every item is judged, only new records can be gained. This is the open question in NOTES.md.
- **A merge takes gained records along unchecked, however many there are.** Proposed `aab` and trusted `xxx` suggest a merge with gain 2. It's made in `aabbbb`, and if the new records are then judged as `xxxyyy`, it has raised the errors from 5 to 9. Nothing that's returned says how many unlisted items moved.
- **A split leaves unjudged items where they are.** Proposed `aaaaa` and trusted `xxy??` give `aanaa`. If the last two are really y, it has parted them from their match.
- **Ranking can be slow, and has no budget.** For groups of 25 that each have 20 items of one trusted group and 5 strays from 300 others, the best 100 repairs took 3 seconds for 40,000 groups, and 11 for 160,000.

### What was tried
- 30,000 random cases of up to 135 items, through an importing program, against a separate model in Python. They had many ties, and unassigned, alone and unjudged items. It checked every score, the ranking and its ties, which side stays, and `compare_runs`. It also checked `fits` and `apply_all` on labels that had grown, drifted or been cut short, with repeated repairs from two trusted sets and too few or clashing new labels. All agreed.
- The scores of 30 inputs of up to a million items, including nearly all alone and nearly all in one group, against 40-digit arithmetic. None was off by more than 5e-12.
- Labels that are extreme numbers, odd texts, borrowed texts, optionals (with `none` as a label), tuples, lists, decimals and records.
- Times for 39 shapes of one to ten million items, with 1% more records before the list was applied. All were in line with README.md.
- README.md's two examples print what it says, and the first is released from an importing program in 30 seconds.

## 2027-01-08, a second review, at 725466e
No new bug was found. The one above is still there, and took 55 seconds.

### For the owner to decide
Each of these follows the rules as they're written, and each was tried. The worst is first.
- **Deleting a record can make a list of repairs join the wrong records, with no warning.** Proposed `abcd` and trusted `wxxy` suggest merging `[1]` and `[2]`. Delete the first record, and the merge fits `bcd`. It gives `bcc`, which joins an x to the y, and reports correct +1. On 100,000 shuffled records with 9,000 pairs found, 1,000 missed and the rest unassigned, deleting the first record let 668 of the 1,000 merges be made. `apply_all` reported correct +668, and the real change was **wrong +668**. An item is a position, so this is the caller's mistake. But README.md allows "labels that have since changed" and never warns against deleting, and the labels are accepted though they're now too short to hold every judged item.
- **`compare_runs` often calls luck `:better` or `:worse` when the runs make a few large lumps.** There were 1,000 trusted pairs, all judged. Both runs were drawn in the same way, with 5% of the items unassigned and some random trusted groups lumped together, so neither was the better. This is how often 2,000 tries gave a conclusion other than `:unclear`:

  | Lumps in a run, on average | Trusted groups in each | Called better or worse |
  |-|-|-|
  | 0 | | 5% |
  | 20 | 2 | 1% |
  | 10 | 5 | 6% |
  | 5 | 10 | 18% |
  | 3 | 20 | 38% |
  | 2 | 50 | **57%** |

  The formula is the ticket's, and README.md calls it a rule of thumb, but these inputs meet the conditions that it gives. Its "a gain that's all inside one group is unclear" is true only of a trusted group. Breaking up one proposed group of 17 `:alone` items is `:better`.
- **Mending more can turn `:better` into `:unclear`.** With trusted `vvwwxxyyzzuuuu` and nothing assigned before, `aabbccddee----` is `:better`, but the perfect `aabbccddeeffff` is `:unclear` (gain 11, margin 12.8).
- **One group's merges can fill a short list, and only one of them can be made.** A million items were all right but for one trusted group of 2,000, of which 1,000 were together and 1,000 unassigned. Repeating `compare`, `repairs(100)` and `apply_all` until no repair was left took 946 rounds and 98 seconds. With `repairs(45_000)` it took 17 rounds and 2 seconds. README.md doesn't say that a longer list helps.
- **Two shapes that README.md doesn't list are slow at ten million items,** though each takes under a second at a million, the largest size that it promises.
  - One proposed group has 60% of the items, of which just over half are x and the rest `:alone`. The other groups each have two x and one `:alone`. `repairs(100)` took 36 seconds.
  - Each trusted group of ten is proposed as a seven and three unassigned items. `apply_all` took 0.7 seconds for the best 450,000 repairs, but 9.7 for the same list taken in turn from two comparisons.

### What was tried
- 20,000 random cases of up to 79 items, repaired round after round until no repair was left, half of them with a record arriving before each list was applied. Every list kept its promise, began the unlimited list, had just its repairs to untouched groups made, and did nothing when applied again. Every case ended with no errors, and with F1, B-cubed F1, V-measure and both chance-corrected scores at exactly 1 or `none`. Where no record had arrived, all the rounds replayed as one list also left no errors.
- The time to rank 3,000 random shapes of 250,000 items, varying the groups' sizes, the strays and the limit. None took over a quarter of a second. The slowest took 3 seconds at a million items.
- Other long lists on a million items: reversed, one repair repeated, mixed from 50 trusted samples, or applied to labels that had since been lumped, unassigned or had gained a judged item. None took over a third of a second. Labels that differ only in their high bits were no slower to score.
- A small program that scores, ranks, applies and compares runs, with 14 types of label, including ranged numbers, arrays, variants, `Frozen` texts and `none` as the new label. All agreed. It was also released with whole numbers, records, optionals and borrowed texts as labels.
- 64 parallel calls that shared one `Comparison` and one list of repairs, which all gave the answer of a single call.
- Empty, one-item and wholly unjudged inputs, limits of 0 and the largest Int, the demo, and the package's own `stet release`. Peak memory for a million text labels was 224 MB to score, and 330 MB to compare two runs.
