# regroup

A Stet package that grades a proposed grouping, such as a deduplicator's, against a trusted one. It scores the grouping by pairs, by items and by information, and ranks the merges and splits that would repair it most. After a tuning, it shows what was fixed and broken, and whether that's more than luck.

Add it to a program with `stet add PATH/TO/THIS/FOLDER local/regroup`.

```stet
import local/regroup { Verdict, apply_all, compare }

fn main() {
  var proposed: List<Int?> = [1, 1, 1, none, none, 1]
  trusted: List<Verdict<Text>> =
    [:group("ann"), :group("ann"), :alone, :group("jon"), :group("jon"), :unjudged]

  comparison = compare(proposed, trusted)
  if comparison.pairs().f1() is some(score) { Console.print("F1 {score}") }

  repairs = comparison.repairs(10)
  for repair in repairs {
    Console.print("{repair.kind.name} {repair.staying} and {repair.moving}: gain {repair.gain()}")
  }

  applied = apply_all(repairs, edit proposed, [100, 101])
  Console.print("{applied.outcomes.count(outcome => outcome is :made)} repairs made")
  Console.print("{compare(proposed, trusted).pairs().errors()} errors left")
}
```
```text
F1 0.4
split [0, 1, 5] and [2]: gain 2
merge [3] and [4]: gain 1
2 repairs made
0 errors left
```
demo/main.stet is a longer example, which `stet build demo/main.stet -o tmp/demo` builds.

## Labels
An item is a position in the two lists, so `compare` fails with `SizesDiffer` unless they're the same size. Each side's labels may be of any type that can be a Map's key.

| Side | Value | Meaning |
|-|-|-|
| Proposed | a label | It's with the other items that have this label |
| | `none` | It's unassigned, and counts as a group of one |
| Trusted | `:group(label)` | It belongs with the other items that have this label |
| | `:alone` | It belongs with no other item |
| | `:unjudged` | It isn't covered, and is left out of every count and score |

## Scores
| On a `Comparison` | What it gives |
|-|-|
| `pairs()` | The counts `correct`, `wrong`, `missed` and `apart`, with `total()`, `errors()`, `precision()`, `recall()`, `f1()`, `rand_index()` and the chance-corrected `adjusted_rand_index()` |
| `item_score(item)`, `mean_item_score()` | B-cubed `precision`, `recall` and `f1()`, for one judged item or over all of them |
| `information()` | `mutual`, `mixing`, `scattering`, `proposed_entropy()`, `trusted_entropy()` and `variation()` in nats, and `homogeneity()`, `completeness()` and `v_measure()` |
| `adjusted_mutual_information()` | Mutual information corrected for chance, against the arithmetic mean of the entropies |
| `overlaps()` | The sparse table: how many judged items each proposed group shares with each trusted one |
| `size()`, `judged()` | How many items there are, and how many the trusted set covers |

A score that would be 0/0 is `none`, where other libraries often give 0 or 1. For example, a proposal that groups nothing has no pair precision.

## Repairs
`repairs(limit)` lists single changes, best first. A merge joins two groups, and a split cuts one in two, in the best way that there is. Only changes that help are listed.

A change helps if it lowers the number of wrong plus missed pairs. Another score may fall: for proposed `abbabb` and trusted `xxxxyx`, the best repair takes the V-measure from 0.14 to 0.

Nothing can say where an unjudged item belongs, so **where a split leaves it is a guess.** The side that holds the largest part stays, with the group's label and all its unjudged items. A part is the group's items from one trusted group, and an item that's `:alone` is in no part. If the sides' largest parts are equal, the one that stays has at least half of the judged items. In a merge, unjudged items go with their group.

| On a `Repair` | What it gives |
|-|-|
| `kind` | `:merge` or `:split` |
| `staying`, `moving` | The items that its two sides had when it was suggested, including unjudged ones. Each is a `Frozen` list that a group's merges share, so write `.value` to use `==` or `+` |
| `items()` | Both sides in one list |
| `change` | What it adds to each pair count. `pairs().plus(change)` previews the pair scores |
| `gain()` | The drop in `wrong + missed`, by which repairs are ranked |
| `fits(labels)` | Whether it can still be made in these labels, as described below |
| `apply(edit labels, new_label)` | Makes the change in your proposed labels. A split needs the new label, and so does a merge of two unassigned items. It fails with `:groups_changed` or `:label_in_use` |

Each repair is priced as if it were the only one. Repairs to different groups can all be applied. Once a group has been merged or split, its other repairs are refused, so compare again for new ones.

**A short list may mend almost nothing.** One group's merges can fill it, and only one of those can be made before you compare again. A longer list helps. For a trusted group with 1,000 items together and 1,000 unassigned, just one repair is made from a list of 100, and 139 from a list of 45,000.

### When a repair fits
A repair still fits when its groups have gained items that its trusted set didn't judge. Those may be new records at the end of the labels, or unjudged items that were somewhere else.

- In a merge, gained items go with their group, so the two groups become one. The side listed as `moving` still moves, even if it's now the larger. The staying side's label is kept, or the moving side's if the staying item is unassigned.
- In a split, just the items listed as `moving` take the new label. Gained items stay, with the old one.

It's refused, with `:groups_changed`, if:
- the labels have fewer items than those it was suggested for, whether or not the missing ones were judged,
- one of its groups has lost a listed item,
- a merge's two sides are already in one group, or
- **one of its groups has gained a judged item.** The repair would then join or part judged pairs that aren't in its `change`, and might do harm.

For example, proposed `aabc` and trusted `xxx?` suggest merging `[0, 1]` and `[2]`. That fits `aabb`, where item 3 is unjudged, and gives `aaaa`. With trusted `xxxy` the same merge is suggested, but doesn't fit `aabb`.

**Keep every record in its place, or compare again.** An item is only a position, so reordering records, inserting one before the end, or deleting one and adding another can't be noticed. A repair may then join or part the wrong records, and still report what it had promised.

A repair goes by the trusted set that it was suggested against, so if you've judged more items since, compare again. It remembers which items were judged, in a bit for each item that all the repairs from one call share. Two repairs are equal only if they were suggested for the same number of items, and the same ones were judged.

### Applying a list
`apply_all(repairs, edit labels, new_labels)` goes through the repairs in the order given. One that fits when its turn comes is made, just as `apply` makes it, and any other is skipped. They may be filtered, reordered, repeated, from several comparisons, or suggested for labels that have since changed, so long as every record has kept its place.

| On the `Applied` that it returns | What it gives |
|-|-|
| `outcomes` | `:made` or `:skipped`, for each repair |
| `change` | The total that those made had promised. If they were all suggested against one trusted set, that's just how its pair counts change, with any new records as unjudged |

New labels are taken in order, and only by a repair that's made and needs one, so one for each repair is always enough. Those left over are ignored. A label that an earlier merge emptied is no longer in use. If a repair needs one, the call fails with `:out_of_labels` if none is left, or with `:label_in_use` if the next is in use at that moment. Either is a `ListRefused`, and leaves your labels as they were before the call.

## Before and after a tuning
`compare_runs(before, after, trusted)` takes the labels that two runs proposed, and one trusted set. Each list may have its own type of label, and a label in one run says nothing about the other. It fails with `RunSizesDiffer`, which has the three sizes, unless they're the same. Only judged items are counted or listed.

```stet
import local/regroup { Verdict, compare_runs }

fn main() {
  before: List<Int?> = [1, 1, 1, 2, 2, 3, none]
  after: List<Text?> = ["p", "p", "q", "q", "q", "r", "r"]
  trusted: List<Verdict<Text>> =
    [:group("ann"), :group("ann"), :group("jon"), :group("jon"), :group("jon"), :alone, :alone]

  tuning = compare_runs(before, after, trusted)
  Console.print("{tuning.conclusion.name}: gain {tuning.gain()}, margin {tuning.margin.to_fixed(2)}")
  Console.print("{tuning.broken} broken, {tuning.mended} mended")
  for group in tuning.groups {
    Console.print("{group.items}: gain {group.gain()}")
    if group.examples.introduced is some((a, b)) { Console.print("  wrongly joined {a} and {b}") }
  }
}
```
```text
unclear: gain 3, margin 9.38
2 broken, 2 mended
[5]: gain -1
  wrongly joined 5 and 6
[6]: gain -1
  wrongly joined 5 and 6
[0, 1]: gain 2
[2, 3, 4]: gain 4
```

| On the `Tuning` that it returns | What it gives |
|-|-|
| `changes` | How many pairs were `found` (missed, and now correct), `lost` (the reverse), `cleared` (wrong, and now apart) and `introduced` (the reverse) |
| `gain()` | Found plus cleared, less lost and introduced |
| `groups` | Each trusted group that has an item in a changed pair, even if its gain is 0. An item that's `:alone` is a group of one. The lowest gain is first, and ties go to the lowest first item |
| `broken`, `mended` | How many groups were exact before and not after, and the reverse |
| `margin` | Twice the square root of the sum of the squares of the groups' gains |
| `conclusion` | `:better` if the gain is above the margin, `:worse` if it's below minus the margin, and otherwise `:unclear`. It's worked out in whole numbers, and not from the rounded `margin` |

| On a `TouchedGroup` | What it gives |
|-|-|
| `items` | Its items, in order |
| `changes`, `gain()` | The changed pairs that have at least one item in it. A pair across two trusted groups counts for both |
| `examples` | A `found`, `lost`, `cleared` and `introduced` pair, lower item first, or `none` where that count is 0 |
| `was_exact`, `is_exact` | Whether one proposed group holds all of its items and no other judged item, before and after. `is_broken()` and `is_mended()` follow from those |

**The conclusion is a rule of thumb.** It supposes that the trusted groups were picked at random and judged whole, so it doesn't suit a set that was picked for being hard, or that you tuned against. It goes by trusted groups because pairs aren't independent evidence: one large group can supply thousands.

- **The margin allows only for the luck of which trusted groups were picked.** It doesn't say that a run with chance in it, or a run on other records, would do as well again. A few large lumps can decide it: two runs that were drawn in the same way, each lumping about two sets of 50 trusted groups, were called better or worse in 58% of tries.
- **A gain that's all inside one *trusted* group is always unclear,** however large it is. That isn't so for a proposed group: breaking up one of 17 `:alone` items is better.
- **One large trusted group can widen the margin,** so mending more can turn better into unclear. With trusted `vvwwxxyyzzuuuu` and nothing assigned before, assigning just the five pairs is better, but the perfect `aabbccddeeffff` is unclear.

## Speed
A million items are scored in about half a second, with up to about 250 MB, and their best 100 repairs usually take less time. A large group is listed once, however many merges it's in.

`apply_all` makes or skips 45,000 repairs from one comparison of a million items in about a fifth of a second, however the labels have changed since, and even if they all involve one huge group. Taking the same repairs in turn from several comparisons is about as quick. It works on a copy of the labels.

`compare_runs` takes about a second on a million items, even if a run puts them all in one group. The slowest shape that was tried, with texts as labels and a million groups listed, took about 2.3 seconds and 500 MB.

These can cost much more:
- **Many groups that are each mostly of the same trusted group,** with strays from the same few hundred others. The search for merges can then take time in the square of the number of groups. It took 3 seconds for 40,000 groups, and 40 for 160,000.
- **One huge group that's only just mostly of one trusted group,** with many small groups that are mostly of it too. Ranking 100 repairs took 38 seconds for ten million items, where one group had 60% of them, of which 51% belonged together and the rest were alone, and every other group had two more of that trusted group and one item alone. For a million items it took about a second.
- **Applying a long list one by one.** Each `fits` or `apply` reads all the labels, so 45,000 repairs to a million items took over a minute. Use `apply_all`.
- **A list that merges and splits one huge group over and over,** as repairs against trusted sets that disagree can. Each repair that's made takes time in proportion to its items, so adding an item to a group of a million and taking it out again, 1,000 times, takes a second.
- **Repairs as a Map's keys.** Hashing one reads its bit for each item, so a Set of 45,000 repairs to a million items takes 0.7 seconds.
- **A huge `limit`.** Every two pieces of a trusted group can be a merge, so 3,000 unassigned items that belong together have 4.5 million repairs, which take 1 GB.

## What's proved
The laws are in proved.stet. They're proved with texts or whole numbers as each side's labels, in any mix. Other types of label run the same code. They say what a call gives if it returns, and not how long it takes or that it can't panic.

**Counts**
- Each of the four pair counts is what you'd get by looking at every pair of judged items, and their `total()` is all the pairs judged. `compare` refuses only lists of different sizes.
- An unassigned item is never counted as together with another item.
- Each overlap's size is the number of judged items that its two groups share, and each judged item is in just one overlap. They come one proposed group after another.

**Scores.** These say what can't change a score, and not that its formula is right.
- Renaming groups gives the very same `Comparison`, and so the same scores and repairs. Turning `:alone` into a trusted group of one isn't a renaming, since it can change which side of a split stays, but it changes no score.
- Dropping the unjudged items changes no score, even in its last bit.

**Repairs.** These rules, and those for lists, go by the trusted set that a repair was suggested against, and count new records as unjudged. They promise nothing about the counts once you've judged more items, changed a verdict or moved a record to another position.
- Every listed repair helps. The list has the greatest gain first, is no longer than the limit, and has no merge twice and at most one split of each group.
- Nothing better is left out. A merge or split that would help is missing only if the list is full of repairs that help at least as much, or already has as good a split of that group.
- A split never moves an unjudged item, or a part that's larger than every part that stays.
- While any judged pair is wrong or missed, the list isn't empty, unless the limit is 0.
- The labels that a repair was suggested for accept it, given a new label that isn't in use. In any labels, `fits` is false just in the four cases under "When a repair fits". `apply` refuses only then, or if it needs the new label and that's in use.
- No repair is made in labels that have fewer items than those it was suggested for.
- Whenever a suggested repair is applied, the pair counts change by exactly the amounts promised, even after other changes to the proposed labels.
- A merge that's made leaves no item of either group behind, and a split moves only the items that it lists as moving. Items outside a repair's groups keep their labels, and a refused repair changes nothing.

**Lists of repairs**
- `apply_all` gives the very labels that applying, one by one, each repair that fits would give, whatever the list. It reports just those repairs as made, and the sum of their promises.
- It fails just when a repair that fits needs a new label, and none is left or the next is in use, and it says which. A call that fails changes no label.
- For repairs suggested against one trusted set, the pair counts change by exactly the total reported.

**Two runs**
- Each of the four counts is what you'd get by looking at every pair of judged items. Correct rises by found less lost, and wrong by introduced less cleared. `compare_runs` refuses only lists of different sizes.
- `groups` lists each trusted group that has an item in a changed pair, once, and no other, in the order given above. Each one's `items`, `changes`, `was_exact` and `is_exact` are right.
- A group has an example of each kind of change that it counts, and of no other. That's a true pair of that kind, with an item in the group, lower item first.
- A group's counts are exactly what the totals would drop by if its items were unjudged. For one that isn't listed, that's nothing.
- `broken` counts every trusted group that stopped being exact, and `mended` every one that became exact. The conclusion follows from the gains with no rounding.
- Renaming groups in any of the three lists gives the very same `Tuning`. Dropping the unjudged items changes no count, margin or conclusion.

If your program lists repairs, `stet release` runs some of this package's proofs again, which can take up to a minute the first time.

## What's only tested
- The scores' formulas. The per-item and information scores are compared with a plain model, the pair scores with worked examples, and the two corrections for chance with every shuffle of small inputs.
- That a tuning's `margin` is twice the root of its sum of squares. The sum itself is proved.
- How ties between repairs are broken, and so that a longer list of repairs begins with a shorter one.
- Which side of a merge moves, and which side of a split does if their largest parts are equal.
- That repairs to different groups can all be applied.
- That a repair which is refused for a gained judged item would always have broken its promise.
- That valid calls end without a panic, and the time and memory that they take. Most of the large tests have a million items: test/large.stet grades eight shapes, test/long_lists.stet applies ten lists, test/stale_lists.stet times 150 more after random changes to the labels, and test/large_runs.stet compares seven pairs of runs. With four million, test/mixed_lists.stet times lists that come from several comparisons.

## What's checked at run time
Indexes and overflow are checked on every call. So is it that no overlap, and no side of a repair, is empty, that a merge is of two different groups, and that a per-item score is above 0 and at most 1. A negative `limit`, or an `item` that's out of range, panics.
