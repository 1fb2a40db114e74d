# regroup

A deduplicator, or any other clustering, proposes which items belong together. This Stet package grades that proposal against groups that you trust, such as a sample that was checked by hand. It lists the merges and splits that would help most, and can make them for you. After you've tuned the deduplicator, it can also [show what was fixed and broken](#before-and-after-a-tuning), and whether that's more than luck.

## Grade a grouping and repair it
Make a program, if you don't have one yet, and add the package to it.

```sh
stet new grader tool empty
cd grader
stet add PATH/TO/THIS/FOLDER local/regroup
```

You give it two lists, each with an entry for every item. An item is just its position, counted from 0. In the proposed list, items with the same label are one group, and `none` leaves an item unassigned, as a group of one. In the trusted list, items with the same `:group` belong together, and one that's `:alone` belongs with no other. An item that nobody checked is `:unjudged`, and is left out of every count and score.

Put this in src/main.stet, and run it with `stet run`.

```stet
import local/regroup { Verdict, apply_all, compare }

fn main() {
  var proposed: List<Int?> = [1, 1, 1, none, none, 1]
  trusted: List<Verdict<Text>> =
    [:group("ann"), :group("ann"), :alone, :group("jon"), :group("jon"), :unjudged]

  comparison = compare(proposed, trusted)
  pairs = comparison.pairs()
  Console.print("pairs: {pairs.correct} correct, {pairs.wrong} wrong, {pairs.missed} missed")
  if pairs.precision() is some(score) { Console.print("precision {score.to_fixed(2)}") }
  if pairs.recall() is some(score) { Console.print("recall {score.to_fixed(2)}") }

  repairs = comparison.repairs(10)
  for repair in repairs {
    Console.print("{repair.kind.name} {repair.staying} and {repair.moving}: gain {repair.gain()}")
  }

  // 100 and 101 are unused labels, for any new groups.
  applied = apply_all(repairs, edit proposed, [100, 101])
  Console.print("{applied.outcomes.count(outcome => outcome is :made)} repairs made")
  Console.print("{compare(proposed, trusted).pairs().errors()} errors left")
}
```
```text
pairs: 1 correct, 2 wrong, 1 missed
precision 0.33
recall 0.50
split [0, 1, 5] and [2]: gain 2
merge [3] and [4]: gain 1
2 repairs made
0 errors left
```

Look first at the pairs of items. A pair is *correct* if both lists put it together, *wrong* if only the proposal does, and *missed* if only the trusted set does. Precision is the share of the proposed pairs that are correct, so it falls when too much is lumped together. Recall is the share of the trusted pairs that were found, so it falls when too much is left apart.

Wrong and missed pairs are the *errors*, and a repair's *gain* is how far it lowers their number. Here the split takes item 2 out of Ann's group, and the merge joins Jon's two items. Real data usually takes several rounds, so compare and repair again until no repair is listed. demo/main.stet is a longer example that does that, and `stet run demo/main.stet` runs it from this folder.

## What's proved
The proofs are for every input with texts or whole numbers as labels, in any mix. Other types of label run the same code. They say what a call gives if it returns, and not how long it takes or that it can't panic. The laws are in proved.stet and regroup.stet.

- **The counts are right.** Each pair count is what you'd get by looking at every pair of judged items, and they add up to all the pairs judged. An unassigned item is never counted as together with another. Each overlap has the right size, and each judged item is in just one. Only lists of different sizes are refused.
- **Names and unjudged items don't matter.** Renaming groups in any list changes no score, repair or result of a tuning. Dropping the unjudged items changes no score, even in its last bit, and none of a tuning's counts, its margin or its conclusion. Turning `:alone` into a trusted group of one changes no score, though it can change which side of a split stays.
- **The best repairs are listed.** Each one helps, and the greatest gain is first. The list keeps to its limit, and has no merge twice and at most one split of each group. A merge or split that would help is missing only if the list is full of repairs that help at least as much, or has as good a split of that group. While any error is left, the list is empty only if the limit is 0.
- **A repair keeps its promise.** It changes the pair counts by exactly the amounts promised, even if the proposed labels have changed since. This goes by the trusted set that it was suggested against, with new records as unjudged, so it promises nothing once you've judged more items, changed a verdict or moved a record to another position.
- **A repair moves only what it should.** A merge leaves no item of either group behind. A split moves only the items that it lists as moving, which never include an unjudged item, or a part that's larger than every part that stays. Items outside its groups keep their labels.
- **A repair is refused just when it should be,** which is when it [doesn't fit](#when-a-repair-fits), or needs a new label and that's in use. It always fits the labels that it was suggested for. A call that fails changes no label.
- **A list does what its repairs would do one by one.** It gives the very same labels, reports just those that were made and the sum of their promises, and fails only [for want of a new label](#applying-a-list), saying why. For repairs suggested against one trusted set, the pair counts change by exactly that sum.
- **Two runs are compared rightly.** The counts of changed pairs and of broken and mended groups, which groups are listed and in what order, each one's items, counts, examples and exactness, and the conclusion are all [as described below](#before-and-after-a-tuning). Correct pairs rise by found less lost, and wrong ones by introduced less cleared. A trusted group's counts are exactly what the totals would drop by if its items were unjudged, which is nothing if it isn't listed.

## What's only tested
- The scores' formulas are tested. The per-item and information scores are compared with a plain model, the pair scores with worked examples, and the two corrections for chance with every shuffle of small inputs.
- A tuning's sum of squares is proved, but that its margin is twice the root of that is tested.
- Tests check how ties between repairs are broken, which side of a merge moves, and which side of a split does if their largest parts are equal.
- They also check that repairs to different groups can all be applied, and that a repair which is refused for a gained judged item would have broken its promise.
- That valid calls end without a panic is tested, and so are their time and memory. The scripts in test/ use up to four million items.

A few rules are checked on every call: no index is out of range, no number overflows, no overlap or side of a repair is empty, a merge is of two different groups, and a per-item score is above 0 and at most 1.

## Scores
`compare(proposed, trusted)` returns a `Comparison`, or fails with `SizesDiffer` if the lists aren't the same size. Each list's labels may be of any type that can be a Map's key.

Pairs give large groups most of the weight. If every item should weigh the same, use the per-item scores, which are also known as B-cubed. To see how much better than chance a grouping is, use either of the adjusted scores, which are 1 for a perfect grouping and average 0 for a shuffled one.

| On a `Comparison` | What it gives |
|-|-|
| `pairs()` | The counts `correct`, `wrong`, `missed` and `apart` (together in neither list), with `total()`, `errors()`, `precision()`, `recall()`, `f1()`, `rand_index()` and `adjusted_rand_index()` |
| `item_score(item)`, `mean_item_score()` | `precision`, `recall` and `f1()`, for one judged item or over all of them. An `item` that's out of range panics |
| `information()` | `mutual`, `mixing`, `scattering`, `proposed_entropy()`, `trusted_entropy()` and `variation()` in nats (by natural logarithms), and the scores `homogeneity()`, `completeness()` and `v_measure()` |
| `adjusted_mutual_information()` | Mutual information corrected for chance, against the arithmetic mean of the entropies |
| `overlaps()` | The sparse table of how many judged items each proposed group shares with each trusted one, one proposed group after another |
| `size()`, `judged()` | How many items there are, and how many the trusted set covers |

A score that would be 0/0 is `none`, where other libraries often give 0 or 1. For example, a proposal that groups nothing has no pair precision.

## Repairs
`repairs(limit)` lists single changes, and panics if the limit is negative. A merge joins two groups, and a split cuts one in two, in the best way that there is. Repairs are ranked by their gain alone, so **another score may fall.** With a letter as each item's label, the best repair for proposed `abbabb` and trusted `xxxxyx` takes the V-measure from 0.14 to 0.

| On a `Repair` | What it gives |
|-|-|
| `kind` | `:merge` or `:split` |
| `staying`, `moving` | The items that its two sides had when it was suggested, including unjudged ones. Each is a `Frozen` list that a group's merges share, so write `.value` to use `==` or `+` |
| `items()` | Both sides in one list |
| `change` | What it adds to each pair count. `pairs().plus(change)` previews the pair scores |
| `gain()` | The drop in `wrong + missed` |
| `fits(labels)` | Whether it can still be made in these labels |
| `apply(edit labels, new_label)` | Makes the change in your proposed labels. A split needs the new label, and so does a merge of two unassigned items. It fails with `:groups_changed` or `:label_in_use` |

Each repair is priced as if it were the only one. Repairs to different groups can all be applied. Once a group has been merged or split, its other repairs are refused, so compare again for new ones.

**A short list may mend almost nothing.** One group's merges can fill it, and only one of those can be made before you compare again. A longer list helps. For a trusted group with 1,000 items together and 1,000 unassigned, just one repair is made from a list of 100, and 139 from a list of 45,000.

Two repairs are equal only if they were suggested for the same number of items, and the same ones were judged.

### Which items move
In a merge, the two whole groups become one, with their unjudged items and any that they've gained since. The staying side's label is kept, even if the moving side is now the larger. If the staying item is unassigned, the moving side's label is kept.

In a split, just the items listed as `moving` take the new label. The side that holds the largest *part* stays, where a part is the group's items from one trusted group. An item that's `:alone` is in no part, though a trusted group of one is a part. If the sides' largest parts are equal, the one that stays has at least half of the judged items. Unjudged and gained items always stay, but nothing says where they belong, so **where a split leaves them is a guess.**

### When a repair fits
A repair still fits when its groups have gained items that its trusted set didn't judge. Those may be new records at the end of the labels, or unjudged items that were somewhere else. It's refused, with `:groups_changed`, if:
- the labels have fewer items than those it was suggested for, whether or not the missing ones were judged,
- one of its groups has lost a listed item,
- a merge's two sides are already in one group, or
- **one of its groups has gained a judged item.** The repair would then join or part judged pairs that aren't in its `change`, and might do harm.

For example, proposed `aabc` and trusted `xxx?`, where item 3 is unjudged, suggest merging `[0, 1]` and `[2]`. That fits `aabb`, and gives `aaaa`. With trusted `xxxy` the same merge is suggested, but doesn't fit `aabb`.

**Keep every record in its place, or compare again.** An item is only a position, so reordering records, inserting one before the end, or deleting one and adding another can't be noticed. A repair may then join or part the wrong records, and still report what it had promised.

A repair goes by the trusted set that it was suggested against, so compare again if you've judged more items since.

### Applying a list
`apply_all(repairs, edit labels, new_labels)` goes through the repairs in the order given. One that fits when its turn comes is made, just as `apply` makes it, and any other is skipped. They may be filtered, reordered, repeated, from several comparisons, or suggested for labels that have since changed, so long as every record has kept its place.

It returns an `Applied`, whose `outcomes` has `:made` or `:skipped` for each repair, and whose `change` is the total that those made had promised.

New labels are taken in order, and only by a repair that's made and needs one, so one for each repair is always enough. Those left over are ignored. A label that an earlier merge emptied is no longer in use. If a repair needs one, the call fails with `:out_of_labels` if none is left, or with `:label_in_use` if the next is in use at that moment. Either is a `ListRefused`, and leaves your labels as they were before the call.

## Before and after a tuning
`compare_runs(before, after, trusted)` takes the labels that two runs proposed, and one trusted set. Each list may have its own type of label, and a label in one run says nothing about the other. It fails with `RunSizesDiffer`, which has the three sizes, unless they're the same. Only judged items are counted or listed.

```stet
import local/regroup { Verdict, compare_runs }

fn main() {
  before: List<Int?> = [1, 1, 1, 2, 2, 3, none]
  after: List<Text?> = ["p", "p", "q", "q", "q", "r", "r"]
  trusted: List<Verdict<Text>> =
    [:group("ann"), :group("ann"), :group("jon"), :group("jon"), :group("jon"), :alone, :alone]

  tuning = compare_runs(before, after, trusted)
  Console.print("{tuning.conclusion.name}: gain {tuning.gain()}, margin {tuning.margin.to_fixed(2)}")
  Console.print("{tuning.broken} broken, {tuning.mended} mended")
  for group in tuning.groups {
    Console.print("{group.items}: gain {group.gain()}")
    if group.examples.introduced is some((a, b)) { Console.print("  wrongly joined {a} and {b}") }
  }
}
```
```text
unclear: gain 3, margin 9.38
2 broken, 2 mended
[5]: gain -1
  wrongly joined 5 and 6
[6]: gain -1
  wrongly joined 5 and 6
[0, 1]: gain 2
[2, 3, 4]: gain 4
```

| On the `Tuning` that it returns | What it gives |
|-|-|
| `changes` | How many pairs were `found` (missed, and now correct), `lost` (the reverse), `cleared` (wrong, and now apart) and `introduced` (the reverse) |
| `gain()` | Found plus cleared, less lost and introduced |
| `groups` | Each trusted group that has an item in a changed pair, even if its gain is 0. An item that's `:alone` is a group of one. The lowest gain is first, and ties go to the lowest first item |
| `broken`, `mended` | How many groups were exact before and not after, and the reverse |
| `margin` | Twice the square root of the sum of the squares of the groups' gains |
| `conclusion` | `:better` if the gain is above the margin, `:worse` if it's below minus the margin, and otherwise `:unclear`. It's worked out in whole numbers, and not from the rounded `margin` |

| On a `TouchedGroup` | What it gives |
|-|-|
| `items` | Its items, in order |
| `changes`, `gain()` | The changed pairs that have at least one item in it. A pair across two trusted groups counts for both |
| `examples` | A `found`, `lost`, `cleared` and `introduced` pair, lower item first, or `none` where that count is 0 |
| `was_exact`, `is_exact` | Whether one proposed group holds all of its items and no other judged item, before and after. `is_broken()` and `is_mended()` follow from those |

**The conclusion is a rule of thumb.** It supposes that the trusted groups were picked at random and judged whole, so it doesn't suit a set that was picked for being hard, or that you tuned against. It goes by trusted groups because pairs aren't independent evidence: one large group can supply thousands.

- **The margin allows only for the luck of which trusted groups were picked.** It doesn't say that a run with chance in it, or a run on other records, would do as well again. A few large lumps can decide it: two runs that were drawn in the same way, each lumping about two sets of 50 trusted groups, were called better or worse in 58% of tries.
- **A gain that's all inside one *trusted* group is always unclear,** however large it is. That isn't so for a proposed group: breaking up one of 17 `:alone` items is better.
- **One large trusted group can widen the margin,** so mending more can turn better into unclear. With trusted `vvwwxxyyzzuuuu` and nothing assigned before, assigning just the five pairs is better, but the perfect `aabbccddeeffff` is unclear.

## Speed
For a million items, scoring takes about half a second and up to 250 MB, and finding the best 100 repairs usually takes less time. A large group is listed once, however many merges it's in, so the memory for repairs grows with the items plus the repairs, and not with their product.

`apply_all` works on a copy of the labels. On a million items, it makes or skips any 45,000 repairs from one comparison in about a second at most, and usually in a fifth of that, however the labels have changed since. Taking the same repairs in turn from several comparisons is about as quick.

`compare_runs` takes one or two seconds for a million items, whatever the groups' shapes. Its memory is in proportion to the items, and is up to about 500 MB for a million.

These can cost much more:
- **Many groups that are each mostly of the same trusted group** are slow to rank if their strays come from the same few hundred others. The time can grow with the square of the number of groups, to about 40 seconds for 160,000.
- **One huge group that's only just mostly of one trusted group** is slow to rank beside many small groups that are mostly of it too. That takes about a second for a million items, but about 40 for ten million.
- **Applying a long list one by one** reads all the labels for each `fits` or `apply`, so 45,000 repairs to a million items take over a minute. Use `apply_all`.
- **A list can merge and split one huge group over and over,** if its trusted sets disagree. Each repair that's made takes time in proportion to its items, so 1,000 of them to a group of a million take a second.
- **Repairs are slow as a Map's keys.** Those from one call share a bit for each item, which says if it was judged, and hashing one reads them all. A Set of 45,000 repairs to a million items takes nearly a second.
- **A huge `limit` can fill memory.** Every two pieces of a trusted group can be a merge, so 3,000 unassigned items that belong together have 4.5 million repairs, which take 1 GB.
- **Releasing a program that lists repairs** runs some of this package's proofs again, so the first `stet release` can take up to a minute.
