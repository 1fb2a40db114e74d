# Notes

## Open questions
None.

## Rules that must always hold
1. Renaming groups changes no score.
2. Every pair of judged items is counted once, as the kind that it is, so the four kinds add up to all the pairs judged.
3. Unassigned items never count as one shared group.
4. An item that the trusted set doesn't cover changes no score.
5. Applying a suggested repair changes the pair counts by exactly the amounts promised.
6. Every suggested repair helps, and no merge, or group's best split, that was left off the list helps more than one that's on it. None that helps is left off a list that has room.
7. The labels that a repair was suggested for accept it, given a new label that isn't in use.
8. Applying a list gives the very labels that applying, one by one, each repair that fits would give.
9. A call that fails changes no label.
10. For a list of repairs suggested against one trusted set, the pair counts change by exactly the total reported.
11. The changes between two runs account exactly for their pair counts: correct rises by found less lost, and wrong rises by introduced less cleared.
12. A trusted group's four counts are exactly what the totals would drop by if its items were unjudged. For a group that isn't listed, that's nothing.
13. Renaming groups in either run or in the trusted set, or dropping the unjudged items, changes no count, margin or conclusion.
14. A merge that's made leaves no item of either group behind, and a split moves only the items that it lists as moving.
15. Items outside a repair's groups keep their labels.
16. No repair is made in labels that have fewer items than those it was suggested for.

## Other rules
- A repair still fits when its groups have gained items, unless its trusted set judged one of them, since its promise comes first. A new record at the end of the labels counts as unjudged, for the repairs that were suggested before it came.
- A split cuts one group in two, and a side may still be mixed. A group that mixes three trusted groups needs two splits.
- In a split, the side that holds the largest part stays, with the label and all the unjudged items. A part is the group's items from one trusted group. An item that's `:alone` is in no part, though a trusted group of one is a part.
- If the two sides' largest parts are equal, the side with more judged items stays. If those are equal too, the search picks the same side each time.
- Repairs are ranked by the drop in wrong plus missed pairs, which weigh the same. Another score may fall.
- The ranking is exact, with no budget, even where that's slow.
- In a merge, unjudged items go with their group, however few of it were judged.
- A score of 0/0 is `none`.
- A repair's sides are `Frozen` lists, which a group's merges share.
- A list of repairs is applied in the order given, wherever they came from. One that doesn't fit when its turn comes is skipped, which is no failure.
- New labels are taken in order, and only by a repair that's made and needs one. A label that an earlier merge emptied is free again. If none is left, or the next is in use at that moment, the whole call fails and says which.
- On a million items, any 45,000 repairs from one comparison are applied or skipped in about a second at most, however the labels have changed since.
- A list that takes the same repairs in turn from several comparisons takes about as long as one comparison's own list.
- The memory for a list of repairs grows with the items plus the repairs listed, and not with their product.
- Ties in gain are broken the same way each time, splits first, so a longer list of repairs begins with the shorter one.
- In a merge, the group that had fewer items when it was suggested moves, even if it's now the larger, and takes the other's label. If that other is an unassigned item, it's the moving side's label that's kept.
- Moving an item from one group to another isn't a single repair. It shows as a split, and then as a merge in the next comparison.
- Two runs of a million items are compared in about two seconds, with memory in proportion to the items, whatever the groups' shapes.
- A tuning's conclusion is worked out in whole numbers. The margin that's reported is a float, and doesn't decide it.
- A group's example of a kind of change includes the group's first item that's in such a pair. The other item is the same each time, but needn't be the lowest.
