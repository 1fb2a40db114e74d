# Notes

## Open questions
None.

## Rules that must always hold
1. Renaming groups in any list, or dropping the unjudged items, changes no count, score, margin or conclusion.
2. Every pair of judged items is counted once, as the kind that it is, so the four kinds add up to all the pairs judged. Unassigned items never count as one shared group.
3. Every suggested repair helps, and no merge, or group's best split, that was left off the list helps more than one that's on it. None that helps is left off a list that has room.
4. Applying a suggested repair, or a list of repairs suggested against one trusted set, changes the pair counts by exactly the amounts promised or reported.
5. The labels that a repair was suggested for accept it, given a new label that isn't in use. Labels that have fewer items never do.
6. A merge that's made leaves no item of either group behind, a split moves only the items that it lists as moving, and items outside a repair's groups keep their labels.
7. Applying a list gives the very labels that applying, one by one, each repair that fits would give.
8. A call that fails changes no label.
9. The changes between two runs account exactly for their pair counts: correct rises by found less lost, and wrong rises by introduced less cleared.
10. A trusted group's four counts are exactly what the totals would drop by if its items were unjudged. For a group that isn't listed, that's nothing.

## Other rules
- The ranking has no time budget, even where it's slow.
- Ties in gain are broken the same way each time, splits first, so a longer list of repairs begins with the shorter one.
- In a merge, the moving side is the group that had fewer items, judged or not, when it was suggested.
- If a split's sides have equal largest parts and as many judged items, the same side stays each time.
- A side of a split may still be mixed, so a group that mixes three trusted groups needs two splits.
- Moving an item from one group to another isn't a single repair. It shows as a split, and then as a merge in the next comparison.
- A label is in use even if only an unjudged item or a new record has it.
- A repair that doesn't fit is refused for that, or skipped by a list, even if its new label is in use too.
- A group's example of a kind of change includes the group's first item that's in such a pair. The other item is the same each time, but needn't be the lowest.
