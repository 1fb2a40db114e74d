# Notes

## Open questions
- **What is a "single" split?** Taken to be one group cut in two, the opposite of a merge. A group that mixes three trusted groups needs two splits, and one side of the first is still mixed.
- **What does "help most" measure?** Taken to be the drop in the number of pairs that the proposal gets wrong. A wrong match and a missed one weigh the same. Another score may fall: for proposed `abbabb` and trusted `xxxxyx`, the best repair takes the V-measure from 0.14 to 0.
- **Where do unjudged items go in a split?** Nothing says where they belong, so they stay, with the side that has at least half of the judged items. That needn't be the side of the largest trusted group: of `xxxxyyyzz`, it's the four `x` that move. In a merge they go with their group, however few of it were judged.
- **Should one call apply a whole list of repairs?** There's none, and each `apply` reads all the labels, so a long list is slow (README.md, Speed). Such a call could read them once, but would need a supply of new labels.
- **Does ranking have to be fast for 100,000 groups that are mostly of one trusted group?** Taken to be rare, so the list stays exact, and can take most of a minute there. A search with a budget would be quicker, but would give up rule 6.

## Rules that must always hold
1. Renaming groups changes no score.
2. Every pair of judged items is counted once, as the kind that it is, so the four kinds add up to all the pairs judged.
3. Unassigned items never count as one shared group.
4. An item that the trusted set doesn't cover changes no score.
5. Applying a suggested repair changes the pair counts by exactly the amounts promised.
6. Every suggested repair helps, and no merge, or group's best split, that was left off the list helps more than one that's on it. None that helps is left off a list that has room.
7. The labels that a repair was suggested for accept it, given a new label that isn't in use.

## Other rules
- The memory for a list of repairs grows with the items plus the repairs listed, and not with their product.
- Ties in gain are broken the same way each time, splits first, so a longer list of repairs begins with the shorter one.
- In a merge, the group with fewer items moves, and takes the other's label. If that other is an unassigned item, it's the moving side's label that's kept.
- Moving an item from one group to another isn't a single repair. It shows as a split, and then as a merge in the next comparison.
