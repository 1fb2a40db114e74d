# regroup

A Stet package that grades a proposed grouping, such as a deduplicator's, against a trusted one. It scores the grouping by pairs, by items and by information, and ranks the merges and splits that would repair it most.

Add it to a program with `stet add PATH/TO/THIS/FOLDER local/regroup`.

```stet
import local/regroup { Verdict, compare }

fn main() {
  var proposed: List<Int?> = [1, 1, 1, none, none, 1]
  trusted: List<Verdict<Text>> =
    [:group("ann"), :group("ann"), :alone, :group("jon"), :group("jon"), :unjudged]

  comparison = compare(proposed, trusted)
  if comparison.pairs().f1() is some(score) { Console.print("F1 {score}") }

  for rank, repair in comparison.repairs(10) {
    Console.print("{repair.kind.name} {repair.staying} and {repair.moving}: gain {repair.gain()}")
    if repair.fits(proposed) { repair.apply(edit proposed, 100 + rank) }
  }

  Console.print("{compare(proposed, trusted).pairs().errors()} errors left")
}
```
```text
F1 0.4
split [0, 1, 5] and [2]: gain 2
merge [3] and [4]: gain 1
0 errors left
```
demo/main.stet is a longer example, which `stet build demo/main.stet -o tmp/demo` builds.

## Labels
An item is a position in the two lists, so `compare` fails with `SizesDiffer` unless they're the same size. Each side's labels may be of any type that can be a Map's key.

| Side | Value | Meaning |
|-|-|-|
| Proposed | a label | It's with the other items that have this label |
| | `none` | It's unassigned, and counts as a group of one |
| Trusted | `:group(label)` | It belongs with the other items that have this label |
| | `:alone` | It belongs with no other item |
| | `:unjudged` | It isn't covered, and is left out of every count and score |

## Scores
| On a `Comparison` | What it gives |
|-|-|
| `pairs()` | The counts `correct`, `wrong`, `missed` and `apart`, with `total()`, `errors()`, `precision()`, `recall()`, `f1()`, `rand_index()` and the chance-corrected `adjusted_rand_index()` |
| `item_score(item)`, `mean_item_score()` | B-cubed `precision`, `recall` and `f1()`, for one judged item or over all of them |
| `information()` | `mutual`, `mixing`, `scattering`, `proposed_entropy()`, `trusted_entropy()` and `variation()` in nats, and `homogeneity()`, `completeness()` and `v_measure()` |
| `adjusted_mutual_information()` | Mutual information corrected for chance, against the arithmetic mean of the entropies |
| `overlaps()` | The sparse table: how many judged items each proposed group shares with each trusted one |
| `size()`, `judged()` | How many items there are, and how many the trusted set covers |

A score that would be 0/0 is `none`, where other libraries often give 0 or 1. For example, a proposal that groups nothing has no pair precision.

## Repairs
`repairs(limit)` lists single changes, best first. A merge joins two groups, and a split cuts one in two, in the best way that there is. Only changes that help are listed.

| On a `Repair` | What it gives |
|-|-|
| `kind` | `:merge` or `:split` |
| `staying`, `moving` | The items on its two sides, including unjudged ones |
| `change` | What it adds to each pair count. `pairs().plus(change)` previews the pair scores |
| `gain()` | The drop in `wrong + missed`, by which repairs are ranked |
| `fits(labels)` | Whether its groups still have just the items listed |
| `apply(edit labels, new_label)` | Makes the change in your proposed labels. A split needs the new label, and so does a merge of two unassigned items. It fails with `:groups_changed` or `:label_in_use` |

Each repair is priced as if it were the only one. Repairs to different groups can all be applied. Once a group has changed, its other repairs are refused, so compare again for new ones.

## Speed
A million items are scored in about half a second, with up to about 250 MB, and their best 100 repairs usually take less. The slowest shape tried took 2 seconds to rank: 40,000 groups that are each mostly of the same trusted group, with strays from the same few others. On such input, the search for merges can at worst take time in the square of the number of groups. Each `fits` or `apply` reads all the labels.

## What's proved
These are proved for labels that are texts or whole numbers, and for calls that return. The laws in proved.stet use texts, and rename them to numbers.
- Each of the four pair counts is what you'd get by looking at every pair of judged items, and together they add up to all the pairs judged. `compare` refuses only lists of different sizes.
- An unassigned item is never counted as together with another item.
- Renaming groups gives the very same `Comparison`, and so the same scores and repairs.
- Whenever a suggested repair is applied, the pair counts change by exactly the amounts promised, even after other changes to the labels. A refused repair changes nothing. That a fresh repair is accepted is only tested.

## What's only tested
- The scores' formulas, against a plain model, worked examples, and every shuffle of small inputs. So is the rule that unjudged items change none of them.
- That each repair helps and that none better is left out, against trying every merge and split of small inputs.
- A million items in seven shapes (test/large.stet).

Indexes and overflow are checked at run time. A negative `limit`, or an `item` that's out of range, panics.
