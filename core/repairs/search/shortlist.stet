// Keeps the few changes that help most, out of those that the searches offer.
import ../../labels { Leaders }
import ./proofs/cuts { cuts_gain_at_most }
import ./proofs/gains { clean_cut_gain, join_gain }
import ./proofs/makeup { makeup_of }

// Each group is known by its first item.
pub type Plan =
  | merge(Int, Int)       // Two proposed groups.
  | split(Int, Set<Int>)  // A proposed group, and the trusted groups on one side of its cut.

// What the repair that's made from a plan will gain.
pub spec fn Plan.gain_in(self, leaders: Leaders) -> Int {
  opaque
  match self {
    :merge(a, b) => join_gain(makeup_of(leaders, a), makeup_of(leaders, b))
    :split(group, leaving) => clean_cut_gain(makeup_of(leaders, group), leaving)
  }
}

// The groups that a plan changes, lower first. A split names its group twice.
pub spec fn Plan.groups(self) -> (Int, Int) {
  match self {
    :merge(a, b) => both(a, b)
    :split(group, _) => (group, group)
  }
}

pub spec fn both(a: Int, b: Int) -> (Int, Int) {
  if a <= b { (a, b) } else { (b, a) }
}

// Whether merging two groups gains at most this much, or if they're the same, whether every split
// of that group does.
pub spec fn gains_at_most(leaders: Leaders, groups: (Int, Int), most: Int) -> Bool {
  opaque
  (a, b) = groups
  if a == b {
    cuts_gain_at_most(makeup_of(leaders, a), most)
  } else {
    join_gain(makeup_of(leaders, a), makeup_of(leaders, b)) <= most
  }
}

pub proof fn bound_can_rise(leaders: Leaders, groups: (Int, Int), most: Int, higher: Int) {
  about gains_at_most(leaders, groups, most), gains_at_most(leaders, groups, higher)
  claim if most <= higher and gains_at_most(leaders, groups, most) {
    gains_at_most(leaders, groups, higher)
  }
}

type Candidate { gain: Int, arrival: Int, plan: Plan } where gain > 0

// Ties go to the earlier offer, so a longer list always begins with a shorter one.
fn Candidate.rank(self) -> (Int, Int) { (-@gain, @arrival) }

fn is_worse(a: Candidate, b: Candidate) -> Bool { a.rank() > b.rank() }

pub type Shortlist {
  pub readonly limit: Int,
  pub readonly leaders: ProofOnly<Leaders>,  // The groupings that its plans are for.
  arrivals: Int = 0,
  kept: Heap<Candidate> = Heap(),
} where limit > 0
  claim @kept.size <= @limit and is_heap(@kept.items(), is_worse)
  claim @kept.items().all_distinct(candidate => candidate.plan.groups())
  claim every candidate in @kept.items() {
    candidate.gain == candidate.plan.gain_in(@leaders)
      and gains_at_most(@leaders, candidate.plan.groups(), candidate.gain)
  }

pub fn Shortlist.new(limit: Int, leaders: ProofOnly<Leaders>) -> Shortlist {
  claim every groups: (Int, Int) { not result.has(groups) }

  Shortlist { limit, leaders }
}

// The gain that a change has to beat.
pub spec fn Shortlist.bar(self) -> Int {
  opaque

  claim result >= 0

  if @kept.size == @limit and @kept.size > 0 { @kept.items()[0].gain } else { 0 }
}

pub spec fn Shortlist.has(self, groups: (Int, Int)) -> Bool {
  opaque
  any candidate in @kept.items() { candidate.plan.groups() == groups }
}

// Whether the best change to these groups is on the list, or doesn't belong there.
pub spec fn Shortlist.has_settled(self, groups: (Int, Int)) -> Bool {
  opaque
  @has(groups) or gains_at_most(@leaders, groups, @bar())
}

// Whether all that an earlier state of the list had settled is still settled.
pub spec fn Shortlist.follows(self, earlier: Shortlist) -> Bool {
  @leaders == earlier.leaders and @limit == earlier.limit and every groups: (Int, Int) {
    if earlier.has_settled(groups) { @has_settled(groups) }
  }
}

// Whether each change that it has, and an earlier state of it didn't, passes the test.
pub spec fn Shortlist.has_added_only(
  self,
  earlier: Shortlist,
  test: fn((Int, Int)) -> Bool,
) -> Bool {
  every groups: (Int, Int) {
    if @has(groups) { earlier.has(groups) or test(groups) }
  }
}

// A search may skip a change that can't gain enough to be wanted.
pub proof fn skipping_settles(best: Shortlist, groups: (Int, Int), most: Int) {
  require gains_at_most(best.leaders, groups, most), most <= best.bar()
  claim best.has_settled(groups)
}

// Whether a change with this gain would get on the list. Once it's false, it stays false, so a
// search can skip whatever can't gain more.
pub fn Shortlist.wants(self, gain: Int) -> Bool {
  claim result == (gain > @bar())

  if @kept.size == @limit and @kept.peek() is some(worst) { gain > worst.gain } else { gain > 0 }
}

pub fn Shortlist.offer(edit self, gain: Int, take plan: Plan) {
  proved require gain == plan.gain_in(@leaders), gains_at_most(@leaders, plan.groups(), gain)
  proved require not @has(plan.groups())
  claim @follows(old self) and @has_settled(plan.groups())
  claim @has_added_only(old self, groups => groups == plan.groups())

  if not @wants(gain) { return }
  proof unfold @has(plan.groups())
  if @kept.size == @limit {
    spec worst = @kept.items()[0]
    @kept.pop(is_worse)
    proof permutation_distinct(
      @kept.items() + [worst],
      (old @kept).items(),
      each => each.plan.groups(),
    )
  }

  candidate = Candidate { gain, arrival: @arrivals, plan }
  spec all = @kept.items() + [candidate]
  prove @kept.items().all_distinct(each => each.plan.groups())
  prove all.all_distinct(each => each.plan.groups())
  @kept.push(candidate, is_worse)
  @arrivals += 1
  prove @bar() >= (old self).bar()
  prove every each in (old @kept).items() { each.gain <= @bar() or @has(each.plan.groups()) }
}

pub fn Shortlist.best_first(self) -> List<Plan> {
  spec entries = result.map(plan => plan.entry_in(@leaders))

  claim are_ranked(entries, @limit)
  claim every groups: (Int, Int) {
    if @has_settled(groups) { answer_for(entries, groups, @limit, @leaders) }
  }

  ranked = @kept.unordered().sorted_by(candidate => candidate.rank())
  plans = ranked.map(candidate => candidate.plan)
  prove bar_of(plans.map(plan => plan.entry_in(@leaders)), @limit) >= @bar()
  prove every groups: (Int, Int) {
    if @has(groups) {
      any candidate in ranked { candidate.plan.groups() == groups }
    }
  }

  plans
}

// What a list says of one change: the groups that it's to, and its gain.
pub spec data Entry { groups: (Int, Int), gain: Int }

pub spec fn Plan.entry_in(self, leaders: Leaders) -> Entry {
  Entry { groups: @groups(), gain: @gain_in(leaders) }
}

// Whether a list's changes all help, best first, and are no more than were asked for. No merge is
// on it twice, and no group has two splits.
pub spec fn are_ranked(entries: [Entry], limit: Int) -> Bool {
  entries.size <= limit
    and entries.all_distinct(entry => entry.groups)
    and entries.all(entry => entry.gain > 0)
    and entries.sorted((a, b) => a.gain > b.gain)
}

// The most that a change which was left off a list may gain.
pub spec fn bar_of(entries: [Entry], limit: Int) -> Int {
  if entries.size == limit and entries.last() is some(last) { last.gain } else { 0 }
}

// Whether a list has the best change to these groups, or no change to them belongs on it.
pub spec fn answer_for(entries: [Entry], groups: (Int, Int), limit: Int, leaders: Leaders) -> Bool {
  gains_at_most(leaders, groups, bar_of(entries, limit)) or any entry in entries {
    entry.groups == groups and gains_at_most(leaders, groups, entry.gain)
  }
}

// Whether that's so of every merge, and every group's splits.
pub spec fn answer_for_all(entries: [Entry], limit: Int, leaders: Leaders) -> Bool {
  every a in leaders.proposed {
    every b in leaders.proposed { answer_for(entries, both(a, b), limit, leaders) }
  }
}
