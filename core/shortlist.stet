// Keeps the few changes that help most, out of those that the searches offer.
import ./gains { clean_cut_gain, join_gain }
import ./labels { Leaders }
import ./makeup { makeup_of }

// Each group is known by its first item.
pub type Plan =
  | merge(Int, Int)       // Two proposed groups.
  | split(Int, Set<Int>)  // A proposed group, and the trusted groups whose items leave it.

// What the repair that's made from a plan will gain.
pub spec fn Plan.gain_in(self, leaders: Leaders) -> Int {
  opaque
  match self {
    :merge(a, b) => join_gain(makeup_of(leaders, a), makeup_of(leaders, b))
    :split(group, leaving) => clean_cut_gain(makeup_of(leaders, group), leaving)
  }
}

type Candidate { gain: Int, arrival: Int, plan: Plan }

// Ties go to the earlier offer, so a longer list always begins with a shorter one.
fn Candidate.rank(self) -> (Int, Int) { (-@gain, @arrival) }

fn is_worse(a: Candidate, b: Candidate) -> Bool { a.rank() > b.rank() }

pub type Shortlist {
  pub readonly limit: Int,
  pub readonly leaders: ProofOnly<Leaders>,  // The groupings that its plans are for.
  arrivals: Int = 0,
  kept: Heap<Candidate> = Heap(),
} where limit > 0
  claim @kept.size <= @limit and is_heap(@kept.items(), is_worse)
  claim every candidate in @kept.items() {
    candidate.gain > 0 and candidate.gain == candidate.plan.gain_in(@leaders)
  }

pub fn Shortlist.new(limit: Int, leaders: ProofOnly<Leaders>) -> Shortlist {
  Shortlist { limit, leaders }
}

// Whether a change with this gain would get on the list. Once it's false, it stays false, so a
// search can skip whatever can't gain more.
pub fn Shortlist.wants(self, gain: Int) -> Bool {
  if @kept.size == @limit and @kept.peek() is some(worst) { gain > worst.gain } else { gain > 0 }
}

pub fn Shortlist.offer(edit self, gain: Int, take plan: Plan) {
  proved require gain == plan.gain_in(@leaders)

  if not @wants(gain) { return }
  if @kept.size == @limit { @kept.pop(is_worse) }
  @kept.push(Candidate { gain, arrival: @arrivals, plan }, is_worse)
  @arrivals += 1
}

pub fn Shortlist.best_first(self) -> List<Plan> {
  claim are_ranked(result.map(plan => plan.gain_in(@leaders)), @limit)

  @kept.unordered().sorted_by(candidate => candidate.rank()).map(candidate => candidate.plan)
}

// Whether a list's gains all help and never rise, and are no more than were asked for.
pub spec fn are_ranked(gains: [Int], limit: Int) -> Bool {
  gains.size <= limit and gains.all(gain => gain > 0) and gains.sorted((a, b) => a > b)
}
