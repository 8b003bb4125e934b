// A plan says which substitutes to use, and where. The search holds thousands that differ only a
// little, so plans share what they have in common, and joining two takes constant time.

import ./moves { Use, moves_of, uses_in }

pub type Plan =
  | nothing
  // Uses the substitute that has this index among those that were declared.
  | use(Size)
  // Follows a plan for the child at this position.
  | inside(Size, Frozen<Plan>)
  | both(Frozen<(Plan, Plan)>)

pub data Step { path: List<Size>, substitute: Size }

pub fn Plan.then(take self, take next: Plan) -> Plan {
  claim moves_of(result) == moves_of(old self) + moves_of(old next)

  if self is :nothing { return next }
  if next is :nothing { return self }
  :both(Frozen.of((self, next)))
}

pub fn Plan.for_child(take self, position: Size) -> Plan {
  claim moves_of(result)
    == if old self is :nothing { [] } else { [:visit(position, moves_of(old self))] }

  if self is :nothing { :nothing } else { :inside(position, Frozen.of(self)) }
}

// Lists the steps in order. This doesn't recurse, since a plan is as deep as its record is wide.
pub fn Plan.steps(self) -> List<Step> {
  claim as_uses(result) == uses_in(moves_of(self), [])

  var steps = List<Step>(), path = List<Size>()
  var pending: List<Pending> = [Pending { plan: self, depth: 0 }]
  while pending.pop() is some(next) {
    invariant is_stack(pending, path.size)
    invariant as_uses(steps) + pending_uses(pending, path) == uses_in(moves_of(self), [])
    decreases pending.sum(it => weight(it.plan))

    spec before = path
    spec waiting = pending

    path.truncate(next.depth)
    match next.plan {
      :nothing => {}
      :use(substitute) => steps.push(Step { path, substitute })
      :inside(position, plan) => {
        path.push(position)
        pending.push(Pending { plan: plan.value, depth: path.size })
      }
      :both(pair) => {
        pending.push(Pending { plan: pair.1, depth: next.depth })
        pending.push(Pending { plan: pair.0, depth: next.depth })
      }
    }

    proof same_start_same_uses(waiting, before, path, next.depth)
  }

  steps
}

type Pending { plan: Plan, depth: Size }

spec fn weight(plan: Plan) -> Int {
  claim result >= 1

  match plan {
    :nothing | :use(_) => 1
    :inside(_, inner) => 1 + weight(inner)
    :both(pair) => 1 + weight(pair.0) + weight(pair.1)
  }
}

pub spec fn as_uses(steps: [Step]) -> List<Use> {
  steps.map(step => Use { path: step.path, index: step.substitute })
}

// No plan is deeper than those that come before it, or than the current path.
spec fn is_stack(pending: [Pending], depth: Int) -> Bool {
  every j in 0..pending.size {
    pending[j].depth <= depth and every i in 0..j { pending[i].depth <= pending[j].depth }
  }
}

spec fn pending_uses(pending: [Pending], path: [Int]) -> List<Use> {
  next = pending.last() else return []
  uses_in(moves_of(next.plan), path[..min(next.depth, path.size)])
    + pending_uses(pending[..pending.size - 1], path)
}

proof fn same_start_same_uses(pending: [Pending], a: [Int], b: [Int], depth: Int) {
  require 0 <= depth <= min(a.size, b.size), a[..depth] == b[..depth]
  require every it in pending { it.depth <= depth }
  claim pending_uses(pending, a) == pending_uses(pending, b)

  if pending.last() is some(next) {
    same_start_same_uses(pending[..pending.size - 1], a, b, depth)
  }
}
