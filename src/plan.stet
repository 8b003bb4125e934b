// A plan says which substitutes to use, and where. The search holds thousands that differ only a
// little, so plans share their pieces, and joining two takes constant time.

pub type Plan =
  | nothing
  // Uses the substitute that has this index among those that were declared.
  | use(Size)
  // Follows a plan for the child at this position.
  | inside(Size, Frozen<Plan>)
  | both(Frozen<(Plan, Plan)>)

pub data Step { path: List<Size>, substitute: Size }

pub fn Plan.then(take self, take next: Plan) -> Plan {
  if self is :nothing { return next }
  if next is :nothing { return self }
  :both(Frozen.of((self, next)))
}

pub fn Plan.for_child(take self, position: Size) -> Plan {
  if self is :nothing { :nothing } else { :inside(position, Frozen.of(self)) }
}

// Lists the steps in order. This doesn't recurse, since a plan is as deep as its record is wide.
pub fn Plan.steps(self) -> List<Step> {
  var steps = List<Step>(), path = List<Size>()
  var pending: List<Pending> = [Pending { plan: self, depth: 0 }]
  while pending.pop() is some(next) {
    decreases pending.sum(it => weight(it.plan))

    path.truncate(next.depth)
    match next.plan {
      :nothing => {}
      :use(substitute) => steps.push(Step { path, substitute })
      :inside(position, plan) => {
        path.push(position)
        pending.push(Pending { plan: plan.value, depth: path.size })
      }
      :both(pair) => {
        pending.push(Pending { plan: pair.1, depth: next.depth })
        pending.push(Pending { plan: pair.0, depth: next.depth })
      }
    }
  }

  steps
}

type Pending { plan: Plan, depth: Size }

spec fn weight(plan: Plan) -> Int {
  claim result >= 1

  match plan {
    :nothing | :use(_) => 1
    :inside(_, inner) => 1 + weight(inner)
    :both(pair) => 1 + weight(pair.0) + weight(pair.1)
  }
}
