// Compares the package with its plain version, on the benchmark's trees.
import random
import treetasks { Plan }
import ../bench/families { Shape }
import ../tests/compare
import ../tests/plain { PlainPlan }

fn main() {
  var rng = random.new(1)
  for shape in Shape.all {
    tasks = families.family_tree(shape, 500_000, edit rng)
    plan = Plan(tasks)
    plain_plan = PlainPlan(tasks)
    compare.plans(plan, plain_plan)
    for factor in [1, 2, 10] {
      compare.schedules(plan, plain_plan, factor * plan.needed_bytes, 64, edit rng)
    }
  }
}
