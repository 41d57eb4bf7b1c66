import ../arrive { Block, Checks, assemble }
import ../tests/helpers/samples { Shape, quiet_sample }
import ./routes { flows_of }

// How many checks the first plan adds by itself.
fn first_plan_count(program: [Block], checks: Checks, deadline: Int) -> Int {
  routes = stray_routes(flows_of(assemble(program, checks).code))
  first_plan(Search(routes, deadline)).count(has_check => has_check)
}

test "no program gets more checks than the first plan has" (seed: u64, checks: Checks) {
  set_time_limit(120s)
  program = quiet_sample(seed, each(Shape.all)).program
  before = assemble(program, checks).check_count()
  for deadline in 2..=20 {
    expect assemble(program, checks, deadline).check_count()
      <= before + first_plan_count(program, checks, deadline)
  }
}

// The totals are those of the assembler when it had no second plan, which later ones mustn't
// exceed.
test "the first plan adds as many checks as it always has" {
  set_time_limit(120s)
  (checks, expected): (Checks, Int) = each((:outputs, 4404), (:loops, 3293))
  var total = 0
  for seed in 0..50 {
    program = quiet_sample(u64(seed), :long).program
    for deadline in [3, 7, 20] { total += first_plan_count(program, checks, deadline) }
  }

  expect total == expected
}
