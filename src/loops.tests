import ../arrive { Block, assemble }
import ../tests/helpers/programs { summing, with_exit }
import ./routes { flows_of, legal_routes }

fn depths(program: [Block]) -> List<Int> {
  loop_depths(legal_routes(flows_of(assemble(program, :outputs).code)))
}

// That's an input, a branch, two adds and a jump, and then a check, an output and the exit.
test "a restart puts a loop around the summing program's own" {
  expect depths(summing) == [0, 1, 1, 1, 1, 0, 0, 0, 0]
  expect depths(with_exit(summing, "done", :restart)) == [1, 2, 2, 2, 2, 1, 1, 1]
}

test "a loop's exit isn't in it, even if it sits between the loop's blocks" {
  program = with_exit(summing, "test", :branch(:less(:r2, :r1), "add", "done"))
  expect depths(program) == [0, 1, 0, 0, 0, 0, 1, 1, 1]
}

test "loops that go back to the same top count as one" {
  expect depths(with_exit(summing, "done", :jump("test"))) == [0, 1, 1, 1, 1, 1, 1, 1]
}
