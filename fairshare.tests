// These tests call the library as another project would.
import json

const week: Str = embed "examples/week.json"
const too_many_on_gpu: Str = embed "test/plans/guarantees/too_many_on_gpu.json"

test "the README's example of the library" {
  plan = read(week)
  cpu = allocate(plan, "cpu")
  expect cpu.members[0].allowance() == 66_667

  why = explain(cpu, "north/climate/ann", "south/genomes/di")
  expect why.difference() == -666 and why.main_cause() == :usage
}

test "the library reports on a whole machine, and not on a branch" {
  cpu = allocate(read(week), "cpu")
  north = cpu.members[0]
  stars = cpu.members[1].members[1]
  expect allowances_as_table(stars) fails NotAMachine { name: "stars" }
  expect allowances_as_json([stars]) fails NotAMachine { name: "stars" }
  expect explain(north, "climate", "quarks") fails NotAMachine { name: "north" }
  expect stars.grant.released() == 21_666 and cpu.unused() == 0
}

test "allocate refuses a plan that guarantees too much on another machine" {
  unchecked = json.decode_strict<Plan>(too_many_on_gpu)
  expect allocate(unchecked, "cpu") fails PlanProblem.machine_overcommitted("gpu", 101, 100)
}
