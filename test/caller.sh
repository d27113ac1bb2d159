#!/bin/sh
# Adds the library to a new project, as a user would, and checks that it gives that project the same
# answers as the command, and refusals that it can handle. It runs in an empty folder.
set -eu

project=$(cd "$(dirname "$0")/.." && pwd)

stet new caller tool empty
cp "$project/examples/week.json" "$project/examples/guarantee.json" caller/src
cat > caller/src/main.stet <<'END'
import ops/fairshare

const week: Str = embed "week.json"
const guarantee: Str = embed "guarantee.json"

fn main() {
  cpu = fairshare.allocate(fairshare.read(week), "cpu")
  why = fairshare.explain(cpu, "north/climate/ann", "south/genomes/di")
  Console.print(fairshare.allowances_as_table(cpu).trim_end())
  Console.print(fairshare.allowances_as_json([cpu]).trim_end())
  Console.print(fairshare.explanation_as_text(why).trim_end())

  storms = fairshare.allocate(fairshare.read(guarantee), "cpu")
  for project in storms.members[0].members {
    if project.grant.is_lifted { Console.print("{project.terms.name} is lifted") }
  }

  for each in fairshare.explain(storms, "north/quarks", "north/storms").set_asides() {
    Console.print("Set aside for {each.path}: {each.hours} hours.")
  }

  Console.print(fairshare.allowances_as_json([cpu, storms]) catch fairshare.RepeatedMachine(e) {
    "{e.name}: {e}"
  })

  north = cpu.members[0]
  for member in [north, north.members[0], north.members[0].members[0]] {
    Console.print(fairshare.allowances_as_table(member) catch fairshare.NotAMachine(e) { "{e}" })
    Console.print(fairshare.allowances_as_json([cpu, member]) catch fairshare.NotAMachine(e) { "{e}" })
    Console.print((fairshare.explain(member, "ann", "bob").fork) catch fairshare.NotAMachine(e) { "{e}" })
  }
}
END

{
  "$PROGRAM" allocate caller/src/week.json --machine cpu
  "$PROGRAM" allocate caller/src/week.json --machine cpu --json
  "$PROGRAM" explain caller/src/week.json north/climate/ann south/genomes/di --machine cpu
  echo 'storms is lifted'
  "$PROGRAM" explain caller/src/guarantee.json north/quarks north/storms | grep 'Set aside'
  echo 'cpu: two of the results are for a machine called cpu'
  for name in north climate ann; do
    for _ in table json explanation; do echo "the result for $name isn't a whole machine's"; done
  done
} > expected

cd caller
stet add "$project" ops/fairshare
stet run src/main.stet > ../out
diff ../expected ../out
