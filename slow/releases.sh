#!/bin/sh
# Releases separate programs that add the package, and checks what each one prints. Run it from the
# project's top, after any change to a claim, a proof or README.md's examples. With an argument,
# it only releases the programs whose names contain that.
#
# A caller's release proves the package's claims again, and one that passes here can fail there.
# Each program starts with nothing cached, as a new user's would, and takes about a minute.

set -eu
package=$PWD
work=$(mktemp -d)
trap 'rm -rf "$work"' EXIT

# Releases NAME.stet, and compares what it prints with NAME.txt.
release() (
  cd "$work"
  {
    stet new "$1" tool empty && cd "$1" &&
      stet add "$package" net/backup_routes &&
      cp "../$1.stet" src/main.stet &&
      stet check --fix &&
      stet release --fresh &&
      out/main | diff "../$1.txt" -
  } > "$work/$1.log" 2>&1 || { cat "$work/$1.log"; echo "$1: FAILED"; exit 1; }
  echo "$1: released"
)

# Each of README.md's examples is followed by what it prints.
awk -v work="$work" '
  /^```stet$/ { file = work "/example_" ++count ".stet"; next }
  /^```text$/ { file = work "/example_" count ".txt"; next }
  /^```$/ { file = "" }
  file { print > file }
' README.md

if ! grep -q 'claim never panics' "$work"/example_*.stet; then
  echo "FAILED: no example in README.md shows that a caller never panics"
  exit 1
fi

# Writes a program that imports the calls in $2, and prints whether the condition in $3 holds. Any
# claim in $4 is made of the function that tests it.
caller() {
  echo true > "$work/$1.txt"
  cat > "$work/$1.stet" <<END
import net/backup_routes { Edge, Graph, Request, $2 }

fn is_answered(graph: Graph) -> Bool {
  ${4-}

  request = Request { from: 0, to: 1, count: 2, separation: :nodes }
  $3
}

fn main() {
  graph = Graph.new(2, [Edge.two_way(0, 1, 1), Edge.two_way(0, 1, 2), Edge.two_way(0, 1, 3)])
  Console.print("{is_answered(graph)}")
}
END
}

caller only_an_outage replan_independent \
  'replan_independent(graph, request, [:edge(0)]) is :plan(_)'

caller all_four 'independent, least_shared, replan_independent, replan_least_shared' \
  'independent(graph, request) is :routes(_)
    and least_shared(graph, request) is some(_)
    and replan_independent(graph, request, [:edge(0)], [[1]]) is :plan(_)
    and replan_least_shared(graph, request, [], [[2]], first_is_active: true) is some(_)'

# A release only proves the claims that its program needs. So each call also gets a program of its
# own, which needs the claims that it never panics, that it ends, and that it has enough routes.
relying_on() {
  caller "relying_on_$1" "$1" "$2" 'claim never panics
  claim terminates'
}

relying_on independent 'independent(graph, request) is :routes(routes) and routes[1].cost == 2'
relying_on least_shared \
  'least_shared(graph, request) is some(answer) and answer.routes[1].cost == 2'
relying_on replan_independent \
  'replan_independent(graph, request, [], [[2]]) is :plan(plan) and plan.routes[1].cost == 3'
relying_on replan_least_shared \
  'replan_least_shared(graph, request, [], [[2]]) is some(plan) and plan.routes[1].cost == 3'

status=0
for program in "$work"/*"${1-}"*.stet; do
  release "$(basename "$program" .stet)" || status=1
done

exit $status
