// Finds updates that wait for each other in a circle, and puts that in words.
import graph { Graph }
import ./campaign { Update }
import ./car { Car }

// Takes the positions that each update waits for. In the result, each waits for the next, and the
// last for the first.
pub fn find(awaited: [List<Size>]) -> List<Size>? {
  waits = Graph.of(awaited, (edges, others) => {
    for other in others { edges.add(other) }
  })

  _ = waits.reverse_toposort() catch cycle { return cycle.nodes.map(node => Size(node)) }
  none
}

// As in: "Lights" is after "Gateway", which passes on the update for "Lights"
pub fn describe(car: Car, circle: [Update]) -> Text {
  waits = List.filled_by(circle.size, at => {
    next = circle[(at + 1) % circle.size].controller
    reason = if circle[at].after.has(next) { "is after" } else { "passes on the update for" }
    "{reason} \"{car.controllers[next].name}\""
  })

  "\"{car.controllers[circle[0].controller].name}\" {waits.join(", which ")}"
}

expect find([[1, 2], [2], []]) is none
expect find([[1], [2], [3, 1], []]) == some([1, 2])
