// Finds updates that wait for each other in a circle, and puts that in words.
import graph { Graph }
import ./car { Car, TrimId }
import ./input { Mistake }
import ./update { Update }

// Takes the positions that each update waits for. In the result, each waits for the next, and the
// last for the first.
pub fn find(awaited: [List<Size>]) -> List<Size>? {
  waits = Graph.of(awaited, (edges, others) => {
    for other in others { edges.add(other) }
  })

  _ = waits.reverse_toposort() catch cycle { return cycle.nodes.map(node => Size(node)) }
  none
}

// For a circle of `after` lists alone, which is a mistake whatever the trim.
pub fn mistake_in_lists(car: Car, circle: [Update]) -> Mistake {
  Mistake { message: "the \"after\" lists go round in a circle: {describe(car, circle)}" }
}

// For a circle that depends on this trim's routes.
pub fn mistake_in_trim(car: Car, trim: TrimId, circle: [Update]) -> Mistake {
  waits = describe(car, circle)
  Mistake { message: "in the trim \"{car.trims[trim]}\", updates wait in a circle: {waits}" }
}

// As in: "Lights" is after "Gateway", which passes on the update for "Lights"
fn describe(car: Car, circle: [Update]) -> Text {
  waits = List.filled_by(circle.size, at => {
    next = circle[(at + 1) % circle.size].controller
    reason = if circle[at].after.has(next) { "is after" } else { "passes on the update for" }
    "{reason} \"{car.controllers[next].name}\""
  })

  "\"{car.controllers[circle[0].controller].name}\" {waits.join(", which ")}"
}

expect find([[1, 2], [2], []]) is none
expect find([[1], [2], [3, 1], []]) == some([1, 2])
