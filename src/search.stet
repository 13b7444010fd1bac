// Searches for the order of buses and controllers that gives the clearest picture, by simulated
// annealing. Its seed is fixed, so a listing always gives the same layout.
import random { Rng }
import ./car { Car, ControllerId }
import ./layout { Layout }
import ./packing { Order, Wiring }
import ./routes

// What each flaw adds to a layout's cost.
const per_crossing = 48
const per_bar_column = 4
const per_tap_row = 2
const per_sheet_column = 3
const per_upward_hop = 4

// Each run starts from the best order so far, and cools from one of these to 0. A hot run can undo
// a crossing, and a cold one tidies up.
const temperatures = [100, 50, 100, 20, 70, 40, 15, 0]

// An order and how good it is.
data Candidate { order: Order, crossings: Int, cost: Int }

// Only between layouts that have equally few crossings does the rest of the cost decide.
fn Candidate.beats(self, other: Candidate) -> Bool {
  (@crossings, @cost) < (other.crossings, other.cost)
}

// What stays the same during a search.
data Problem {
  car: Car,
  wiring: Wiring,
  everyone: List<ControllerId>,
  hops: List<routes.Hop>,  // every hop that some trim's routes take
}

fn Problem.new(car: Car) -> Problem {
  var hops = Set<routes.Hop>()
  for trim in 0..car.trims.size {
    for route in routes.find(car, trim).to_bus {
      if route?.last() is some(hop) { hops.add(hop) }
    }
  }

  Problem { car, wiring: Wiring(car), everyone: car.all_controllers(), hops: hops.keys() }
}

// The layout is judged with every controller drawn. A trim's sheet leaves some out, which can only
// shorten its bars and remove crossings.
fn Problem.judge(self, take order: Order) -> Candidate {
  layout = packing.pack(@car, @wiring, order)
  spans = layout.spans(@car, @everyone)
  crossings = layout.crossings(@car, @everyone, spans).size
  bar_columns = spans.sum(found => found.map(span => span.last - span.first) else 0)
  tap_rows = layout.places.sum(place => place.bottom - place.top)

  // The picture reads best when the modem is at the top and updates flow down.
  upward_hops = layout.places[@car.modem].top + @hops.count(hop => {
    hop.sender != @car.modem and layout.bus_rows[hop.bus] == layout.places[hop.sender].top
  })

  cost = crossings * per_crossing
    + bar_columns * per_bar_column
    + tap_rows * per_tap_row
    + layout.column_count() * per_sheet_column
    + upward_hops * per_upward_hop
  Candidate { order, crossings, cost }
}

// Moves one item, or a run of them, to another position, and sometimes turns the run around.
fn move_run(edit items: List<Size>, edit rng: Rng) {
  if items.size < 2 { return }
  size = if rng.chance(0.5) { 1 } else { rng.between(1, items.size) }
  from = rng.between(0, items.size - size)
  var run = copy items[from..from + size]
  if rng.chance(0.3) { run.reverse() }
  items.remove_range(from, from + size)
  to = rng.between(0, items.size)
  items = items[..to] + run + items[to..]
}

fn Problem.vary(self, take order: Order, edit rng: Rng) -> Order {
  match rng.below(10) {
    0..=2 => move_run(edit order.buses, edit rng)
    3..=5 => move_run(edit order.links, edit rng)
    6..=8 => if rng.choice(order.buses) is some(bus) {
      order.leading[bus] = rng.between(0, @wiring.leaves_on[bus].size)
    }
    else => if rng.choice(order.links) is some(link) {
      order.gaps[link] = rng.between(0, order.gaps[link] + 1)
    }
  }

  order
}

fn Problem.anneal(self, edit best: Candidate, temperature: Int, steps: Int, edit rng: Rng) {
  var current = copy best
  for steps_left in reverse 0..steps {
    var order = @vary(current.order, edit rng)

    // A bus often has to move together with its link for either move to pay.
    while rng.chance(0.3) { order = @vary(order, edit rng) }

    next = @judge(order)
    if next.beats(best) { best = next }
    allowance = rng.between(0, temperature * steps_left / steps)
    if next.cost <= current.cost + allowance { current = next }
  }
}

// A small network needs few steps. A huge one gets few, since each step takes time for every bus,
// controller and row of tap.
fn Problem.steps_per_run(self, first: Order) -> Int {
  step_work = @everyone.size + first.buses.size * (1 + first.links.size / 16)
  min(50 * (first.buses.size + first.links.size).pow(2), 16_000_000 / step_work)
}

pub fn arrange(car: Car) -> Layout {
  claim result.is_valid(car)

  problem = Problem(car)
  var best = problem.judge(packing.first_order(car, problem.wiring)), rng = random.new(1)
  steps = problem.steps_per_run(best.order)
  for temperature in temperatures { problem.anneal(edit best, temperature, steps, edit rng) }

  layout = packing.pack(car, problem.wiring, best.order)
  if not layout.is_valid(car) { panic("packing gives every controller cells of its own") }
  layout
}
