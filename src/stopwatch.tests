// A slow, plain model of a campaign, which follows it a second at a time. It's written from the
// rules in README.md, and must share no code with what it checks.
import ./model { Leg, Model }
import ./update { Update }

pub data Timed { controller: Size, start: Int, sent: Int, done: Int }

data Transfer { update: Update, route: List<Leg>, left: Int, start: Int? = none, sent: Int? = none }

// Returns the updates that are carried out, by start and then in campaign order, or none if some of
// them would wait forever.
pub fn time(model: Model, updates: [Update]) -> List<Timed>? {
  var transfers = updates.filter_map(update => {
    some(Transfer { update, route: try model.route(update.controller), left: update.bytes })
  })

  // One at a time and a byte a second, they'd all be done by then.
  limit = updates.sum(update => update.bytes + update.restart)
  var second = 0
  while transfers.any(transfer => transfer.sent is none) {
    if second > limit { return none }
    pass_second(model, edit transfers, second)
    second += 1
  }

  timed = transfers.map(transfer => {
    (some(start), some(sent)) = (transfer.start, transfer.sent) else panic("it was sent")
    update = transfer.update
    Timed { controller: update.controller, start, sent, done: sent + update.restart }
  })

  timed.sorted_by(row => row.start)
}

fn is_ready(model: Model, transfers: [Transfer], update: Update, second: Int) -> Bool {
  id = update.controller
  transfers.all(other => {
    is_passed_on = if id == model.car.modem {
      other.update.controller != id
    } else {
      other.route.any(leg => leg.sender == id)
    }

    is_awaited = is_passed_on or update.after.has(other.update.controller)
    not is_awaited or (other.sent is some(sent) and sent + other.update.restart <= second)
  })
}

fn pass_second(model: Model, edit transfers: [Transfer], second: Int) {
  turns = List<Size>
    .filled_by(transfers.size, at => at)
    .filter(at => transfers[at].sent is none)
    .filter(at => is_ready(model, transfers, transfers[at].update, second))
    .sorted_by(at => (model.speed(transfers[at].route) else 0, at))
  var carried = List.filled(model.car.buses.size, 0)
  for at in turns {
    edit transfer = transfers[at]
    if transfer.update.controller == model.car.modem {
      transfer.start = second
      transfer.sent = second
      continue
    }

    // It sends a byte at a time, for as long as all of its buses have room.
    while transfer.left > 0
        and transfer.route.all(leg => carried[leg.bus] < model.bus_speed(leg.bus)) {
      for leg in transfer.route { carried[leg.bus] += 1 }
      transfer.left -= 1
      transfer.start = transfer.start else second
    }

    if transfer.left == 0 { transfer.sent = second + 1 }
  }
}

pub fn unreachable(model: Model, updates: [Update]) -> List<Size> {
  updates.map(update => update.controller).filter(id => model.unreachable().has(id))
}

// Each update that's carried out though some that it's after aren't, and those, in campaign order.
pub fn unmet(model: Model, updates: [Update]) -> List<(Size, List<Size>)> {
  updates.filter_map(update => {
    if model.route(update.controller) is none { return none }
    missing = update.after
      .filter(id => model.route(id) is none)
      .sorted_by(id => updates.find_where(other => other.controller == id) else panic("it has one"))
    if missing.is_empty() { none } else { some((update.controller, missing)) }
  })
}

pub fn total(timed: [Timed]) -> Int { timed.max_by(row => row.done)?.done else 0 }

pub fn clock(seconds: Int) -> Text {
  "{seconds / 3600}:{(seconds % 3600 / 60).zero_pad(2)}:{(seconds % 60).zero_pad(2)}"
}

pub fn Timed.clocks(self) -> List<Text> { [@start, @sent, @done].map(clock) }

pub fn seconds_in(label: Str) -> Int {
  [hours, minutes, seconds] =
    label.split(':').filter_map(part => part.to_int()) else panic("it's a time")
  hours * 3600 + minutes * 60 + seconds
}
