// A slow, plain model of one trim's updates, written from the rules in README.md and NOTES.md. It
// must share no code with what it checks.
import ./car { Car }
import ./readback

pub data Leg { sender: Size, bus: Size }

pub type Model {
  pub readonly car: Car,
  trim: Size,
  legs_to_controller: List<Int?>,
  legs_to_bus: List<Int?>,
}

// Lowers the counts of legs until none can be lowered.
pub fn Model.new(car: Car, trim: Size) -> Model {
  var model = Model {
    car,
    trim,
    legs_to_controller: List.filled(car.controllers.size, none),
    legs_to_bus: List.filled(car.buses.size, none),
  }

  if model.has(car.modem) { model.legs_to_controller[car.modem] = 0 }
  loop {
    before = copy model.legs_to_controller
    for bus in 0..car.buses.size {
      senders = model.members(bus).filter(id => model.sends(id))
      model.legs_to_bus[bus] = senders.filter_map(id => before[id]).min().map(legs => legs + 1)
    }

    for id in model.fitted().filter(id => id != car.modem) {
      fewest = car.controllers[id].buses.filter_map(bus => model.legs_to_bus[bus]).min()
      model.legs_to_controller[id] = fewest
    }

    if model.legs_to_controller == before { return model }
  }
}

// The blocks that Unicode sets aside for them, less the byte-order mark.
pub fn is_hebrew_or_arabic(char: Char) -> Bool {
  char is '\u{590}'..='\u{6ff}' | '\u{750}'..='\u{77f}' | '\u{870}'..='\u{8ff}'
    or char is '\u{fb1d}'..='\u{fdff}' | '\u{fe70}'..='\u{fefe}'
    or char is '\u{10e60}'..='\u{10e7f}' | '\u{10ec0}'..='\u{10eff}' | '\u{1ee00}'..='\u{1eeff}'
}

// A Hebrew or Arabic name goes between left-to-right marks.
fn written(name: Str) -> Text {
  mark = if name.chars.any(is_hebrew_or_arabic) { "\u{200e}" } else { "" }
  "{mark}{quoted(name)}{mark}"
}

fn quoted(name: Str) -> Text {
  has_punctuation = [",", ">", "[", "]"].any(sign => name.contains(sign))
  if not has_punctuation and not readback.as_seen(name).starts_with(`"`) { return name }
  `"` + name.split('"').list().join(`""`) + `"`
}

pub fn Model.has(self, id: Size) -> Bool { @car.controllers[id].trims.has(@trim) }
pub fn Model.name(self, id: Size) -> Text { written(@car.controllers[id].name) }
pub fn Model.names(self, ids: [Size]) -> Text { ids.map(id => @name(id)).join(", ") }
fn Model.sends(self, id: Size) -> Bool { id == @car.modem or @car.controllers[id].forwards }

pub fn Model.fitted(self) -> List<Size> {
  List<Size>.filled_by(@car.controllers.size, id => id).filter(id => @has(id))
}

pub fn Model.members(self, bus: Size) -> List<Size> {
  @fitted().filter(id => @car.controllers[id].buses.has(bus))
}

pub fn Model.unreachable(self) -> List<Size> {
  @fitted().filter(id => @legs_to_controller[id] is none)
}

pub fn Model.bus_speed(self, bus: Size) -> Int { (@car.speeds else return 1)[bus] }

// The speed of the slowest bus. The modem's own route has none.
pub fn Model.speed(self, route: [Leg]) -> Int? { route.map(leg => @bus_speed(leg.bus)).min() }

fn Model.first_fastest(self, routes: [List<Leg>]) -> List<Leg>? {
  best = routes.filter_map(route => @speed(route)).max()
  routes.first_where(route => @speed(route) == best)
}

// If the fastest of the shortest routes tie, a bus is fed by the gateway that's listed first.
pub fn Model.bus_route(self, bus: Size) -> List<Leg>? {
  legs = try @legs_to_bus[bus]
  senders = @members(bus).filter(id => @sends(id) and @legs_to_controller[id] == legs - 1)
  @first_fastest(
    senders.filter_map(sender => @route(sender).map(before => before + [Leg { sender, bus }]))
  )
}

// If they tie for a controller, it takes the update from the bus that it lists first.
pub fn Model.route(self, id: Size) -> List<Leg>? {
  legs = try @legs_to_controller[id]
  if legs == 0 { return some([]) }
  buses = @car.controllers[id].buses.filter(bus => @legs_to_bus[bus] == legs)
  @first_fastest(buses.filter_map(bus => @bus_route(bus)))
}

pub fn Model.bus_name(self, bus: Size) -> Text { "[{written(@car.buses[bus])}]" }

pub fn Model.stops(self, route: [Leg]) -> List<Text> {
  route.flat_map(leg => [@name(leg.sender), @bus_name(leg.bus)])
}

pub fn Model.words(self, route: [Leg]) -> Text { @stops(route).join(" > ") }

// Those whose routes cross this gateway.
pub fn Model.carried(self, gateway: Size) -> List<Size> {
  if gateway == @car.modem { return [] }
  @fitted().filter(id => (@route(id) else []).any(leg => leg.sender == gateway))
}

// Those that are lost when this gateway is taken out of the car.
pub fn Model.cut_off(self, gateway: Size) -> List<Size> {
  if gateway == @car.modem { return [] }
  var without = copy @car
  without.controllers[gateway].trims = []
  Model(without, @trim).unreachable().filter(id => @legs_to_controller[id] is not none)
}
