// A car model's network: its buses, the controllers that join them, and the trims that have each.
import unicode

// Buses, controllers and trims are known by their positions in a Car's lists.
pub type BusId = Size
pub type ControllerId = Size
pub type TrimId = Size

pub const max_speed = 1_000_000_000_000
pub type Speed = Int where 1 <= it <= max_speed  // in bytes a second

pub data Controller { name: Text, buses: List<BusId>, forwards: Bool, trims: List<TrimId> }

pub data Car {
  model: Text,
  trims: List<Text>,
  buses: List<Text>,
  controllers: List<Controller>,
  modem: ControllerId,
  speeds: List<Speed>? = none,  // for each bus
}
  where modem < controllers.size,
    if speeds is some(listed) { listed.size == buses.size },
    every controller in controllers {
      every bus in controller.buses { bus < buses.size }
    }

pub fn Car.joins(self, controller: ControllerId, bus: BusId) -> Bool {
  @controllers[controller].buses.has(bus)
}

pub fn Car.is_fitted(self, controller: ControllerId, trim: TrimId) -> Bool {
  @controllers[controller].trims.has(trim)
}

// In a listing that has no speeds, all buses count as equally fast.
pub fn Car.speed(self, bus: BusId) -> Speed {
  claim result == bus_speed(self, bus)

  if @speeds is some(speeds) { speeds[bus] } else { max_speed }
}

pub spec fn bus_speed(car: Car, bus: Int) -> Int { car.speeds?.get(bus) else max_speed }

pub fn Car.all_controllers(self) -> List<ControllerId> {
  List.filled_by(@controllers.size, id => id)
}

pub fn Car.title(self, trim: TrimId) -> Text { "{@model}: {@trims[trim]}" }

// Names are compared by this key. It leaves out case, invisible characters, and the kind and number
// of spaces, since a reader of the sheet couldn't tell two things apart by those.
pub fn name_key(name: Str) -> Text {
  var visible = ""
  for char in name.chars {
    if not unicode.is_default_ignorable(char) { visible.push_char(char) }
  }

  unicode.name_key(unicode.words(visible).join(" "))
}
