// A car model's network: its buses, the controllers that join them, and the trims that have each.
import ./input { max_amount }

// Buses, controllers and trims are known by their positions in a Car's lists.
pub type BusId = Size
pub type ControllerId = Size
pub type TrimId = Size

pub type Speed = Int where 1 <= it <= max_amount  // in bytes a second

pub data Controller { name: Text, buses: List<BusId>, forwards: Bool, trims: List<TrimId> }

pub data Car {
  model: Text,
  trims: List<Text>,
  buses: List<Text>,
  controllers: List<Controller>,
  modem: ControllerId,
  speeds: List<Speed>? = none,  // for each bus
}
  where modem < controllers.size,
    if speeds is some(listed) { listed.size == buses.size },
    every controller in controllers {
      every bus in controller.buses { bus < buses.size }
    }

pub fn Car.joins(self, controller: ControllerId, bus: BusId) -> Bool {
  @controllers[controller].buses.has(bus)
}

pub fn Car.is_fitted(self, controller: ControllerId, trim: TrimId) -> Bool {
  @controllers[controller].trims.has(trim)
}

// In a listing that has no speeds, all buses count as equally fast.
pub fn Car.speed(self, bus: BusId) -> Speed {
  claim result == bus_speed(self, bus)

  if @speeds is some(speeds) { speeds[bus] } else { max_amount }
}

pub spec fn bus_speed(car: Car, bus: Int) -> Int { car.speeds?.get(bus) else max_amount }

pub fn Car.all_controllers(self) -> List<ControllerId> {
  List.filled_by(@controllers.size, id => id)
}

pub fn Car.title(self, trim: TrimId) -> Text { "{@model}: {@trims[trim]}" }
