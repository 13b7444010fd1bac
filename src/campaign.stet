// Reads the JSON file in which the update group lists the updates of a campaign.
import json { Json }
import ./car { Car, ControllerId }
import ./circles
import ./input { Mistake, Name, Names }
import ./json_errors
import ./update { ByteCount, Restart, Update }

type ListedUpdates = List<ListedUpdate> where it.size > 0, "needs at least one update"

data Campaign is Json { updates: ListedUpdates }

data ListedUpdate is Json {
  controller: Name,
  bytes: ByteCount,
  restart: Restart = 0,
  after: List<Name> = [],
}

pub fn parse(car: Car, source: [u8]) -> List<Update> {
  if car.speeds is none {
    fail Mistake { message: "the listing has no \"speeds\", which a campaign needs" }
  }

  campaign = json.decode_strict<Campaign>(source) catch e {
    fail json_errors.mistake(:campaign, e, source)
  }

  listed = campaign.updates
  names = Names("controller", car.controllers.map(controller => controller.name))
  ids = names.find_each(listed.map(update => update.controller), "the campaign")
  updates = List.filled_by(listed.size, at => Update {
    controller: ids[at],
    bytes: listed[at].bytes,
    restart: listed[at].restart,
    after: after_of(listed[at], ids[at], names, ids),
  })

  awaited = updates.map(update => {
    update.after.map(id => Size(ids.find(id) else panic("it has an update")))
  })

  if circles.find(awaited) is some(circle) {
    fail circles.mistake_in_lists(car, circle.map(at => updates[at]))
  }

  updates
}

fn after_of(
  update: ListedUpdate,
  own: ControllerId,
  names: Names,
  updated: [ControllerId],
) -> List<ControllerId> {
  user = "the \"after\" of \"{update.controller}\""
  after = names.find_each(update.after, user)
  for at, id in after {
    if id == own { fail Mistake { message: "{user} names its own controller" } }
    if not updated.has(id) {
      fail Mistake {
        message: "{user} names the controller \"{update.after[at]}\", which has no update",
      }
    }
  }

  after
}
