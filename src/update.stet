// What a campaign asks for one controller.
import ./car { ControllerId }
import ./input { max_amount }

pub type ByteCount = Int where 1 <= it <= max_amount
pub type Restart = Int where 0 <= it <= max_amount  // in seconds

pub data Update {
  controller: ControllerId,
  bytes: ByteCount,
  restart: Restart,
  after: List<ControllerId> = [],  // whose updates have to be done first, where they're planned
}
