// Laws about several calls. This file is only here for its proofs, and users can't import it.
// The laws are in laws/, and what several of them share is here.

part laws/announcing
part laws/events
part laws/gaining
part laws/listing
part laws/rivals
part laws/slowing
part laws/unique

import random
import ./alternatives { Rename }
import ./bid { Bid, ClaimId }
import ./contest { Contender }
import ./directory { Entry }
import ./messages { DeviceId, Kind, Message }
import ./name_set { NameSet }
import ./nameclaim { Device }
import ./output { Event, Output }
import ./pacer { Pacer }
import ./rules
import ./timing { Timing }

pub type Names = List<Text> where not it.is_empty()

// Every call that can change a device.
pub type Call =
  | start_claim(Names, Rename, List<Text>)
  | hear(Message)
  | tick
  | release(ClaimId)
  | rejoin

fn perform(edit device: Device, call: Call, now: MonotonicTime) -> Output {
  match call {
    :start_claim(names, rename, remembered) => {
      _ = device.claim(names, rename, now, remembered)
      Output {}
    }
    :hear(message) => device.hear(message, now)
    :tick => device.tick(now)
    :release(claim_id) => device.release(claim_id)
    :rejoin => device.rejoin(now)
  }
}

fn is_gained(output: Output, names: [Text]) -> Bool {
  output.events.any(event => event.change is :gained and event.names == names)
}
