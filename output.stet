// What a device hands back to its caller.

import ./bid { Action, Bid, ClaimId }
import ./messages { DeviceId, Kind, Message }

// A set may be used from when it's gained until it's lost or released. After a loss, the claim goes
// on trying. gave_up ends a claim that has run out of alternatives, and has the last usable set
// that it was offered, which another of the device's claims may hold.
pub type Change = gained | lost | released | gave_up

// An event always carries a whole set of names, in the order of the preferred ones.
pub data Event { claim_id: ClaimId, change: Change, names: List<Text> }

// The messages to send to everyone on the channel, and what happened to this device's names.
pub data Output { broadcasts: List<Message> = [], events: List<Event> = [] }

table broadcast_for(action: Action) -> Kind? {
  :probe             => :probe
  :gain or :announce => :announcement
  :lose or :release  => :goodbye
  :give_up           => none
}

table change_for(action: Action) -> Change? {
  :probe or :announce => none
  :gain               => :gained
  :lose               => :lost
  :release            => :released
  :give_up            => :gave_up
}

pub fn report(edit output: Output, sender: DeviceId, bid: Bid, action: Action) {
  if broadcast_for(action) is some(kind) {
    output.broadcasts.push(Message { sender, kind, names: bid.set.names })
  }

  if change_for(action) is some(change) {
    output.events.push(Event { claim_id: bid.id, change, names: bid.set.names })
  }
}
