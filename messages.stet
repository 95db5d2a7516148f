// What devices say to each other.

import bytes { Bytes }

// Tells a device from every other one on the channel, as a serial number or a UUID does. Devices
// that share an id take each other's messages for echoes.
pub type DeviceId = Text where not it.is_empty()

// A probe asks whether anyone has the names, an announcement says that the sender holds them, and a
// goodbye says that the sender no longer does. A roll call asks everyone to announce soon.
pub type Kind = probe | announcement | goodbye | roll_call

// A message always carries a whole set of names, except for a roll call, which has none.
pub data Message { sender: DeviceId, kind: Kind, names: List<Text> }

pub Message is Bytes

pub fn Message.encode(self) -> List<u8> { bytes.encode(self) }

// Returns none if the packet isn't a message.
pub fn Message.decode(packet: [u8]) -> Message? { bytes.try_decode<Message>(packet) }

pub proof fn a_message_reads_back(message: Message) {
  claim Message.decode(message.encode()) == message
}
