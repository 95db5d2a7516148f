import codec

test "a message reads back as it was sent" (message: Message) {
  expect Message.decode(message.encode()) == message
}

test "a packet that was cut short is refused, and not read as part of a set" (message: Message) {
  packet = message.encode()
  for size in 0..packet.size { expect Message.decode(packet[..size]) is none }
}

test "other traffic on the channel is refused" {
  expect Message.decode(each("", "Kitchen", "GET / HTTP/1.1")) is none
}

test "a damaged packet is refused" {
  expect Message.decode(from_hex("83503b3a746a97c053d0416161414b"))
    == Message { sender: "a", kind: :probe, names: ["K"] }

  damaged = each(
    "83503b3a746a97c053d04061414b",      // The sender is empty.
    "83503b3a746a97c053d1416161414b",    // The kind is unknown.
    "83503b3a746a97c053d041616141ff",    // The name isn't UTF-8.
    "83503b3a746a97c053d0416161414b00",  // A byte follows the message.
  )

  expect Message.decode(from_hex(damaged)) is none
}

fn from_hex(hex: Str) -> List<u8> { codec.from_hex(hex) else panic("the sample is hex") }

// Renaming a field or a kind would change these bytes, and cut off devices that aren't updated.
test "the bytes on the wire stay the same" {
  (kind, hex) = each(
    (Kind.probe, "83503b3a746a97c053d0416161414b"),
    (Kind.announcement, "83503b3a746a97c053f5416161414b"),
    (Kind.goodbye, "83503b3a746a97c08769416161414b"),
  )

  expect codec.hex(Message { sender: "a", kind, names: ["K"] }.encode()) == hex
}

test "the bytes of a roll call stay the same" {
  roll_call = Message { sender: "a", kind: :roll_call, names: [] }
  expect codec.hex(roll_call.encode()) == "83503b3a746a97c03e9d416160"
}
