import codec

test "a message reads back as it was sent" (message: Message) {
  expect Message.decode(message.encode()) == message
}

test "a packet that was cut short is refused, and not read as part of a set" (message: Message) {
  packet = message.encode()
  for size in 0..packet.size { expect Message.decode(packet[..size]) is none }
}

test "other traffic on the channel is refused" {
  expect Message.decode(each("", "Kitchen", "GET / HTTP/1.1")) is none
}

// Renaming a field or a kind would change these bytes, and cut off devices that aren't updated.
test "the bytes on the wire stay the same" {
  (kind, hex) = each(
    (Kind.probe, "83503b3a746a97c053d0416161414b"),
    (Kind.announcement, "83503b3a746a97c053f5416161414b"),
    (Kind.goodbye, "83503b3a746a97c08769416161414b"),
  )

  expect codec.hex(Message { sender: "a", kind, names: ["K"] }.encode()) == hex
}
