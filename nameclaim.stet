// Lets devices on a shared channel claim unique names, without a server.

pub module

must only panic explicitly

import ./messages

pub type DeviceId = messages.DeviceId
pub type Kind = messages.Kind
pub type Message = messages.Message
