// Who wins when two devices want the same name.

import ./messages { DeviceId }

// A message shows all of this about its sender, so both rivals judge by the same facts.
pub data Contender { device: DeviceId, is_holder: Bool }

// A holder beats a device that's still probing. Between equals, the id that sorts later wins.
pub fn Contender.beats(self, rival: Contender) -> Bool {
  claim if @is_holder and not rival.is_holder { result }
  claim if rival.is_holder and not @is_holder { not result }

  if @is_holder == rival.is_holder { @device > rival.device } else { @is_holder }
}

pub proof fn exactly_one_rival_wins(a: Contender, b: Contender) {
  require a.device != b.device

  claim a.beats(b) != b.beats(a)
}

// Otherwise three devices could each give way to the next, and leave the name to nobody.
pub proof fn winners_form_no_circle(a: Contender, b: Contender, c: Contender) {
  claim if a.beats(b) and b.beats(c) { a.beats(c) }
}
