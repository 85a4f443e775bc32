// Handlers leave a person's deeds here, and the session takes them up on the next frame.
import ./deed { Deed }
import ./device

var deeds: List<Deed> = []

// With no GPU, a person can't see what they're doing, so it isn't heard.
pub fn act(deed: Deed) {
  if device.has_gpu == true { @deeds.push(deed) }
}

pub fn has_deeds_waiting() -> Bool { not @deeds.is_empty() }

pub fn take_deeds() -> List<Deed> { replace(edit @deeds, []) }
