// A comparison, in words.
import ../../share/explanation { Bridge, Part }
import ./marks { signed }

// `subject` is what was measured, such as "The score".
pub fn headline(subject: Str, bridge: Bridge) -> Text {
  change = bridge.change()
  if change == 0 { return "{subject} held at {signed(bridge.end)}" }
  verb = if change > 0 { "rose" } else { "fell" }
  "{subject} {verb} by {change.abs()}, from {signed(bridge.start)} to {signed(bridge.end)}"
}

// Names the part that pushed hardest in the direction that the score went.
pub fn main_reason(bridge: Bridge) -> Text {
  if Part.all.all(part => bridge.step(part) == 0) { return "Each of the three parts came to zero." }
  if bridge.change() == 0 { return "There was movement underneath, but it canceled out." }

  direction = if bridge.change() > 0 { 1 } else { -1 }
  hardest = Part.all.map(part => direction * bridge.step(part)).max()
  match Part.all.filter(part => direction * bridge.step(part) == hardest) {
    [only] => "The biggest reason is {who(only)}."
    [one, other] => "The biggest reasons, equally, are {who(one)} and {who(other)}."
    else => "All three parts moved it equally."
  }
}

table who(part: Part) -> Str {
  :went_silent   => "clients who went silent"
  :changed_minds => "clients who changed their minds"
  :new_voices    => "new voices"
}
