// What the player's hands are doing.
import ./run { Hand }

pub type Control = left | right | lift

// Keys go by their place on the keyboard, whatever its layout.
pub table control_for(code: Str) -> Control? {
  "ArrowLeft" or "KeyA"          => :left
  "ArrowRight" or "KeyD"         => :right
  "Space" or "ArrowUp" or "KeyW" => :lift
  else                           => none
}

// These are in the order that they were pressed.
var held_keys = List<Text>()

live held = @held_keys.filter_map(code => control_for(code))

// If left and right are both down, the later one wins, so that a quick change of fingers works.
live lean = match @held.last_where(control => control != :lift) {
  some(:left) => -1.0
  some(:right) => 1.0
  else => 0.0
}

pub live hand = Hand { steering: :lean(@lean), is_lifted: @held.has(:lift) }

pub fn hold_key(code: Str) {
  if not @held_keys.has(code) { @held_keys.push(code) }
}

pub fn release_key(code: Str) { @held_keys.retain(other => other != code) }

pub fn release_all() { @held_keys.clear() }
