// What the player's hands are doing.
import ./pillow
import ./point { Point }
import ./run { Hand, Steering }

pub type Control = left | right | lift

// Keys go by their place on the keyboard, whatever its layout.
pub table control_for(code: Str) -> Control? {
  "ArrowLeft" or "KeyA"          => :left
  "ArrowRight" or "KeyD"         => :right
  "Space" or "ArrowUp" or "KeyW" => :lift
  else                           => none
}

// These are in the order that they were pressed.
var held_keys = List<Text>()

// Where the mouse or the leading finger is on the pillow.
var target: Point? = none
var leading_finger: Int? = none
var lifting_pointers = Set<Int>()

live held = @held_keys.filter_map(code => control_for(code))

// If left and right are both down, the later one wins, so that a quick change of fingers works.
live steering: Steering = match (@held.last_where(control => control != :lift), @target) {
  (some(:left), _) => :lean(-1.0)
  (some(:right), _) => :lean(1.0)
  (_, some(at)) => :toward(at)
  else => :lean(0.0)
}

pub live hand = Hand {
  steering: @steering,
  is_lifted: @held.has(:lift) or @lifting_pointers.size > 0,
}

pub fn hold_key(code: Str) {
  if not @held_keys.has(code) { @held_keys.push(code) }

  // A mouse that's been left on the pillow mustn't take over between presses.
  if control_for(code) != :lift { @target = none }
}

pub fn release_key(code: Str) { @held_keys.retain(other => other != code) }

// A pen counts as a finger, here and below.
fn is_finger(event: PointerEvent) -> Bool { event.touch or event.pen }

// Whether a press is a finger coming down. A pen's button can be pressed while it only hovers.
pub fn is_touch(press: PointerEvent) -> Bool {
  is_finger(press) and (press.button == 0 or press.pressure > 0.0)
}

// The first finger leads the bobbin. A second finger lifts it, and so does a mouse's button.
pub fn press_pillow(event: PointerEvent) {
  if is_touch(event) and @leading_finger is none { @leading_finger = event.id } else { lift(event) }
  move_pointer(event)
}

pub fn lift(event: PointerEvent) {
  if event.button == 0 { @lifting_pointers.add(event.id) }
}

pub fn move_pointer(event: PointerEvent) {
  if is_finger(event) and @leading_finger != event.id { return }
  @target = Point(event.x, event.y) * (pillow.width / event.width)
}

pub fn release_pointer(event: PointerEvent) {
  @lifting_pointers.swap_remove(event.id)
  if @leading_finger == event.id {
    @leading_finger = none
    @target = none
  }
}

pub fn forget_target() { @target = none }

pub fn release_all() {
  @held_keys.clear()
  @lifting_pointers.clear()
  @leading_finger = none
  @target = none
}
