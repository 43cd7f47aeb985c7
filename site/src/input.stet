// What the player is holding down.
import browser
import ./rules/lean { Lean }
import ./rules/lesson { Controls }
import ./rules/letters { letter_of }

pub type Control = left | right | melt

table control_of(letter_or_code: Str) -> Control? {
  "ArrowLeft" or "a"            => :left
  "ArrowRight" or "d"           => :right
  "Space" or "ArrowDown" or "s" => :melt
  else                          => none
}

table lean_of(is_left: Bool, is_right: Bool) -> Lean {
  true  | false => :left
  false | true  => :right
  _     | _     => :upright
}

// A held key is known by its place, so that Shift or another layout can't leave it stuck.
var keys = Map<Text, Control>()
var pointers = Map<Int, Control>()

pub live controls = Controls {
  lean: lean_of(is_held(:left), is_held(:right)),
  is_softening: is_held(:melt),
}

pub fn is_held(control: Control) -> Bool {
  @keys.any((_, held) => held == control) or @pointers.any((_, held) => held == control)
}

pub fn press_key(event: KeyEvent) {
  if event.ctrl or event.alt or event.meta { return }
  control = control_of(letter_of(event.key, event.code) else event.code) else return
  event.prevent_default()
  @keys[event.code] = control
}

pub fn release_key(event: KeyEvent) {
  _ = @keys.swap_remove(event.code)

  // A Mac never reports a key that's let go while Command is down.
  if event.key == "Meta" and navigator.platform.starts_with("Mac") { @keys = Map() }
}

pub fn press_pad(event: PointerEvent, control: Control) {
  if event.button == 0 { @pointers[event.id] = control }
}

pub fn release_pad(event: PointerEvent) { _ = @pointers.swap_remove(event.id) }

pub fn release_all() {
  @keys = Map()
  @pointers = Map()
}

// A key that's let go in another window is never reported.
task release_on_blur {
  loop {
    await Window.wait_for(["blur", "visibilitychange"])
    release_all()
  }
}
