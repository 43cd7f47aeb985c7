// What the player is holding down. keys.stet says which key works which control.
import browser
import ./rules/lean { Lean }
import ./rules/lesson { Controls }

pub type Control = left | right | melt

table lean_of(is_left: Bool, is_right: Bool) -> Lean {
  true  | false => :left
  false | true  => :right
  _     | _     => :upright
}

// A held key is known by its place, so that Shift or another layout can't leave it stuck.
var keys = Map<Text, Control>()
var pointers = Map<Int, Control>()

pub live controls = Controls {
  lean: lean_of(is_held(:left), is_held(:right)),
  is_softening: is_held(:melt),
}

pub fn is_held(control: Control) -> Bool {
  @keys.any((_, held) => held == control) or @pointers.any((_, held) => held == control)
}

pub fn press_key(code: Str, control: Control) { @keys[code] = control }

pub fn release_key(code: Str) { _ = @keys.swap_remove(code) }

pub fn release_keys() { @keys = Map() }

pub fn press_pad(event: PointerEvent, control: Control) {
  if event.button == 0 { @pointers[event.id] = control }
}

pub fn release_pad(event: PointerEvent) { _ = @pointers.swap_remove(event.id) }

pub fn release_all() {
  release_keys()
  @pointers = Map()
}

// A key that's let go in another window is never reported.
task release_on_blur {
  loop {
    await Window.wait_for(["blur", "visibilitychange"])
    release_all()
  }
}
