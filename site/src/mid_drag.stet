// Buttons that work while a finger is on the station. A browser makes no click of a second finger's
// tap, so such a button then acts as the pointer lifts, in place of on a click.
import ./pointer

// Which pointers a button hears that way. With `any_pointer` it takes no click then, even a key's.
pub type Lifts = no_pointer | any_finger | any_pointer

fn Lifts.replace_click(self, event: PointerEvent) -> Bool {
  pointer.has_finger_down and (self == :any_pointer or (self == :any_finger and event.touch))
}

pub view Button(lifts: Lifts, on.act: PointerEvent, children: view(), ...button) {
  <button
    on.click={if not lifts.replace_click(event) { on.act(event) }}
    on.pointerup={if lifts.replace_click(event) { on.act(event) }}
    ...
  >
    children()
  </button>
}
