// Drops the rest of a double click or tap, once its first half has taken a button or a dialog from
// under the pointer. Stet drops a second click on a button, which the browser counts exactly for a
// mouse. But a plan acts as soon as it's pressed, and a button would still take the focus.
import browser

// How soon after a click, and how many pixels from it, a press is part of a double one.
const double_time = 500ms
const mouse_slip = 10.0
const finger_slip = 30.0

data Click { control: Element, x: F64, y: F64 }

fn control_of(element: Element?) -> Element? { (try element).closest("button, dialog") }

fn Click.is_near(self, press: browser.PointerEvent) -> Bool {
  slip = if press.pointer_type == "mouse" { mouse_slip } else { finger_slip }
  max((press.client_x - @x).abs(), (press.client_y - @y).abs()) <= slip
}

fn Click.has_lost_its_control(self) -> Bool {
  control_of(document.element_from_point(@x, @y)) != @control
}

fn drop(event: Event) {
  event.prevent_default()
  event.stop_immediate_propagation()
}

pub view DoublePressGuard() {
  var recent: Click? = none
  var is_dropping = false

  // The time that a slow phone takes to draw the next screen doesn't count.
  action remember(click: Click) {
    restart if running

    @recent = click
    await next_draw()
    await sleep(double_time)
    @recent = none
  }

  fn begin_press(event: browser.PointerEvent) {
    @is_dropping = @recent is some(click) and click.is_near(event) and click.has_lost_its_control()
    if @is_dropping { drop(event) } else { @recent = none }
  }

  fn end_press(event: browser.PointerEvent) {
    is_by_key = event.detail == 0
    if is_by_key { return }
    is_for_stet =
      event.pointer_type == "mouse" and event.target_element?.closest("button") is not none
    if replace(edit @is_dropping, false) and not is_for_stet { return drop(event) }
    control = control_of(event.target_element) else return
    remember(Click { control, x: event.client_x, y: event.client_y })
  }

  // These hear each event before anything on the page does. A mousedown would move the focus.
  task listen {
    window.on_pointerdown(event => begin_press(event), capture: true)
    window.on_mousedown(event => if @is_dropping { drop(event) }, capture: true)
    window.on_click(event => end_press(event), capture: true)
  }
}
