// A line across the timeline at the chosen day, which can be dragged to another.
import time { Date }
import ../chart/axis { Axis }
import ../desk
import ../words/english

const snap_pixels = 5.0

// A finger that turns out to be scrolling the page has to leave the day as it was.
data Drag { day_before: Date? }

pub view Scrubber(axis: Axis) {
  var drag: Drag? = none
  live percent = axis.percent(desk.position.day).clamp(0.0, 100.0)

  fn begin(pointer: PointerEvent) {
    if pointer.button != 0 { return }
    @drag = @drag else Drag { day_before: desk.chosen_day }
    follow(pointer)
  }

  fn follow(pointer: PointerEvent) {
    if @drag is none or pointer.width <= 0.0 { return }
    per_pixel = 100.0 / pointer.width
    desk.look_at(axis.day_near(pointer.x * per_pixel, desk.milestones, snap_pixels * per_pixel))
  }

  <div
    class="scrubber"
    aria-hidden="true"
    on.pointerdown={begin(event)}
    on.pointermove={follow(event)}
    on.pointerup={@drag = none}
    on.pointercancel={if @drag.take() is some(undone) { desk.look_at(undone.day_before) }}
  >
    <div class="later" style.left="{@percent}%">
      <span style.translate="{-@percent}%">"{english.short_date(desk.position.day)}"</span>
    </div>
  </div>
}
