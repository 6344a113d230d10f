// The handles on the speed chart's corners, which are dragged or moved with the arrow keys.
import ../rules/corners { Corner, corners_of }
import ../rules/edits
import ../rules/units { in_meters_per_second, in_seconds }
import ../state/draft
import ./chart { Scale }
import ./format

// The pointer may stray up or down by this many pixels, so that retiming needn't change a speed.
const steady_pixels = 6.0

// A drag, as things stood when it began. `x` and `y` are where the pointer was in the window.
type Grip { corner: Corner, scale: Scale, pointer: Int, x: F64, y: F64 }

var grip: Grip? = none

// The axes stand still during a drag, or the corner would run away from the pointer.
pub live held_scale = @grip?.scale

fn grab(corner: Corner, scale: Scale, event: PointerEvent) {
  if event.button != 0 or @grip is not none { return }
  @grip = Grip { corner, scale, pointer: event.id, x: event.client_x, y: event.client_y }
}

fn follow(event: PointerEvent) {
  held = @grip else return
  if event.id != held.pointer { return }
  (right, up) = (event.client_x - held.x, held.y - event.client_y)
  seconds = right / event.width * held.scale.seconds / held.corner.pace
  speed = if up.abs() < steady_pixels { 0.0 } else { up / event.height * held.scale.high }
  draft.try_out(held.corner.nudge(tenths(seconds), tenths(speed)))
}

fn tenths(amount: F64) -> Int {
  (amount * 10.0).round().to_int_clamped(-1_000_000, 1_000_000)
}

fn release(event: PointerEvent) {
  if @grip?.pointer != event.id { return }
  @grip = none
  draft.keep_trial()
}

pub fn cancel_drag() {
  @grip = none
  draft.try_out(none)
}

// A button that's let go in another window is never reported.
task cancel_on_blur {
  run while @grip is not none

  await Window.wait_for(["blur"])
  cancel_drag()
}

// Nor is one that's let go outside the chart, once the held corner has gone.
task cancel_without_corner {
  run while @grip is some(held) and not is_drawn(held.corner)

  cancel_drag()
}

fn is_drawn(corner: Corner) -> Bool {
  corners_of(draft.analysis.legs)
    .any(it => it.leg.part == corner.leg.part and it.is_start == corner.is_start)
}

fn move_by_key(corner: Corner, event: KeyEvent) {
  step = if event.shift { 10 } else { 1 }
  later = if corner.is_start { -step } else { step }
  nudge = match event.key {
    "ArrowLeft" => corner.nudge(-later, 0)
    "ArrowRight" => corner.nudge(later, 0)
    "ArrowUp" => corner.nudge(0, step)
    "ArrowDown" => corner.nudge(0, -step)
    else => return
  }

  event.prevent_default()
  draft.change(it => edits.apply(edit it.plan, nudge))
}

pub view Handles(scale: Scale) {
  <div
    class="handles"
    on.pointermove={follow(event)}
    on.pointerup={release(event)}
    on.pointercancel={cancel_drag()}
    class.dragging={@grip is not none}
  >
    for corner in corners_of(draft.analysis.legs) key (corner.leg.part, corner.is_start) {
      <button
        class="plain handle phase-{corner.leg.phase.name}"
        aria-label={corner.name()}
        style.left="{min(scale.across(in_seconds(corner.tick())), 100.0)}%"
        style.top="{max(scale.down(in_meters_per_second(corner.speed())), 0.0)}%"
        on.pointerdown={grab(corner, scale, event)}
        on.pointermove={}
        on.keydown={move_by_key(corner, event)}
      >
        <span class.leftward={scale.across(in_seconds(corner.tick())) > 50.0}>
          "{corner.leg.title()}: {format.seconds(corner.leg.ticks)}"
        </span>
      </button>
    }
  </div>
}
