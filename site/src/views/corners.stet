// The speed chart's corners, as buttons that are dragged or moved with the arrow keys.
import ../rules/corners { Corner, corners_of }
import ../rules/edits
import ../rules/units { in_meters_per_second, in_seconds }
import ../state/draft
import ./chart { Scale }
import ./format

// The pointer may stray up or down by this many pixels, so that retiming needn't change a speed.
const steady_pixels = 6.0

// A drag, as things stood when it began. `x` and `y` are where the pointer was in the window.
type Grip { corner: Corner, scale: Scale, pointer: Int, x: F64, y: F64 }

var grip: Grip? = none

// A place in the plot, and the plot's size, in pixels.
data Spot { x: F64, y: F64, width: F64, height: F64 }

fn spot_of(event: PointerEvent) -> Spot {
  Spot { x: event.x, y: event.y, width: event.width, height: event.height }
}

// Where a corner is drawn, as percentages of the plot from its left and from its top.
fn place_of(corner: Corner, scale: Scale) -> (F64, F64) {
  (
    min(scale.across(in_seconds(corner.tick())), 100.0),
    max(scale.down(in_meters_per_second(corner.speed())), 0.0),
  )
}

// Corners overlap, so the one that's under the pointer needn't be the one that she means. Of two in
// one place, the later is drawn on top.
fn nearest(corners: [Corner], scale: Scale, spot: Spot) -> Corner {
  corners.reversed().min_by(corner => {
    (left, top) = place_of(corner, scale)
    (left / 100.0 * spot.width - spot.x).hypot(top / 100.0 * spot.height - spot.y)
  }) else panic("the loading has a corner")
}

// A finger doesn't hover first, so the browser gives its tap's focus to whichever is on top.
fn focus_nearest(corners: [Corner], scale: Scale, spot: Spot) {
  if corners.find(nearest(corners, scale, spot)) is some(at) { Window.focus_match(".corner", at) }
}

// The axes stand still during a drag, or the corner would run away from the pointer.
pub live held_scale = @grip?.scale

fn grab(corner: Corner, scale: Scale, event: PointerEvent) {
  if event.button != 0 or @grip is not none { return }
  @grip = Grip { corner, scale, pointer: event.id, x: event.client_x, y: event.client_y }
}

fn follow(event: PointerEvent) {
  held = @grip else return
  if event.id != held.pointer { return }
  (right, up) = (event.client_x - held.x, held.y - event.client_y)
  seconds = right / event.width * held.scale.seconds / held.corner.pace
  speed = if up.abs() < steady_pixels { 0.0 } else { up / event.height * held.scale.high }
  draft.try_out(held.corner.nudge(tenths(seconds), tenths(speed)))
}

fn tenths(amount: F64) -> Int {
  (amount * 10.0).round().to_int_clamped(-1_000_000, 1_000_000)
}

fn release(event: PointerEvent) {
  if @grip?.pointer != event.id { return }
  @grip = none
  draft.keep_trial()
}

pub fn cancel_drag() {
  @grip = none
  draft.try_out(none)
}

// A button that's let go in another window is never reported.
task cancel_on_blur {
  run while @grip is not none

  await Window.wait_for(["blur"])
  cancel_drag()
}

// An undo, or another tab, may take the held corner away.
task cancel_without_corner {
  run while @grip is some(held) and not is_drawn(held.corner)

  cancel_drag()
}

fn is_drawn(corner: Corner) -> Bool {
  corners_of(draft.analysis.legs).any(it => it.is_same_as(corner))
}

fn move_by_key(corner: Corner, event: KeyEvent) {
  step = if event.shift { 10 } else { 1 }
  later = if corner.is_start { -step } else { step }
  nudge = match event.key {
    "ArrowLeft" => corner.nudge(-later, 0)
    "ArrowRight" => corner.nudge(later, 0)
    "ArrowUp" => corner.nudge(0, step)
    "ArrowDown" => corner.nudge(0, -step)
    else => return
  }

  event.prevent_default()
  draft.change(it => edits.apply(edit it.plan, nudge))
}

pub view Corners(scale: Scale) {
  // Where the pointer is, if it's over a corner.
  var pointer: Spot? = none

  fn hover(event: PointerEvent) {
    @pointer = if event.target_is_self { none } else { spot_of(event) }
  }

  corners = corners_of(draft.analysis.legs)
  aimed = if @grip is some(held) {
    some(held.corner)
  } else {
    @pointer.map(spot => nearest(corners, scale, spot))
  }

  <div
    class="corners"
    role="presentation"
    on.pointerdown={grab(nearest(corners, scale, spot_of(event)), scale, event)}
    on.pointerover={hover(event)}
    on.pointermove={
      hover(event)
      follow(event)
    }
    on.pointerleave={@pointer = none}
    on.pointerup={release(event)}
    on.pointercancel={cancel_drag()}
    on.click={if event.touch { focus_nearest(corners, scale, spot_of(event)) }}
    class.dragging={@grip is not none}
  >
    for corner in corners key (corner.leg.part, corner.is_start) {
      (left, top) = place_of(corner, scale)
      <button
        class="plain corner phase-{corner.leg.phase.name}"
        aria-label={corner.name()}
        class.aimed={aimed?.is_same_as(corner) == true}
        style.left="{left}%"
        style.top="{top}%"
        on.keydown={move_by_key(corner, event)}
      >
        <span class.leftward={left > 50.0}>
          "{corner.leg.title()}: {format.seconds(corner.leg.ticks)}"
        </span>
      </button>
    }
  </div>
}
