// Pushing a basket by dragging back on the picture and letting go, as with a slingshot.
import browser
import ./game
import ./picture/frame
import ./rules/run { Push, gentlest, hardest }
import ./session

// These are in the picture's units. A drag within the slack is just a click, and sends nothing.
const least_slack = 14.0
const stretch_per_strength = 2.8

// A finger slips just as far on a small picture, so the slack is never fewer pixels than this.
const least_slack_pixels = 12.0

data Point { x: F64, y: F64 }
data Drag { pointer: Int, from: Point, to: Point, slack: F64, push_before: Push }

var drag: Drag? = none

// While the page is pinched larger, a finger's swipe is left to the browser, to move the view.
pub var is_pinched = false

task follow_pinch {
  // Only fingers need this, and a page test that reads the viewport has to run in a real browser.
  if window.navigator.max_touch_points == 0 { await Window.wait_for(["touchstart"]) }
  viewport = window.visual_viewport else return
  loop {
    @is_pinched = viewport.scale > 1.001  // A browser's normal size may be off by a rounding.
    _ = await viewport.next_resize()
  }
}

fn units_per_pixel(event: PointerEvent) -> F64 { frame.width / event.width }

fn locate(event: PointerEvent) -> Point {
  scale = units_per_pixel(event)
  Point { x: event.x * scale, y: event.y * scale }
}

// The station is near the left edge, so a pull that slants away from it counts at its full length.
fn Drag.strength(self) -> Push? {
  (back, down) = (@from.x - @to.x, @to.y - @from.y)
  if back < @slack { return none }
  stretch = (back * back + down * down).sqrt() - @slack
  (stretch / stretch_per_strength).round().to_int_clamped(gentlest, hardest)
}

fn begin(event: PointerEvent) {
  if event.button != 0 or @drag is not none or not game.can_send { return }
  if event.touch and @is_pinched { return }
  at = locate(event)
  slack = max(least_slack, least_slack_pixels * units_per_pixel(event))
  @drag = Drag { pointer: event.id, from: at, to: at, slack, push_before: game.push }
}

fn follow(event: PointerEvent) {
  if @drag is some(held) and held.pointer == event.id {
    moved = Drag { ..held, to: locate(event) }
    game.aim(moved.strength() else moved.push_before)
    @drag = moved
  }
}

fn let_go(event: PointerEvent) {
  follow(event)
  if @drag is some(held) and held.pointer == event.id {
    if held.strength() is not none { game.send() }
    @drag = none
  }
}

pub fn cancel() {
  if @drag.take() is some(held) { game.aim(held.push_before) }
}

// A key can send a basket, take one back or start a new attempt in the middle of a drag. Letting go
// mustn't then send another.
task forget_stale_drag {
  restart on game.round.riders.size, session.attempts

  @drag = none
}

task cancel_on_leaving {
  loop {
    await Window.wait_for(["blur"])
    cancel()
  }
}

pub view Sling(children: view()) {
  <div
    class="sling"
    class.ready={game.can_send}
    class.pinched={@is_pinched}
    on.pointerdown={begin(event)}
    on.pointermove={follow(event)}
    on.pointerup={let_go(event)}
    on.pointercancel={cancel()}
    on.contextmenu={cancel()}
  >
    children()
    if @drag is some(held) and held.strength() is some(strength) {
      <svg class="band" viewBox="0 0 {frame.width} {frame.height}" aria-hidden="true">
        <line x1={held.from.x} y1={held.from.y} x2={held.to.x} y2={held.to.y}/>
        <circle cx={held.to.x} cy={held.to.y} r="7"/>
        <circle cx={held.from.x} cy={held.from.y} r="22"/>
        <text x={held.from.x} y={held.from.y + 7.0}>"{strength}"</text>
      </svg>
    }
  </div>
}
