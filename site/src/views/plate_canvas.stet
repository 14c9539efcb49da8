// The canvas, which is painted again whenever the scene or its own size changes, and after the
// browser has reset its graphics.
import browser
import ../picture/painter { paint }
import ../picture/scene { Scene }
import ../play/chef
import ../play/commands
import ../play/cursor
import ../play/grip { arrow_for }
import ../play/hands
import ../play/kitchen
import ../play/session
import ../play/show
import ../play/worktop

fn current_scene() -> Scene {
  if kitchen.is_open {
    plate = worktop.draft.plate
    return Scene { plate, party: plate.seats, cursor: cursor.spot }
  }

  party = session.dish.puzzle.plate.seats
  if show.beat is some(beat) {
    lit_ring = if beat.shows_light { commands.lit_ring } else { none }
    return Scene { ..beat.scene(party, show.progress), lit_ring }
  }

  arrow = if chef.hint is some(hint) { arrow_for(hint, hands.grip) } else { none }
  scene = Scene { plate: session.game.plate, party, lit_ring: commands.lit_ring, arrow }
  if hands.grip is some(grip) { scene.turned(grip.ring, grip.turned) } else { scene }
}

fn follow_the_scene(canvas: HTMLCanvasElement) {
  pen = canvas.get_context("2d") else return
  canvas.on_contextrestored(_ => paint(pen, current_scene()))
  var painted: Scene? = none
  loop {
    _ = await Window.next_frame()
    size = (F64(canvas.client_width) * window.device_pixel_ratio).round().to_int_clamped(1, 2400)
    scene = current_scene()
    if canvas.width == size and painted == scene { continue }
    if canvas.width != size {
      canvas.width = size
      canvas.height = size
    }

    paint(pen, scene)
    painted = scene
  }
}

pub view PlateCanvas() {
  <canvas
    id="plate"
    role="img"
    aria-label="A plate of noodles with {session.game.plate.ring_count()} rings"
    class.can-grab={hands.hovered_ring is not none}
    class.grabbing={hands.grip is not none and not hands.is_using_keys}
    on.mount={await follow_the_scene(element)}
    on.pointerdown={hands.press(event)}
    on.pointermove={hands.move(event)}
    on.pointerup={hands.lift(event)}
    on.pointercancel={hands.interrupt(event)}
    on.pointerleave={hands.leave()}
  ></canvas>
}

pub view DraftCanvas() {
  <canvas
    id="plate"
    class="draft"
    role="img"
    aria-label="Your draft, with {worktop.draft.plate.ring_count()} rings"
    on.mount={await follow_the_scene(element)}
    on.pointerup={cursor.point(event)}
  ></canvas>
}
