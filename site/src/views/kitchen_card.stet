// The card beside the draft, which takes the place of the order's.
import icons { Icon }
import widgets/menus
import ../play/cursor
import ../play/kitchen
import ../play/session
import ../play/words { spot_in_words, tasting }
import ../play/worktop
import ../rules/draft { Draft }
import ./pantry { Pantry }

// If the focus went back to the menu's button, Up and Down would open that again.
fn start_afresh(fresh: Draft) {
  worktop.start_afresh(fresh)
  Window.focus("pantry")
}

fn copy_the_dish() {
  start_afresh(Draft.of(session.dish.puzzle.plate) else panic("any dish can be cooked"))
}

fn news() -> Text {
  if kitchen.serve.running { return tasting }
  kitchen.refusal else "Choose a place or a seat, and then what goes there."
}

pub view KitchenCard() {
  <section class="kitchen paper" aria-label="The kitchen">
    <div class="top">
      <h2>{worktop.changing.map(made => "Changing {made.offer.name}") else "The Kitchen"}</h2>
      <button class="ghost" on.click={kitchen.leave()}>
        <Icon name={icons.arrow_left}/>"Back to table"
      </button>
    </div>
    <p id="spot" class="sr-only" role="status">{spot_in_words(worktop.draft.plate, cursor.spot)}</p>
    <Pantry/>
    <label>
      "Name"
      <input
        placeholder="My plate"
        autocomplete="off"
        value={worktop.typed_name}
        on.input={worktop.rename(value)}
      />
    </label>
    <p class="news" class.refused={kitchen.refusal is not none} role="status">{news()}</p>
    <div class="actions">
      <button disabled={not worktop.can_undo} on.click={worktop.take_back()}>
        <Icon name={icons.undo_2}/>"Undo"
      </button>
      <menus.Menu>
        view label() { "Start afresh" }
        for count in 2..=4 {
          <menus.MenuItem on.click={start_afresh(Draft.empty(count))}>
            "Empty, with {count} rings"
          </menus.MenuItem>
        }
        <menus.MenuItem on.click={copy_the_dish()}>"Copy of {session.dish.name}"</menus.MenuItem>
      </menus.Menu>
      <button class="primary" on.click={kitchen.serve()}>
        <Icon name={icons.hand_platter}/>"Serve"
      </button>
    </div>
  </section>
}
