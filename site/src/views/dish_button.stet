// A dish on the menu, with a small picture of its plate, its stars, and a mark if it's half played.
import browser
import storage
import ../picture/painter { paint }
import ../picture/pen { Pen, paint_still }
import ../picture/scene { Scene }
import ../play/kept
import ../play/scores
import ../play/session
import ../rules/menu { Dish }
import ./stars { Stars }

fn paint_thumbnail(pen: Pen, dish: Dish) {
  paint(pen, Scene { plate: dish.puzzle.plate, party: dish.puzzle.plate.seats })
}

pub view DishButton(dish: Dish, on.choose) {
  var turns = kept.game_of(dish).turns()
  live other_tabs =
    storage.watch(kept.key_of(dish), on.outside_change: @turns = kept.game_of(dish).turns())

  is_current = dish.id == session.dish.id

  <button
    class="plain dish"
    aria-current={is_current}
    autofocus={is_current}
    on.click={on.choose()}
  >
    <canvas
      width="240"
      height="240"
      aria-hidden="true"
      on.mount={await paint_still(element, pen => paint_thumbnail(pen, dish))}
    ></canvas>
    <span class="name">{dish.name}</span>
    <Stars count={scores.stars_for(dish)}/>
    if @turns > 0 {
      <span class="kept">"{@turns.with_noun("turn", "turns")} in"</span>
    }
  </button>
}
