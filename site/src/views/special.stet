// Today's special, which is cooked a little at a time while the menu is open.
import time
import ../rules/menu { Dish }
import ../rules/search_limits { positions_per_frame }
import ../rules/special { cook_for, special_name }
import ./dish_button { DishButton }

const note = "Fresh from the kitchen. Everyone gets this plate today, and a new one tomorrow."

var special: Dish? = none

fn today() -> time.Date { time.date(Clock.now() + 1m * Window.utc_offset_minutes()) }

pub view Special(on.choose: Dish) {
  task cook_if_stale {
    date = today()
    name = special_name(date)
    if @special?.name == name { return }
    @special = none

    var cook = cook_for(date)
    loop {
      _ = await Window.next_frame()
      if cook.advance(positions_per_frame) is some(puzzle) {
        @special = Dish { id: name, name, note, puzzle }
        return
      }
    }
  }

  <div class="special">
    if @special is some(dish) {
      <DishButton key={dish.id} dish={dish} on.choose={on.choose(dish)}/>
    } else {
      <p class="cooking">"On the stove…"</p>
    }
    <p>{note}</p>
  </div>
}
