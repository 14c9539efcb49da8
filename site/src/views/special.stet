// Today's special, which is cooked from the date, so everyone gets the same one.
import time
import ../play/chef { positions_per_frame }
import ../rules/kitchen { Cook }
import ../rules/menu { Dish }
import ./dish_button { DishButton }

const months = "Jan Feb Mar Apr May Jun Jul Aug Sep Oct Nov Dec"
const note = "Fresh from the kitchen. Everyone gets this plate today, and a new one tomorrow."

var special: Dish? = none

fn today() -> time.Date { time.date(Clock.now() + 1m * Window.utc_offset_minutes()) }

pub view Special(on.choose: Dish) {
  task cook_if_stale {
    date = today()
    name = "{date.day} {months.words().list()[date.month - 1]} {date.year} Special"
    if @special?.name == name { return }
    @special = none

    var cook = Cook(date.year * 10_000 + date.month * 100 + date.day)
    loop {
      _ = await Window.next_frame()
      if cook.advance(positions_per_frame) is some(puzzle) {
        @special = Dish { name, note, puzzle }
        return
      }
    }
  }

  <div class="special">
    if @special is some(dish) {
      <DishButton dish={dish} on.choose={on.choose(dish)}/>
    } else {
      <p class="cooking">"On the stove…"</p>
    }
    <p>{note}</p>
  </div>
}
