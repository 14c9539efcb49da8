// The course of homemade plates.
import icons { Icon }
import ../play/house
import ../play/shelf
import ../play/worktop
import ../rules/menu { Dish }
import ./copy_link { CopyLink }
import ./dish_button { DishButton }

pub view DellaCasa(on.choose: Dish, on.cook) {
  task catch_up { shelf.read_again() }

  if shelf.newest_first.is_empty() {
    <p class="none">"Plates that you cook, or that friends send you, are listed here."</p>
  }
  <div class="homemade" tabindex="-1">
    for made in shelf.newest_first key made.dish().id {
      dish = made.dish()
      <div class="entry" role="group" aria-label={dish.name}>
        <DishButton dish={dish} on.choose={on.choose(dish)}/>
        <button
          class="ghost small"
          on.click={
            worktop.start_change(made)
            on.cook()
          }
        >
          <Icon name={icons.pencil}/>"Change"
        </button>
        <CopyLink offer={made.offer} class="ghost small"/>
        <button class="ghost small" on.click={house.ask_to_remove(made)}>
          <Icon name={icons.trash_2}/>"Remove"
        </button>
      </div>
    }
  </div>
}
