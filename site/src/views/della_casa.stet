// The course of homemade plates.
import ../play/shelf
import ../rules/menu { Dish }
import ./dish_button { DishButton }

pub view DellaCasa(on.choose: Dish) {
  task catch_up { shelf.read_again() }

  if shelf.newest_first.is_empty() {
    <p class="none">"Plates that you cook, or that friends send you, are listed here."</p>
  }
  <div class="homemade">
    for made in shelf.newest_first key made.dish().id {
      dish = made.dish()
      <DishButton dish={dish} on.choose={on.choose(dish)}/>
    }
  </div>
}
