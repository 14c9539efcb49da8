import icons { Icon }
import widgets/dialog { Dialog }
import ../play/scores
import ../rules/menu { Dish, courses, dishes }
import ./della_casa { DellaCasa }
import ./dialog_title { DialogTitle }
import ./dish_button { DishButton }
import ./special { Special }

pub view MenuDialog(on.choose: Dish, on.cook, on.close) {
  <Dialog class="menu" aria-label="Menu" on.close={on.close()}>
    <DialogTitle title="Menu" on.close={on.close()}>
      "{scores.total_stars} of {3 * dishes.size} stars"
    </DialogTitle>
    <h3>"Del Giorno"</h3>
    <Special on.choose={on.choose(value)}/>
    <div class="house">
      <h3>"Della Casa"</h3>
      <button on.click={on.cook()}><Icon name={icons.cooking_pot}/>"Cook a plate"</button>
    </div>
    <DellaCasa on.choose={on.choose(value)} on.cook={on.cook()}/>
    for course in courses {
      <h3>{course.name}</h3>
      <div class="dishes">
        for dish in course.dishes { <DishButton dish={dish} on.choose={on.choose(dish)}/> }
      </div>
    }
  </Dialog>
}
