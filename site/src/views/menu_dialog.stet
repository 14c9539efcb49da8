// The menu, with a small picture of each plate and the stars that it has earned.
import browser
import widgets/dialog { Dialog }
import ../picture/painter { paint }
import ../picture/scene { Scene }
import ../play/scores
import ../play/session
import ../rules/menu { Dish, courses, dishes }
import ./dialog_title { DialogTitle }
import ./stars { Stars }

pub view MenuDialog(on.choose: Dish, on.close) {
  <Dialog class="menu" aria-label="Menu" on.close={on.close()}>
    <DialogTitle title="Menu" on.close={on.close()}>
      "{scores.total_stars} of {3 * dishes.size} stars"
    </DialogTitle>
    for course in courses {
      <h3>{course.name}</h3>
      <div class="dishes">
        for dish in course.dishes { <DishButton dish={dish} on.choose={on.choose(dish)}/> }
      </div>
    }
  </Dialog>
}

fn paint_thumbnail(canvas: HTMLCanvasElement, dish: Dish) {
  pen = canvas.get_context("2d") else return
  paint(pen, Scene { plate: dish.puzzle.plate, party: dish.puzzle.plate.seats })
}

view DishButton(dish: Dish, on.choose) {
  is_current = dish.name == session.dish.name

  <button
    class="plain dish"
    aria-current={is_current}
    autofocus={is_current}
    on.click={on.choose()}
  >
    <canvas
      width="240"
      height="240"
      aria-hidden="true"
      on.mount={paint_thumbnail(element, dish)}
    ></canvas>
    <span class="name">{dish.name}</span>
    <Stars count={scores.stars_for(dish)}/>
  </button>
}
