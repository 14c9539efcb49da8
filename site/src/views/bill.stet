// The bill, which is laid on the plate once everyone has eaten.
import ../play/session
import ../play/sounds
import ../rules/menu { dish_after }
import ./stars { Stars }

table praise(stars: Int) -> Str {
  3    => "Perfetto!"
  2    => "Molto bene!"
  else => "Everyone's fed!"
}

pub view Bill(on.menu) {
  puzzle = session.dish.puzzle
  stars = puzzle.stars(session.game.turns())

  <section class="bill" aria-label="The bill" on.mount={sounds.fanfare()}>
    <div class="rating"><Stars count={stars}/></div>
    <h2>{praise(stars)}</h2>
    <p>"You took {session.game.turns().with_noun("turn", "turns")}, and par is {puzzle.par()}."</p>
    <div class="row">
      if stars < 3 {
        <button on.click={session.start_over()}>"Try again"</button>
      }
      if dish_after(session.dish) is some(next) {
        <button class="primary" autofocus on.click={session.choose(next)}>"Next plate"</button>
      } else {
        <button class="primary" autofocus on.click={on.menu()}>"See the menu"</button>
      }
    </div>
  </section>
}
