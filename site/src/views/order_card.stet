// The card beside the plate, with the score so far and who's still hungry.
import icons { Icon }
import ../picture/colors { color_of }
import ../play/chef
import ../play/commands
import ../play/scores
import ../play/session
import ../play/shelf
import ../play/waiter
import ../play/words { name_of }
import ../rules/notation { initial }
import ../rules/tile { Diner }
import ./copy_link { CopyLink }

pub view OrderCard() {
  <section class="order paper" aria-label="This plate">
    <h2>{session.dish.name}</h2>
    <dl class="score">
      <div><dt>"Turns"</dt><dd id="turns">{session.game.turns()}</dd></div>
      <div><dt>"Par"</dt><dd id="par">{session.dish.puzzle.par()}</dd></div>
      <div>
        <dt>"Best"</dt>
        <dd id="best">{scores.best_for(session.dish).map(turns => "{turns}") else "–"}</dd>
      </div>
    </dl>
    <Party/>
    <div class="words">
      <p class="notice" role="alert">{waiter.notice}</p>
      <p class="news" role="status">{waiter.remark}</p>
    </div>
    <div class="actions">
      <button
        class.primary={chef.is_dead_end}
        disabled={not session.can_undo}
        on.click={commands.run(:undo)}
      >
        <Icon name={icons.undo_2}/>"Undo"
      </button>
      <button disabled={session.game.turns() == 0} on.click={commands.run(:restart)}>
        <Icon name={icons.rotate_ccw}/>"Restart"
      </button>
      <button disabled={session.is_won} on.click={commands.run(:hint)}>
        <Icon name={icons.chef_hat}/>"Hint"
      </button>
      if shelf.find(session.dish.id) is some(made) {
        <CopyLink key={session.dish.id} offer={made.offer} class="share"/>
      }
    </div>
  </section>
}

view Party() {
  <ul class="party" aria-label="Diners">
    for diner in Diner.all {
      if not session.dish.puzzle.plate.seats.has(diner) { continue }
      is_hungry = session.game.plate.seats.has(diner)
      <li class.fed={not is_hungry}>
        <span class="initial" aria-hidden="true" style.background-color={color_of(diner)}>
          {initial(diner)}
        </span>
        <span class="who">"{name_of(diner)} is {if is_hungry { "hungry" } else { "fed" }}"</span>
      </li>
    }
  </ul>
}
