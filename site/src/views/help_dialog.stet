import widgets/dialog { Dialog }
import widgets/shortcuts
import ../play/commands
import ../play/kitchen_keys
import ./dialog_title { DialogTitle }

pub view HelpDialog(on.close) {
  <Dialog class="help" aria-label="How to play" on.close={on.close()}>
    <DialogTitle title="How to play" on.close={on.close()}></DialogTitle>
    <ol>
      <li><b>"Twist. "</b>"Drag a ring and let go. That's one turn, however far it goes."</li>
      <li>
        <b>"Slurp. "</b>
        "A diner eats when an unbroken noodle runs from their fork to the meatball with their flag."
      </li>
      <li>
        <b>"Slide. "</b>
        "Emptied tiles vanish, and those outside them slide inward. Forks reach in over the gaps, "
        "but noodles can't cross one."
      </li>
      <li>
        <b>"No sharing. "</b>
        "A twist that would put two forks on one noodle springs back, and costs nothing."
      </li>
    </ol>
    <p>"Feed everyone in par for three stars, or within two more turns for two."</p>
    <h3>"Keys"</h3>
    <shortcuts.Sheet commands={commands.all}/>
    <h3>"Your own plates"</h3>
    <ol>
      <li>
        <b>"Cook. "</b>
        "“Cook a plate”, on the menu, opens your draft. Choose a place or a seat, and then what goes "
        "there. Start afresh for another size, or a copy of the dish on the table. Your draft and "
        "your game are both kept."
      </li>
      <li>
        <b>"Serve. "</b>
        "Each diner needs a seat and a meatball, and nobody may start joined or finished. The chef "
        "then tastes the plate, to see that it can be finished and to find its par."
      </li>
      <li>
        <b>"Play. "</b>
        "It's on the menu under Della Casa, until you remove it with its score and its game. Its "
        "stars don't count toward the 60."
      </li>
      <li>
        <b>"Change. "</b>
        "“Change”, under a plate on the menu, makes it your draft. Serve then puts it in the old one's "
        "place. A new name keeps its score and its game, while other tiles or seats have their own. To "
        "leave the plate as it is, undo the Change or start afresh."
      </li>
      <li>
        <b>"Share. "</b>
        "“Copy link” gives an address that serves the same plate to a friend. It has the name and "
        "the starting plate, and no recipe or score. Changing the plate later doesn't change the link."
      </li>
    </ol>
    <h3>"Keys in the kitchen"</h3>
    <shortcuts.Sheet commands={kitchen_keys.all}/>
  </Dialog>
}
