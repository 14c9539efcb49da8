import widgets/dialog { Dialog }
import widgets/shortcuts
import ../play/commands
import ./dialog_title { DialogTitle }

pub view HelpDialog(on.close) {
  <Dialog class="help" aria-label="How to play" on.close={on.close()}>
    <DialogTitle title="How to play" on.close={on.close()}></DialogTitle>
    <ol>
      <li><b>"Twist. "</b>"Drag a ring and let go. That's one turn, however far it goes."</li>
      <li>
        <b>"Slurp. "</b>
        "A diner eats when an unbroken noodle runs from their fork to the meatball with their flag."
      </li>
      <li>
        <b>"Slide. "</b>
        "Emptied tiles vanish, and those outside them slide inward. Forks reach in over the gaps, "
        "but noodles can't cross one."
      </li>
      <li>
        <b>"No sharing. "</b>
        "A twist that would put two forks on one noodle springs back, and costs nothing."
      </li>
    </ol>
    <p>"Feed everyone in par for three stars, or within two more turns for two."</p>
    <h3>"Keys"</h3>
    <shortcuts.Sheet commands={commands.all}/>
  </Dialog>
}
