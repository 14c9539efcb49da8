import icons { Icon }
import router
import widgets/dialog
import widgets/shortcuts
import ./play/commands
import ./play/copier { BrowserCopier, Copier }
import ./play/hands
import ./play/house
import ./play/kept
import ./play/kitchen
import ./play/kitchen_keys
import ./play/links
import ./play/scores
import ./play/session
import ./play/shelf
import ./play/show
import ./play/sounds
import ./play/worktop
import ./views/bill { Bill }
import ./views/help_dialog { HelpDialog }
import ./views/kitchen_card { KitchenCard }
import ./views/menu_dialog { MenuDialog }
import ./views/order_card { OrderCard }
import ./views/plate_canvas { DraftCanvas, PlateCanvas }

with Copier = BrowserCopier {}

// Nothing else on the page can write over a saved score.
claim never uses Storage.set except [
  scores.record,
  scores.remember,
  kept.save,
  sounds.toggle,
  worktop.store,
  shelf.store,
  scores.forget,
]

// A plate and its score are forgotten only once the player has agreed.
claim before shelf.remove(_) { dialog.confirm returned true }
claim before scores.forget(_) { dialog.confirm returned true }

// Otherwise a plate stays as it is until a Serve succeeds, so no edit, refusal or link changes it.
claim never uses shelf.store except [shelf.add, shelf.change, shelf.remove]
claim never uses shelf.change except [kitchen.serve]
claim before shelf.change(_, _) { house.taste returned :served(_) }

type Popup = menu | help

var popup: Popup? = none
var keys = shortcuts.Listener()

fn open(chosen: Popup) {
  hands.drop()
  @popup = chosen
}

// A link may also be pasted into a tab that's already open.
task follow_link {
  run while links.is_pending
  restart on router.fragment()

  @popup = none
  kitchen.leave()
  await links.follow()
}

fn press(event: KeyEvent) {
  if kitchen.is_open {
    if @keys.press(event, kitchen_keys.all) is some(chore) { kitchen_keys.run(chore) }
  } else if @keys.press(event, commands.available) is some(move) {
    commands.run(move)
  }
}

view Page() {
  <main class="light" on.keydown={press(event)}>
    <Header/>
    if kitchen.is_open {
      <div class="setting"><DraftCanvas/></div>
      <KitchenCard/>
    } else {
      <div class="setting">
        <PlateCanvas/>
        if session.is_won and not show.is_playing { <Bill on.menu={open(:menu)}/> }
      </div>
      <OrderCard/>
    }
    if @popup == Popup.menu {
      <MenuDialog
        on.choose={
          links.dismiss()
          kitchen.leave()
          session.choose(value)
          @popup = none
        }
        on.cook={
          links.dismiss()
          show.skip()
          kitchen.enter()
          @popup = none
        }
        on.close={@popup = none}
      />
    }
    if @popup == Popup.help { <HelpDialog on.close={@popup = none}/> }
    <dialog.ConfirmDialog/>
  </main>
}

view Header() {
  <header>
    <h1><small>"One Plate of "</small>"Noodles"</h1>
    <nav>
      <button on.click={open(:menu)}><Icon name={icons.book_open}/>"Menu"</button>
      <button class="icon" aria-label="How to play" on.click={open(:help)}>
        <Icon name={icons.circle_question_mark}/>
      </button>
      <button
        class="icon"
        aria-label={if sounds.is_muted { "Unmute" } else { "Mute" }}
        on.click={sounds.toggle()}
      >
        <Icon name={if sounds.is_muted { icons.volume_x } else { icons.volume_2 }}/>
      </button>
    </nav>
  </header>
}
