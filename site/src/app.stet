import icons { Icon }
import ./play/hands
import ./play/session
import ./play/show
import ./views/bill { Bill }
import ./views/menu_dialog { MenuDialog }
import ./views/order_card { OrderCard }
import ./views/plate_canvas { PlateCanvas }

type Popup = menu

var popup: Popup? = none

fn open(chosen: Popup) {
  hands.drop()
  @popup = chosen
}

view Page() {
  <main class="light">
    <header>
      <h1><small>"One Plate of "</small>"Noodles"</h1>
      <button on.click={open(:menu)}><Icon name={icons.book_open}/>"Menu"</button>
    </header>
    <div class="setting">
      <PlateCanvas/>
      if session.is_won and not show.is_playing { <Bill on.menu={open(:menu)}/> }
    </div>
    <OrderCard/>
    if @popup == Popup.menu {
      <MenuDialog
        on.choose={
          session.serve(value)
          @popup = none
        }
        on.close={@popup = none}
      />
    }
  </main>
}
