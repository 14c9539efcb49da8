import ./views/order_card { OrderCard }
import ./views/plate_canvas { PlateCanvas }

view Page() {
  <main class="light">
    <header><h1><small>"One Plate of "</small>"Noodles"</h1></header>
    <div class="setting"><PlateCanvas/></div>
    <OrderCard/>
  </main>
}
