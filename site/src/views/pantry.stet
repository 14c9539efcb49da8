// What can go in the place or the seat that's chosen. A tile is drawn the way up that it would lie.
import browser
import widgets/tooltips
import ../picture/pen { paint_still }
import ../picture/samples { paint_sitter, paint_tile }
import ../play/cursor
import ../play/words { name_of, tile_in_words }
import ../play/worktop
import ../rules/draft { ingredients, owner_of }
import ../rules/tile { Diner, Tile }

const noodles = ingredients.filter(tile => owner_of(tile) is none)
const meatballs = ingredients.filter(tile => owner_of(tile) is not none)

pub view Pantry() {
  <div id="pantry" class="pantry" tabindex="-1" role="group" aria-labelledby="spot">
    if cursor.lying is some(lying) {
      <div class="shelf">
        for i, tile in noodles key i { <TileButton tile={tile} is_there={tile == lying}/> }
      </div>
      <div class="shelf meatballs">
        for i, tile in meatballs key i { <TileButton tile={tile} is_there={tile == lying}/> }
      </div>
    } else {
      <div class="shelf seats">
        for diner in Diner.all { <SeatButton diner={diner}/> }
        <SeatButton diner={none}/>
      </div>
    }
  </div>
  <tooltips.Tooltips/>
}

view TileButton(tile: Tile, is_there: Bool) {
  words = tile_in_words(tile)

  <button
    class="plain"
    aria-label={words}
    data-tip={words}
    aria-pressed={is_there}
    on.click={cursor.lay(tile)}
  >
    <canvas
      key={cursor.spot.slice}
      width="120"
      height="120"
      aria-hidden="true"
      on.mount={await paint_still(element, pen => paint_tile(pen, tile, cursor.spot.slice))}
    ></canvas>
  </button>
}

view SeatButton(diner: Diner?) {
  <button
    class="plain"
    aria-pressed={worktop.draft.plate.seats[cursor.spot.slice] == diner}
    on.click={cursor.seat(diner)}
  >
    <canvas
      width="160"
      height="160"
      aria-hidden="true"
      on.mount={await paint_still(element, pen => paint_sitter(pen, diner))}
    ></canvas>
    {diner.map(name_of) else "Nobody"}
  </button>
}
