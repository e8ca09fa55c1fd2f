// Lays out the shelf and the baskets of a puzzle that the player packs.
import ./board { ListAt, Parcel, item_board }
import ./drop_zones
import ./game
import ./picture/baskets { Goods, Sand }
import ./row { Row }
import ./rules/level { Place }

// The shelf has room for this many items side by side.
const across_the_shelf = 3

pub view Packer() {
  live board = item_board()

  <div class="packer" class.locked={game.round.is_rolling()}>
    <p class="caption"><b>"Shelf"</b>" Drag an item, or tap it and then a basket."</p>
    <div class="shelf" data-drop-zone={drop_zones.mark(:place(none))}>
      <Items board={@board} place={none} across={across_the_shelf}/>
    </div>
    for basket in 0..game.round.level.baskets.size {
      <Row basket={basket} data-drop-zone={drop_zones.mark(:place(basket))}>
        <Items board={@board} place={basket} across={row.items_across}/>
      </Row>
    }
  </div>
}

// An item in hand shows in the list that it's over. That mustn't change any list's height, or
// another basket would slide under the pointer. So a full list makes room by squeezing its items.
view Items(board: item_board, place: Place, across: Size) {
  live count = board.count_at(place)
  live lines = row.lines_of_items(@count, across)
  live is_squeezed = board.has_guest(place) and @count == @lines * across

  <ListAt
    board={board}
    place={place}
    class="items"
    style.--item-lines={@lines}
    style.--columns={if @is_squeezed { across + 1 } else { across }}
  >
    view row(parcel) { <Label parcel={parcel}/> }
  </ListAt>
}

view Label(parcel: Parcel) {
  <span class="parcel of-{parcel.order?.platform.villager.name else "nobody"}">
    <svg viewBox="-16 -17 32 30" aria-hidden="true">
      if parcel.order is some(order) { <Goods good={order.good}/> } else { <Sand/> }
    </svg>
    <span>
      <span class="item">{parcel.label()}</span>"\u{a0}"<small>"{parcel.kilos} kg"</small>
    </span>
  </span>
}
