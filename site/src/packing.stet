// The shelf and the baskets of a puzzle that the player packs.
import browser
import extra/sortable
import ./game
import ./picture/baskets { Goods, Sand }
import ./row { Row }
import ./rules/level { Item, Level, Order, Place }
import ./words

// The shelf has room for this many items side by side.
const across_the_shelf = 3

// This is an item as it's shown. A sack has no order.
data Parcel { key item: Item, kilos: Int, order: Order? }

// A screen reader needs the sacks told apart.
fn Parcel.name(self) -> Text {
  if @item is :sack(i) { "sack {i + 1}" } else { @label() }
}

fn Parcel.label(self) -> Text { @order.map(words.order_name) else "Sand" }

fn parcels_in(level: Level, place: Place) -> List<Parcel> {
  level.items().filter(item => level.place_of(item) == place).map(item => Parcel {
    item,
    kilos: level.kilos_of(item),
    order: if item is :order(i) { some(level.orders[i]) } else { none },
  })
}

pub view Packer() {
  live level = game.round.level

  // The shelf comes first. A basket that has gone has nothing to pick up, but keeps a list so that
  // what's dropped on it is refused, and doesn't land in its neighbor.
  live places: List<Place> = [none] + List.filled_by(@level.baskets.size, basket => some(basket))
  live lists = @places.map(place => {
    if place is some(basket) and game.round.is_sent(basket) {
      []
    } else {
      parcels_in(@level, place)
    }
  })

  // This is the list that a dragged item was let go on. The board itself would take the nearest,
  // however far off that is.
  var landing: Size? = none

  live board = sortable.board(
    @lists,
    parcel => parcel.item,
    parcel => parcel.name(),
    flow: :across,
    on.move: game.move(value.id, @places[@landing else value.to.list]),
  )

  fn let_go(x: F64, y: F64) {
    move = @board.planned else return
    if not @board.is_pressed { return }
    seen = document.element_from_point(x, y)
    @landing =
      seen?.closest("[data-list]")?.get_attribute("data-list")?.to_int().map(it => Size(it))

    // Near enough will do for the shelf, but not from the picture.
    is_for_shelf = move.to.list == 0 and seen?.closest(".stage") is none
    if @landing is none and not is_for_shelf {
      @landing = move.from.list
      game.refuse_stray_drop()
    }
  }

  // Listening from the start, and in the capture phase, hears of a drop before the board does.
  task hear_drops {
    window.on_pointerup(event => let_go(event.client_x, event.client_y), capture: true)
  }

  task forget_last_drop {
    run while @board.holding is not none

    @landing = none
  }

  <div class="packer" class.locked={game.round.is_rolling()}>
    <p class="caption"><b>"Shelf"</b>" Drag an item, or tap it and then a basket."</p>
    <div class="shelf" data-list="0">
      <Items board={@board} index={0} label="the shelf" across={across_the_shelf}/>
    </div>
    for basket in 0..@level.baskets.size {
      <Row basket={basket} data-list={basket + 1}>
        <Items
          board={@board}
          index={basket + 1}
          label="basket {basket + 1}"
          across={row.items_across}
        />
      </Row>
    }
  </div>
}

// An item in hand shows in the list that it's over. That mustn't change any list's height, or
// another basket would slide under the pointer. So a full list makes room by squeezing its items.
view Items(board: sortable.board<Parcel, Item>, index: Size, label: Str, across: Size) {
  live size = board.rows(index).size
  live has_guest = board.planned is some(move) and move.to.list == index and move.from.list != index
  live lines = row.lines_of_items(@size, across)

  <sortable.Column
    board={board}
    index={index}
    label={label}
    class="items"
    style.--item-lines={@lines}
    style.--columns={if @has_guest and @size == @lines * across { across + 1 } else { across }}
  >
    view row(parcel) { <Label parcel={parcel}/> }
  </sortable.Column>
}

view Label(parcel: Parcel) {
  <span class="parcel of-{parcel.order?.platform.villager.name else "nobody"}">
    <svg viewBox="-16 -17 32 30" aria-hidden="true">
      if parcel.order is some(order) { <Goods good={order.good}/> } else { <Sand/> }
    </svg>
    <span>
      <span class="item">{parcel.label()}</span>"\u{a0}"<small>"{parcel.kilos} kg"</small>
    </span>
  </span>
}
