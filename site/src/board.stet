// Carrying items between the shelf and the baskets, on a board from extra/sortable. That numbers
// its lists, but no number leaves this file: everywhere else, a place is a Place.
import browser
import extra/sortable
import ./drop_zones { zone_at }
import ./game
import ./rules/level { Item, Level, Order, Place }
import ./words

// This is an item as it's shown. A sack has no order.
pub data Parcel { key item: Item, kilos: Int, order: Order? }

// A screen reader needs the sacks told apart.
fn Parcel.name(self) -> Text {
  if @item is :sack(i) { "sack {i + 1}" } else { @label() }
}

pub fn Parcel.label(self) -> Text { @order.map(words.order_name) else "Sand" }

fn parcels_in(level: Level, place: Place) -> List<Parcel> {
  level.items().filter(item => level.place_of(item) == place).map(item => Parcel {
    item,
    kilos: level.kilos_of(item),
    order: if item is :order(i) { some(level.orders[i]) } else { none },
  })
}

// The board has a list for each of the level's places, in the same order.
fn list_for(place: Place) -> Size {
  game.round.level.places().find(place) else panic("the level has no such place")
}

fn place_for(list: Size) -> Place { game.round.level.places()[list] }

// A board would drop an item in the nearest list, however far off that is, so it can be overruled.
type Landing = nearest | instead(Place)

pub helper item_board() {
  var landing = Landing.nearest

  // A basket that has gone has nothing to pick up, but keeps a list so that what's dropped on it is
  // refused, and doesn't land in its neighbor.
  live lists = game.round.level.places().map(place => {
    if place is some(basket) and game.round.is_sent(basket) {
      []
    } else {
      parcels_in(game.round.level, place)
    }
  })

  pub live sorter = sortable.board(
    @lists,
    parcel => parcel.item,
    parcel => parcel.name(),
    flow: :across,
    on.move: put_down(value.id, place_for(value.to.list)),
  )

  pub fn count_at(place: Place) -> Size { @sorter.rows(list_for(place)).size }

  // Returns whether an item from elsewhere is being held over this place.
  pub fn has_guest(place: Place) -> Bool {
    @sorter.planned is some(plan)
      and plan.to.list == list_for(place)
      and plan.from.list != plan.to.list
  }

  fn put_down(item: Item, nearest: Place) {
    game.put(item, if @landing is :instead(place) { place } else { nearest })
  }

  // An item goes where it's let go. Near enough will do for the shelf, but not from the picture.
  fn judge_drop(x: F64, y: F64) {
    plan = @sorter.planned else return
    if not @sorter.is_pressed { return }
    match zone_at(game.round.level, x, y) {
      some(:place(place)) => @landing = :instead(place)
      none if place_for(plan.to.list) is none => @landing = :nearest
      else => {
        @landing = :instead(place_for(plan.from.list))
        game.refuse_stray_drop()
      }
    }
  }

  // Listening from the start, and in the capture phase, hears of a drop before the board does.
  task hear_drops {
    window.on_pointerup(event => judge_drop(event.client_x, event.client_y), capture: true)
  }

  // An item that's put down by a tap or a key isn't judged, so the last drop mustn't count for it.
  task forget_last_drop {
    run while @sorter.holding is not none

    @landing = :nearest
  }
}

// Draws what's at one place. Attributes go to its list.
pub view ListAt(board: item_board, place: Place, row: view(Parcel), ...ul) {
  <sortable.Column
    board={board.sorter}
    index={list_for(place)}
    label={if place is some(basket) { "basket {basket + 1}" } else { "the shelf" }}
    row={row}
    ...
  />
}
