// A basket's row in the panel. It chooses the basket, says what's in it, and brings it back.
import icons { Icon }
import ./game
import ./picture/baskets { Basket }
import ./rules/level { Level, Order }
import ./words

// A row has room for this many items side by side, while its basket is being packed.
pub const items_across = 2

// Returns how many lines a list of items takes. An empty one still has a line to drop them on.
pub fn lines_of_items(items: Size, across: Size) -> Size { max(1, items.ceil_div(across)) }

// A basket that has gone lists each order on a line, and all its sand on one.
fn lines_of_cargo(level: Level, basket: Size) -> Size {
  max(1, level.contents(basket).size + min(1, level.sacks_in(basket)))
}

fn choice_id(basket: Size) -> HtmlName { "basket-{basket}" }

// A basket that comes packed names its shopping on its button. One that the player packs has a
// number there instead, and the row's children are the list of its items.
pub view Row(basket: Size, children: view(), ...div) {
  live level = game.round.level

  <div
    class="berth {if @level.comes_packed { "named" } else { "numbered" }}"
    style.--cargo-lines={lines_of_cargo(@level, basket)}
    ...
  >
    <Choice basket={basket}/>
    children()
    if not @level.comes_packed and game.round.is_sent(basket) { <Cargo basket={basket}/> }
    <Dispatch basket={basket}/>
  </div>
}

view Choice(basket: Size) {
  live level = game.round.level
  live contents = @level.contents(basket)

  <button
    id={choice_id(basket)}
    class="choice"
    aria-pressed={game.chosen == basket}
    disabled={game.round.is_sent(basket)}
    on.click={game.choose(basket)}
  >
    <svg
      viewBox={if @level.comes_packed { "-28 -7 56 56" } else { "-23 -7 46 56" }}
      aria-hidden="true"
    >
      <Basket level={@level} basket={basket}/>
    </svg>
    if @level.comes_packed {
      <span class="contents">
        if @contents.is_empty() { <span class="order">"Sandbag"</span> }
        for i, order in @contents key i { <Standing order={order}/> }
      </span>
      <Weight basket={basket}/>
    } else {
      <span>"Basket {basket + 1} "<Weight basket={basket}/></span>
    }
  </button>
}

view Weight(basket: Size) {
  <span class="weight">"{game.round.level.weight(basket)} kg"</span>
}

view Standing(order: Order) {
  <span class="order">
    "{words.order_name(order)} "
    if words.standing(game.round, order) is some(standing) {
      <span class="standing" class.good={game.round.verdict(order) == :in_reach}>{standing}</span>
    }
  </span>
}

// Lists what's in a numbered basket that has gone. It's as high as its items were, so that Push
// stays put.
view Cargo(basket: Size) {
  live contents = game.round.level.contents(basket)
  live sacks = game.round.level.sacks_in(basket)

  <div class="cargo" style.--item-lines={lines_of_items(@contents.size + @sacks, items_across)}>
    for i, order in @contents key i { <Standing order={order}/> }
    if @sacks > 0 {
      <span>{words.sand(@sacks)}</span>
    } else if @contents.is_empty() {
      <span>"Empty"</span>
    }
  </div>
}

// This is the foot of the row, once its basket has left the station.
view Dispatch(basket: Size) {
  if game.sent_with(basket) is some(move) {
    <div class="dispatch">
      <span class="sent-with">"notch {move.tension}, strength {move.push}"</span>
      <button
        class="icon bring-back"
        aria-label="Bring back {words.basket_name(game.round.level, basket)}"
        data-tip={words.bringing_back(game.round, basket)}
        on.click={bring_back(basket)}
      >
        <Icon name={icons.undo_2}/>
      </button>
    </div>
  }
}

fn bring_back(basket: Size) {
  game.bring_back(basket)
  Window.focus(choice_id(basket))
}
