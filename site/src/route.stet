// Which puzzle is open. That's kept in the address, so Back, a reload and a shared link all work.
import router
import storage
import ./picture/acorn { Acorn }
import ./progress
import ./rules/market
import ./rules/village { puzzles }

pub type Number = Int where 1 <= it <= puzzles.size

// A venue is one of the village's puzzles, or a market.
pub type Venue = village(Number) | market(market.Number)

// This stands in for the last market until one has been opened in this browser.
var lucky_market = 1 + Random.below(market.count)

// The player hasn't asked for this to be saved, so they aren't told if it can't be.
live last_market =
  storage.slot<market.Number>("treetop-zip.last-market", @lucky_market, shows_notice: false)

pub live venue = asked_for()

live my_market = if @venue is :market(number) { number } else { @last_market.value }

task follow_markets {
  restart on @venue

  if @venue is :market(number) { note_market(number) }
}

pub fn note_market(number: market.Number) { @last_market.set(number) }

pub live puzzle = match @venue {
  :village(number) => puzzles[number - 1]
  :market(number) => market.generate(number)
}

fn asked_for() -> Venue {
  if market.Number.of(number_in_address("market")) is some(number) { return :market(number) }
  :village(Number.of(number_in_address("puzzle")) else 1)
}

// This says so if the address has a number that led nowhere. A blank one counts as none.
pub live complaint: Text? = match @venue {
  :village(number) if is_in_address("market") =>
    "There's no such market, so this is puzzle {number}."
  :village(number) if is_in_address("puzzle") and number != number_in_address("puzzle") =>
    "There's no such puzzle, so this is puzzle {number}."
  else => none
}

fn is_in_address(name: Str) -> Bool { router.query(name) is some(text) and not text.is_blank() }

// Nothing is numbered 0, so that stands for a number that's missing or can't be read.
fn number_in_address(name: Str) -> Int { router.query(name)?.to_int() else 0 }

// Returns the label and the address of the link to follow after a win, or at any time in a market.
pub fn onward() -> (Text, Href) {
  match @venue {
    :village(number) if number < puzzles.size => ("Next puzzle", "?puzzle={number + 1}")
    :village(_) => ("On to the market", "?market={@my_market}")
    :market(number) => ("Another market", "?market={number % market.count + 1}")
  }
}

pub view Trail() {
  <nav aria-label="Puzzles">
    for number in 1..=puzzles.size {
      earned = progress.acorns_for(:village(number)).count()
      <a
        href="?puzzle={number}"
        aria-label="{number}. {puzzles[number - 1].title}"
        aria-description="{earned} of 3 acorns"
        aria-current={if @venue == :village(number) { "page" }}
      >
        "{number}"
        <Tally earned={earned}/>
      </a>
    }
    market_earned = if @venue is :market(_) {
      some(progress.acorns_for(@venue).count())
    } else {
      none
    }
    <a
      class="market"
      href="?market={@my_market}"
      aria-description={if market_earned is some(earned) { "{earned} of 3 acorns" }}
      aria-current={if @venue is :market(_) { "page" }}
    >
      "Market"
      if market_earned is some(earned) { <Tally earned={earned}/> }
    </a>
  </nav>
}

view Tally(earned: Size) {
  <span class="acorns">
    for i in 0..3 { <Acorn is_earned={i < earned}/> }
  </span>
}

pub view AnotherMarket() {
  if @venue is :market(_) {
    (label, address) = onward()
    <a class="button" href={address}>{label}</a>
  }
}
