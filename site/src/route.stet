// Which puzzle is open. That's kept in the address, so Back, a reload and a shared link all work.
import router
import ./picture/acorn { Acorn }
import ./progress
import ./rules/market
import ./rules/village { puzzles }

pub type Number = Int where 1 <= it <= puzzles.size

pub type Stop = village(Number) | market(market.Number)

// The link to the market leads to a different one on each visit.
var lucky_market = 1 + Random.below(market.count)

pub live stop = asked_for()

pub live puzzle = match @stop {
  :village(number) => puzzles[number - 1]
  :market(number) => market.generate(number)
}

fn asked_for() -> Stop {
  if market.Number.of(number_in_address("market")) is some(number) { return :market(number) }
  :village(Number.of(number_in_address("puzzle")) else 1)
}

// Nothing is numbered 0, so that stands for a number that's missing or can't be read.
fn number_in_address(name: Str) -> Int { router.query(name)?.to_int() else 0 }

// Returns the label and the address of the link to follow after a win.
pub fn onward() -> (Text, Href) {
  match @stop {
    :village(number) if number < puzzles.size => ("Next puzzle", "?puzzle={number + 1}")
    :village(_) => ("On to the market", "?market={@lucky_market}")
    :market(number) => ("Another market", "?market={number % market.count + 1}")
  }
}

pub view Trail() {
  <nav aria-label="Puzzles">
    for number in 1..=puzzles.size {
      earned = progress.acorns_for(:village(number)).count()
      <a
        href="?puzzle={number}"
        aria-label="{number}. {puzzles[number - 1].title}"
        aria-description="{earned} of 3 acorns"
        aria-current={if @stop == :village(number) { "page" }}
      >
        "{number}"
        <Tally earned={earned}/>
      </a>
    }
    market_earned = if @stop is :market(_) {
      some(progress.acorns_for(@stop).count())
    } else {
      none
    }
    <a
      class="market"
      href="?market={@lucky_market}"
      aria-description={if market_earned is some(earned) { "{earned} of 3 acorns" }}
      aria-current={if @stop is :market(_) { "page" }}
    >
      "Market"
      if market_earned is some(earned) { <Tally earned={earned}/> }
    </a>
  </nav>
}

view Tally(earned: Size) {
  <span class="acorns">
    for i in 0..3 { <Acorn is_earned={i < earned}/> }
  </span>
}
