// Which puzzle is open. That's kept in the address, so Back, a reload and a shared link all work.
import router
import ./rules/village { puzzles }

pub type Number = Int where 1 <= it <= puzzles.size

pub live stop: Number = asked_for() else 1
pub live puzzle = puzzles[@stop - 1]

fn asked_for() -> Number? { Number.of(try router.query("puzzle")?.to_int()) }

pub view Trail() {
  <nav aria-label="Puzzles">
    for number in 1..=puzzles.size {
      <a
        href="?puzzle={number}"
        aria-label="{number}. {puzzles[number - 1].title}"
        aria-current={if @stop == number { "page" }}
      >
        "{number}"
      </a>
    }
  </nav>
}
