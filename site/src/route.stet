// Which puzzle is open. That's kept in the address, so Back, a reload and a shared link all work.
import router
import ./picture/acorn { Acorn }
import ./progress
import ./rules/village { puzzles }

pub type Number = Int where 1 <= it <= puzzles.size

pub live stop: Number = asked_for() else 1
pub live puzzle = puzzles[@stop - 1]

fn asked_for() -> Number? { Number.of(try router.query("puzzle")?.to_int()) }

pub view Trail() {
  <nav aria-label="Puzzles">
    for number in 1..=puzzles.size {
      earned = progress.acorns_for(number).count()
      <a
        href="?puzzle={number}"
        aria-label="{number}. {puzzles[number - 1].title}"
        aria-description="{earned} of 3 acorns"
        aria-current={if @stop == number { "page" }}
      >
        "{number}"
        <span class="acorns">
          for i in 0..3 { <Acorn is_earned={i < earned}/> }
        </span>
      </a>
    }
  </nav>
}
