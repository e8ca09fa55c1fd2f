// What a win has earned, and the way on.
import ./game
import ./picture/acorn { Acorn }
import ./route

pub view Prize() {
  <section aria-label="Acorns earned">
    <h3>"All delivered!"</h3>
    <ul>
      <Award is_earned={game.earned.delivered} praise="Every order in reach" advice=""/>
      <Award
        is_earned={game.earned.first_try}
        praise="No basket taken back"
        advice="Next time, take nothing back"
      />
      <Award
        is_earned={game.earned.by_eye}
        praise="Judged by eye"
        advice="Next time, try without the spyglass"
      />
    </ul>
    (label, address) = route.onward()
    <a class="button primary" href={address} autofocus>{label}</a>
  </section>
}

view Award(is_earned: Bool, praise: Str, advice: Str) {
  <li class.missed={not is_earned}>
    <Acorn is_earned={is_earned}/>{if is_earned { praise } else { advice }}
  </li>
}
