pub view Acorn(is_earned: Bool) {
  <svg class.earned={is_earned} viewBox="0 0 20 24" aria-hidden="true">
    <path class="nut" d="M3.5 11h13q0 8 -6.5 12q-6.5 -4 -6.5 -12Z"/>
    <path class="cup" d="M1 12q0 -7 8 -7.5l1 -4l2 .5l-.8 3.5q7.8 .5 7.8 7.5Z"/>
  </svg>
}
