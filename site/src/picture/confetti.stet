// Leaves that fall once, when a puzzle is won.
import ./frame

const leaf_count = 36

pub view Confetti() {
  for i in 0..leaf_count {
    // Multiplying by a prime scatters the delays and the colors.
    <g transform="translate({F64(i) * frame.width / F64(leaf_count)} -20)">
      <path
        d="M0 -9q10 9 0 18q-10 -9 0 -18"
        fill="hsl({10 + i * 29 % 80} 85% 55%)"
        style.animation-delay="{i * 397 % 1500}ms"
        style.animation-duration="{2400 + i * 211 % 1300}ms"
      />
    </g>
  }
}
