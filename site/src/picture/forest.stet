// The scenery, none of which takes any part in the game.
import random
import ./frame

data Blob { x: F64, y: F64, size: F64 }

const far_trees = scatter(seed: 1, count: 24, top: 270.0, spread: 55.0, size: 46.0)
const near_trees = scatter(seed: 2, count: 18, top: 420.0, spread: 55.0, size: 58.0)
const bushes = scatter(seed: 3, count: 20, top: 605.0, spread: 25.0, size: 44.0)
const back_leaves = scatter(seed: 4, count: 19, top: 0.0, spread: 26.0, size: 46.0)
const front_leaves = scatter(seed: 5, count: 26, top: -16.0, spread: 22.0, size: 34.0)

// Returns a ragged row of circles across the picture.
fn scatter(seed: Int, count: Size, top: F64, spread: F64, size: F64) -> List<Blob> {
  var rng = random.new(seed), blobs = List<Blob>()
  for i in 0..=count {
    blobs.push(Blob {
      x: ((F64(i) + rng.float() * 0.5 - 0.25) * frame.width / F64(count)).round(),
      y: (top + rng.float() * spread).round(),
      size: (size * (0.85 + rng.float() * 0.4)).round(),
    })
  }

  blobs
}

pub view Backdrop() {
  <defs>
    <linearGradient id="sky" x2="0" y2="1">
      <stop offset="0" class="sky-top"/>
      <stop offset="0.55" class="sky-bottom"/>
    </linearGradient>
  </defs>
  <rect width={frame.width} height={frame.height} fill="url(#sky)"/>
  <circle class="sun" cx="760" cy="150" r="70" opacity="0.35"/>
  <circle class="sun" cx="760" cy="150" r="40"/>
  <g class="far">
    <Circles blobs={far_trees}/>
    <rect y="300" width={frame.width} height="300"/>
  </g>
  <g class="near">
    <Circles blobs={near_trees}/>
    <rect y="455" width={frame.width} height="145"/>
  </g>
}

pub view Foliage() {
  <g class="back-leaves"><Circles blobs={back_leaves}/></g>
  <g class="front-leaves"><Circles blobs={front_leaves}/><Circles blobs={bushes}/></g>
}

view Circles(blobs: [Blob]) {
  for i, blob in blobs key i { <circle cx={blob.x} cy={blob.y} r={blob.size}/> }
}

// A trunk runs the whole height of the picture, and `girth` scales its width.
pub view Trunk(x: F64, girth: F64 = 1.0) {
  <g transform="translate({x} 0) scale({girth} 1)">
    <path class="bark" d="M-10 0Q-8 200 -13 380T-22 600H22Q14 500 13 380T10 0Z"/>
    <path class="grain" d="M3 70v60M-4 170v50M5 260v70M-5 380v60M6 480v70"/>
    <path class="bough" d="M0 120Q-14 70 -40 24M0 90Q12 56 32 24"/>
  </g>
}

pub view Hut(x: F64, y: F64) {
  <g transform="translate({x} {y})">
    <rect class="wall" x="-38" y="-66" width="76" height="66" rx="4"/>
    <path class="grain" d="M-38 -48h76M-38 -32h76M-38 -16h76"/>
    <path class="roof" d="M-52 -60L0 -100L52 -60Z"/>
    <circle class="window" cy="-72" r="7"/>
    <path class="window" d="M-28 0v-30a13 13 0 0 1 26 0v30Z"/>
  </g>
}
