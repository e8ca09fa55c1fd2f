// The villagers. Each is drawn facing us, with its feet at the origin.
import ../rules/level { Villager }

pub type Mood = waiting | hopeful | happy | sad

pub view Animal(villager: Villager, mood: Mood) {
  <g class="animal {villager.name} {mood.name}">
    match villager {
      :squirrel => <Squirrel/>
      :owl => <Owl/>
      :sloth => <Sloth/>
      :frog => <Frog/>
      :mouse => <Mouse/>
    }
    <path class="arms" d={arms(mood)}/>
    if villager != :owl { <path class="mouth" d={mouth(mood)}/> }
  </g>
}

table arms(mood: Mood) -> Str {
  :waiting or :sad => "M-9 -19l-4 9M9 -19l4 9"
  :hopeful         => "M-9 -19l-11 -7M9 -19l4 9"
  :happy           => "M-9 -19l-10 -11M9 -19l10 -11"
}

table mouth(mood: Mood) -> Str {
  :waiting           => "M-2 -26q2 1 4 0"
  :hopeful or :happy => "M-4 -27q4 5 8 0"
  :sad               => "M-3 -24.5q3 -3 6 0"
}

view Body() {
  <ellipse class="fur" cy="-12" rx="11" ry="13"/>
  <ellipse class="belly" cy="-10" rx="6.5" ry="8.5"/>
  <ellipse class="fur" cy="-32" rx="12.5" ry="11"/>
}

view Eyes(y: F64 = -34.0, apart: F64 = 5.0) {
  for side in [-1, 1] {
    <circle class="eye" cx={F64(side) * apart} cy={y} r="1.9"/>
  }
}

view Squirrel() {
  <path d="M6 -2C30 -2 20 -22 28 -30C36 -40 16 -52 12 -34C10 -24 12 -14 4 -12Z" fill="#b9521f"/>
  <path class="fur" d="M-12 -35l1 -14l8 8ZM12 -35l-1 -14l-8 8Z"/>
  <Body/>
  <ellipse class="belly" cy="-27" rx="6.5" ry="5"/>
  <Eyes/>
  <circle class="eye" cy="-30" r="1.4"/>
}

view Owl() {
  <path class="fur" d="M-12 -34l-2 -13l10 6ZM12 -34l2 -13l-10 6Z"/>
  <Body/>
  <circle cx="-5.5" cy="-33" r="5.5" fill="#fff"/>
  <circle cx="5.5" cy="-33" r="5.5" fill="#fff"/>
  <Eyes y={-33.0}/>
  <path d="M-2.5 -29h5l-2.5 5Z" fill="#f2a933"/>
}

view Sloth() {
  <Body/>
  <ellipse class="belly" cy="-31" rx="10" ry="8"/>
  <path d="M-4 -34l-5 3M4 -34l5 3" stroke="#a98b69" stroke-width="4.5" stroke-linecap="round"/>
  <Eyes y={-33.5}/>
  <ellipse class="eye" cy="-30" rx="2" ry="1.3"/>
  <path class="scarf" d="M-9 -21q9 4 18 0M5 -20l2 8"/>
}

view Frog() {
  <path class="fur" d="M-18 0q2 -12 12 -8v8ZM18 0q-2 -12 -12 -8v8Z"/>
  <Body/>
  for side in [-1, 1] {
    <circle class="fur" cx={side * 7} cy="-41" r="6"/>
    <circle cx={side * 7} cy="-41" r="3.8" fill="#fff"/>
  }
  <Eyes y={-41.0} apart={7.0}/>
}

view Mouse() {
  <path d="M8 -3q14 2 13 -9t6 -12" fill="none" stroke="#eba3b4" stroke-width="2"/>
  for side in [-1, 1] {
    <circle class="fur" cx={side * 11} cy="-42" r="8"/>
    <circle cx={side * 11} cy="-42" r="5" fill="#f4bcc8"/>
  }
  <Body/>
  <Eyes/>
  <circle cy="-29.5" r="1.7" fill="#d9587d"/>
}

// The badger runs the top station.
pub view Badger() {
  <g class="animal badger">
    <circle class="fur" cx="-9" cy="-41" r="4"/>
    <circle class="fur" cx="9" cy="-41" r="4"/>
    <Body/>
    <ellipse cy="-31" rx="11" ry="9.5" fill="#fff"/>
    <path d="M-7 -39l3 11M7 -39l-3 11" stroke="#9494a0" stroke-width="5" stroke-linecap="round"/>
    <Eyes/>
    <circle class="eye" cy="-26" r="2"/>
    <path class="arms" d="M-9 -19l-4 9M9 -19l12 -3"/>
  </g>
}
