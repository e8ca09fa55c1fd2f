import ./picture/scene { Scene }
import ./rules/puzzle { starting_tension }
import ./rules/round { Round }
import ./rules/village { puzzles }

view Page() {
  <main><Scene round={Round(puzzles[9].level, starting_tension)}/></main>
}
