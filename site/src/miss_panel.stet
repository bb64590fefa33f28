// A line for each miss in this sky, on what it got wrong.
import ./game

pub view Misses() {
  <section id="lessons">
    <h2>"Misses"</h2>
    for index, line in game.miss_lines key index { <p>{line}</p> }
  </section>
}
