// The first screen, which lists the rounds.
import ../../src/rounds
import ./layout { Shell }

view RoundsScreen() at "/" in Shell {
  live all_rounds = await Server.rounds.list()

  <title>"Rounds"</title>
  <h1>"Rounds"</h1>
  if @all_rounds.is_empty() { <p class="empty">"There are no rounds yet."</p> }
  <ul class="list">
    for round in @all_rounds { <li>{round.setup.title}</li> }
  </ul>
}
