// The first screen, which lists the rounds by stage.
import icons { Icon }
import widgets/relative_time { RelativeTime }
import ../../src/account
import ../../src/rounds { Summary }
import ../../src/rows { Stage }
import ./layout { Shell }
import ./paper { picture_address }
import ./welcome { HowItWorks }

// What needs someone's attention comes first.
const stage_order: List<Stage> = [:guessing, :pinning, :closed]

table heading(stage: Stage) -> Str {
  :guessing => "Open for guessing"
  :pinning  => "Being pinned"
  :closed   => "Closed"
}

table began_as(stage: Stage) -> Str {
  :pinning  => "set up"
  :guessing => "opened"
  :closed   => "closed"
}

view RoundsScreen() at "/" in Shell {
  live me = await Server.account.me()
  live all_rounds = await Server.rounds.list()

  <title>"Rounds"</title>
  <header>
    <hgroup>
      <h1>"Rounds"</h1>
      <p>"Do the characters on the wall read as their artists meant them?"</p>
    </hgroup>
    if @me.is_director {
      <a class="button primary" href="/rounds/new"><Icon name={icons.plus}/>"New round"</a>
    }
  </header>
  if @all_rounds.is_empty() {
    <p class="empty board">"There are no rounds yet."</p>
    <HowItWorks/>
  }
  <div class="columns">
    for stage in stage_order key stage {
      at_stage = @all_rounds.filter(round => round.stage == stage)
      if at_stage.is_empty() { continue }
      <section>
        <h2>{heading(stage)}</h2>
        <ul class="rounds">
          for round in at_stage { <RoundCard round={round}/> }
        </ul>
      </section>
    }
  </div>
}

view RoundCard(round: Summary) {
  <li class="card">
    <Cover round={round}/>
    <h3><a href="/rounds/{round.id}">{round.setup.title}</a></h3>
    <p class="muted facts">
      "{round.sketch_count.with_noun("sketch", "sketches")} · {began_as(round.stage)} "
      <RelativeTime at={round.stage_began} is_past={true}/>
    </p>
    <div class="part"><YourPart round={round}/></div>
  </li>
}

view YourPart(round: Summary) {
  match (round.stage, round.standing) {
    (_, :artist) => <span class="badge hue-2">"Has your work"</span>
    (:pinning, _) => <span class="badge">"Open to artists"</span>
    (:closed, _) => <span class="badge">"Results are in"</span>
    (:guessing, :teammate) => <span class="badge">"Has your team's work"</span>
    (:guessing, _) => {
      if round.answered == 0 {
        <span class="badge primary">"Waiting for your answers"</span>
      } else if round.answered < round.sketch_count {
        <span class="badge warning">"{round.answered} of {round.sketch_count} answered"</span>
      } else {
        <span class="badge success">"You've answered"</span>
      }
    }
  }
}

// The first few sketches, as they hang on the wall.
view Cover(round: Summary) {
  <div class="board cover" aria-hidden="true">
    for sketch in round.cover key sketch.number {
      <span>
        if sketch.picture_id is some(id) {
          <img src={picture_address(round.id, id)} alt="" loading="lazy"/>
        } else {
          "{sketch.number}"
        }
      </span>
    }
  </div>
}
