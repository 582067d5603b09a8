// One round. What's under its heading depends on its stage, and on who is looking.
import ../../src/account
import ../../src/guessing
import ../../src/passes
import ../../src/reminders
import ../../src/results
import ../../src/rounds
import ../../src/sketches
import ./director_panel { ClosePanel, OpenPanel, RoundMenu }
import ./layout { Shell }
import ./pinning { Pinning }
import ./questionnaire { Questionnaire }
import ./report { Report }
import ./sitting_out { SittingOut }
import ./stages { StageSteps }

view RoundScreen(id: Text) at "/rounds/{id}" in Shell {
  live me = await Server.account.me()
  live round = await Server.rounds.one(id)
  live cards = await Server.sketches.wall(id)
  live answers = await Server.guessing.mine(id)
  live results = await Server.results.of(id)
  live comparison = await Server.passes.compare(id)
  live to_redraw = await Server.reminders.mine(id)

  <title>{@round.setup.title}</title>
  <header>
    <hgroup class="round-title">
      <h1>{@round.setup.title}</h1>
      <p>"Set up by {@round.director}"</p>
    </hgroup>
    <StageSteps current={@round.stage}/>
    if @me.is_director { <RoundMenu round={@round}/> }
  </header>
  if not @round.setup.brief.is_blank() { <p class="brief">{@round.setup.brief}</p> }
  match @round.stage {
    :pinning => {
      if @me.is_director { <OpenPanel round={@round} cards={@cards}/> }
      <Pinning
        round={@round}
        cards={@cards}
        to_redraw={@to_redraw}
        has_team={@me.team is not none}
      />
    }
    :guessing => {
      if @me.is_director { <ClosePanel round={@round}/> }
      if @round.standing is :outsider {
        <Questionnaire roles={@round.setup.roles} cards={@cards} answers={@answers}/>
      } else {
        <SittingOut round={@round} cards={@cards}/>
      }
    }
    :closed => if @results is some(results) {
      <Report
        round={@round}
        results={results}
        comparison={@comparison}
        answers={@answers}
        is_director={@me.is_director}
      />
    }
  }
}
