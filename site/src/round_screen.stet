// One round. What's under its heading depends on its stage, and on who is looking.
import icons { Icon }
import ../../src/account
import ../../src/rounds
import ../../src/sketches
import ./layout { Shell }
import ./pinning { Pinning }
import ./stages { StageSteps }

view RoundScreen(id: Text) at "/rounds/{id}" in Shell {
  live me = await Server.account.me()
  live round = await Server.rounds.one(id)
  live cards = await Server.sketches.wall(id)

  <title>{@round.setup.title}</title>
  <header>
    <hgroup>
      <h1>{@round.setup.title}</h1>
      <p>"Set up by {@round.director}"</p>
    </hgroup>
    if @me.is_director {
      <a class="button ghost" href="/rounds/{id}/settings">
        <Icon name={icons.settings}/>"Settings"
      </a>
    }
  </header>
  <StageSteps current={@round.stage}/>
  if not @round.setup.brief.is_blank() { <p class="brief">{@round.setup.brief}</p> }
  <Pinning round={@round} cards={@cards} has_team={@me.team is not none}/>
}
