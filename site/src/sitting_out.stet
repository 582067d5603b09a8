// An open round, for someone who can't answer it.
import icons { Icon }
import ../../src/access { Standing }
import ../../src/rounds { Summary }
import ../../src/sketches { Card }
import ./wall { Wall }

table why_not(standing: Standing) -> Str {
  :artist   => "Your own work is in this round, so you can't answer it. Keep a straight face near the wall."
  :teammate => "Your team has work in this round, so it's for other teams to answer."
  else      => "To answer this round, first say which team you're on."
}

pub view SittingOut(round: Summary, cards: List<Card>) {
  <p class="alert"><Icon name={icons.eye_off}/>{why_not(round.standing)}</p>
  <Wall round={round} cards={cards}/>
}
