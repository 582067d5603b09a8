// A round while artists are pinning.
import icons { Icon }
import uploads
import ../../src/reminders { ToRedraw }
import ../../src/rounds { Summary }
import ../../src/sketches { Card, IntentAndMark }
import ./sketch_dialogs { PinDialog }
import ./to_redraw { ToRedrawList }
import ./wall { Wall }

pub view Pinning(round: Summary, cards: List<Card>, to_redraw: ToRedraw, has_team: Bool) {
  var is_pinning = false
  var preset: IntentAndMark? = none

  fn begin_pinning(start: IntentAndMark?) {
    @preset = start
    @is_pinning = true
  }

  if not to_redraw.sketches.is_empty() {
    <ToRedrawList list={to_redraw} on.redraw={begin_pinning(value)}/>
  }
  <section>
    <header>
      <hgroup>
        <h2>"{cards.size.with_noun("sketch", "sketches")} on the wall"</h2>
        <p>
          if has_team {
            "Once you pin a sketch, you and your team sit this round out."
          } else {
            "To pin a sketch, first say which team you're on."
          }
        </p>
      </hgroup>
      <button class="primary" disabled={not has_team} on.click={begin_pinning(none)}>
        <Icon name={icons.pin}/>"Pin a sketch"
      </button>
    </header>
    <uploads.UploadList group={round.id}/>
    <Wall round={round} cards={cards}/>
    <div class="row">
      <span class="muted">"Roles in this round"</span>
      <ul class="row roles">
        for role in round.setup.roles { <li class="badge">{role}</li> }
      </ul>
    </div>
  </section>
  if @is_pinning {
    <PinDialog
      round_id={round.id}
      roles={round.setup.roles}
      cards={cards}
      preset={@preset}
      on.close={@is_pinning = false}
    />
  }
}
