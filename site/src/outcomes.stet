// How each sketch was read, and what people said about it.
import ../../src/confusion { Verdict }
import ../../src/guessing { Answer }
import ../../src/results { Outcome, Results }
import ./paper { Paper }
import ./percentages { percent }
import ./wording

pub view Outcomes(results: Results, answers: List<Answer>) {
  live own_first = results.outcomes.sorted_by(outcome => not outcome.card.is_mine)

  <section>
    <h2>"Sketch by sketch"</h2>
    <ol class="board outcomes">
      for outcome in @own_first key outcome.card.pin.id {
        own = answers.first_where(answer => answer.number == outcome.card.pin.number)
        <OutcomeCard outcome={outcome} counted={results.counted} own_guess={own?.role}/>
      }
    </ol>
  </section>
}

// The reader's own guess isn't printed, since it could show which reason they wrote.
view OutcomeCard(outcome: Outcome, counted: Int, own_guess: Text?) {
  live card = outcome.card
  live intended = Text(outcome.intent.role)

  // The intended role is listed even if nobody chose it.
  live roles = outcome.counts.keys()
    .filter(role => role == @intended or outcome.counts[role] > 0)
    .sorted_by(role => (-outcome.counts[role], role != @intended))

  <li class="card outcome" id="sketch-{@card.pin.number}">
    <Paper card={@card}/>
    <div class="reading">
      <header>
        <div>
          <h3>{wording.sketch(@card.pin.number, @intended)}</h3>
          <small class="muted">
            if @card.is_mine { "Yours" } else { "By {@card.artist else ""}" }
          </small>
        </div>
        <VerdictBadge verdict={outcome.verdict}/>
      </header>
      if not outcome.intent.clues.is_blank() {
        <p class="clues"><span class="muted">"Intended clues: "</span>{outcome.intent.clues}</p>
      }
      <ul class="bars">
        for role in @roles {
          <li class.right={role == @intended}>
            <div class="bar" style.--share="{percent(outcome.counts[role], counted)}%">
              <span>{role}</span>
              <span>" {outcome.counts[role]} of {counted}"</span>
            </div>
            for i, reason in outcome.reasons.filter(reason => reason.role == role) key i {
              <q>{reason.text}</q>
            }
          </li>
        }
      </ul>
      if own_guess is some(role) {
        <small class="muted own-guess screen-only">"You said {role}."</small>
      }
    </div>
  </li>
}

pub view VerdictBadge(verdict: Verdict) {
  match verdict {
    :clear => <span class="badge verdict success">"Reads clearly"</span>
    :mixed => <span class="badge verdict warning">"Mixed"</span>
    :misread => <span class="badge verdict danger">"Misread"</span>
    :unanswered => <span class="badge verdict">"No answers"</span>
  }
}
