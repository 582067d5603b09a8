// A closed round's results.
import icons { Icon }
import ../../src/guessing { Answer }
import ../../src/passes { Comparison }
import ../../src/results { Results }
import ../../src/rounds { Summary }
import ./findings { Findings }
import ./matrix { Matrix }
import ./outcomes { Outcomes }
import ./percentages { percent }
import ./since_last_pass { SinceLastPass }
import ./spreadsheet

// `answers` has the reader's own guesses.
pub view Report(
  round: Summary,
  results: Results,
  comparison: Comparison?,
  answers: List<Answer>,
  is_director: Bool,
) {
  <div class="card panel screen-only">
    <p class="own-score">{own_score(results, answers)}</p>
    <div class="row">
      <button class="ghost" on.click={spreadsheet.download(round.setup.title, results, comparison)}>
        <Icon name={icons.download}/>"Download CSV"
      </button>
      <button class="ghost" on.click={Window.print()}><Icon name={icons.printer}/>"Print"</button>
      if is_director {
        <a class="button" href="/rounds/new?like={round.id}">
          <Icon name={icons.repeat}/>"Set up the next pass"
        </a>
      }
    </div>
  </div>
  if results.counted == 0 {
    <p class="alert">{why_nobody_counts(results)}</p>
  } else {
    <Figures results={results}/>
  }
  if comparison is some(since) { <SinceLastPass comparison={since}/> }
  if results.counted > 0 {
    <Matrix results={results}/>
    <Findings results={results} thresholds={round.setup.thresholds}/>
  }
  <Outcomes results={results} answers={answers}/>
}

fn why_nobody_counts(results: Results) -> Text {
  who = if results.set_aside == 0 {
    "Nobody"
  } else {
    "{results.set_aside.with_noun("person was", "people were")} set aside, and nobody else"
  }

  "{who} chose a role for every number, so there's nothing to count."
}

fn own_score(results: Results, answers: [Answer]) -> Text {
  if results.is_reader_set_aside {
    return "Your answers were set aside, since you were on an artist's team, or your account was disabled, when the round closed."
  }

  if answers.is_empty() {
    return "This round is closed, and everyone can see the roles."
  }

  if answers.size < results.outcomes.size {
    return "You didn't choose a role for every number, so your answers weren't counted."
  }

  right = results.outcomes.count(outcome => {
    answers.any(
      answer => answer.number == outcome.card.pin.number and answer.role == outcome.intent.role
    )
  })

  "You read {right} of {answers.size} as their artists meant them."
}

view Figures(results: Results) {
  live right = results.outcomes.sum(outcome => outcome.counts[outcome.intent.role])
  live guesses = results.counted * results.outcomes.size

  <dl class="stats">
    <div>
      <dt>"Read as intended"</dt>
      <dd>"{percent(@right, @guesses)}%"</dd>
      <dd>"{@right} of {@guesses} guesses"</dd>
    </div>
    <div>
      <dt>"People counted"</dt>
      <dd>"{results.counted}"</dd>
      if results.left_out > 0 { <dd>"{results.left_out} more didn't finish"</dd> }
      if results.set_aside > 0 { <dd>"{results.set_aside} set aside"</dd> }
    </div>
    <div><dt>"Confused pairs"</dt><dd>"{results.pairs.size}"</dd></div>
    <div><dt>"Magnet roles"</dt><dd>"{results.magnets.size}"</dd></div>
  </dl>
}
