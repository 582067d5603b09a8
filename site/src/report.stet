// A closed round's results.
import ../../src/results { Results }
import ../../src/rows { Setup }
import ./findings { Findings }
import ./matrix { Matrix }
import ./matrix_rows { percent }
import ./outcomes { Outcomes }

pub view Report(setup: Setup, results: Results) {
  if results.counted == 0 {
    <p class="alert">"Nobody chose a role for every number, so there's nothing to count."</p>
  } else {
    <Figures results={results}/>
    <Findings results={results} thresholds={setup.thresholds}/>
    <Matrix results={results}/>
  }
  <Outcomes results={results}/>
}

view Figures(results: Results) {
  live right = results.outcomes.sum(outcome => outcome.counts[outcome.intent.role])
  live guesses = results.counted * results.outcomes.size

  <dl class="stats">
    <div>
      <dt>"Read as intended"</dt>
      <dd>"{percent(@right, @guesses)}%"</dd>
      <dd>"{@right} of {@guesses} guesses"</dd>
    </div>
    <div>
      <dt>"People counted"</dt>
      <dd>"{results.counted}"</dd>
      if results.left_out > 0 { <dd>"{results.left_out} more didn't finish"</dd> }
    </div>
    <div><dt>"Confused pairs"</dt><dd>"{results.pairs.size}"</dd></div>
    <div><dt>"Magnet roles"</dt><dd>"{results.magnets.size}"</dd></div>
  </dl>
}
