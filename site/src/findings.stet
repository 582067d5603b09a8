// The pairs that were confused both ways, and the roles that drew guesses from many others.
import icons { Icon }
import ../../src/results { ConfusedPair, Magnet, MixUp, Results }
import ../../src/rows { Thresholds }
import ./matrix_rows
import ./paper { Paper }
import ./wording

pub view Findings(results: Results, thresholds: Thresholds) {
  live how_often = if thresholds.times == 1 {
    "at least once"
  } else {
    "at least {thresholds.times} times"
  }

  <div class="columns">
    <section class="wide">
      <hgroup>
        <h2>"Mistaken for each other"</h2>
        <p>"Each was given the other's role {@how_often}."</p>
      </hgroup>
      if results.pairs.is_empty() {
        <p class="card muted">"No two sketches were confused both ways."</p>
      }
      <ul class="findings">
        for pair in results.pairs key "{pair.first.number} {pair.second.number}" {
          <PairCard results={results} pair={pair}/>
        }
      </ul>
    </section>
    <section>
      <hgroup>
        <h2>"Magnet roles"</h2>
        <p>"{thresholds.magnet_roles} or more other roles were each taken for it {@how_often}."</p>
      </hgroup>
      if results.magnets.is_empty() {
        <p class="card muted">"No role drew guesses from that many others."</p>
      }
      <ul class="findings">
        for magnet in results.magnets key magnet.role {
          <MagnetCard results={results} magnet={magnet}/>
        }
      </ul>
    </section>
  </div>
}

view PairCard(results: Results, pair: ConfusedPair) {
  <li class="card pair">
    <PairSide results={results} mix_up={pair.first}/>
    <span class="swap"><Icon name={icons.arrow_left_right}/></span>
    <PairSide results={results} mix_up={pair.second}/>
  </li>
}

view PairSide(results: Results, mix_up: MixUp) {
  outcome = results.outcomes.first_where(it => it.card.pin.number == mix_up.number) else return

  <div class="side">
    <Paper card={outcome.card}/>
    <div>
      <h3><a href="#sketch-{mix_up.number}">{wording.sketch(mix_up.number, mix_up.role)}</a></h3>
      <p>
        "Taken for " <strong>{mix_up.taken_for}</strong> " by {mix_up.times} of {results.counted}"
      </p>
    </div>
  </div>
}

view MagnetCard(results: Results, magnet: Magnet) {
  live wrong = matrix_rows.wrong_guesses(results, magnet.role)

  <li class="card magnet">
    <h3><Icon name={icons.magnet}/>{magnet.role}</h3>
    <p>"Drew {@wrong} wrong guesses, and pulled in:"</p>
    <ul class="row roles">
      for role in magnet.drawn_from { <li class="badge warning">{role}</li> }
    </ul>
  </li>
}
