// How a closed round compares with the one that it follows.
import icons { Icon }
import ../../src/comparison { EarlierPair, Finding, Redraw, Retest }
import ../../src/passes { Comparison }
import ./versions { ChangeBadge, VersionFigure }
import ./wording

pub view SinceLastPass(comparison: Comparison) {
  <section class="since">
    <hgroup>
      <h2>"Since the last pass"</h2>
      <p>
        "That was " <a href="/rounds/{comparison.earlier_id}">{comparison.earlier_title}</a> "."
      </p>
    </hgroup>
    <p class="returning">{who_returned(comparison)}</p>

    <h3>"Redraws"</h3>
    if comparison.redraws.is_empty() { <p class="muted">"No sketch was marked as a redraw."</p> }
    <ul class="redraws">
      for redraw in comparison.redraws key redraw.after.card.pin.id {
        <RedrawCard redraw={redraw}/>
      }
    </ul>

    <h3>"Pairs that were confused last time"</h3>
    if comparison.pairs.is_empty() { <p class="muted">"No pair is flagged in the last pass."</p> }
    <ul class="earlier-pairs">
      for earlier in comparison.pairs
          key "{earlier.pair.first.number} {earlier.pair.second.number}" {
        <EarlierPairCard earlier={earlier}/>
      }
    </ul>
  </section>
}

fn who_returned(comparison: Comparison) -> Text {
  people = comparison.counted.with_noun("person", "people")
  caution = if comparison.returning > 0 { ", and may remember its answers" } else { "" }
  "{comparison.returning} of the {people} counted had guessed in the last pass{caution}."
}

view RedrawCard(redraw: Redraw) {
  live card = redraw.after.card

  <li class="card redraw">
    <header>
      <h4>{wording.sketch(@card.pin.number, @card.intent?.role else "")}</h4>
      <ChangeBadge change={redraw.change}/>
    </header>
    <VersionFigure version={redraw.before}>"Was No. {redraw.before.card.pin.number}"</VersionFigure>
    <span class="arrow"><Icon name={icons.arrow_right}/></span>
    <VersionFigure version={redraw.after}>"Now No. {@card.pin.number}"</VersionFigure>
  </li>
}

view EarlierPairCard(earlier: EarlierPair) {
  <li class="card earlier-pair">
    <h4>{wording.pair(earlier.pair)}</h4>
    if earlier.retests.is_empty() { <p><span class="badge finding">"not retested"</span></p> }
    for retest in earlier.retests key "{retest.first.number} {retest.second.number}" {
      <RetestLine retest={retest}/>
    }
  </li>
}

view RetestLine(retest: Retest) {
  (first, second) = (retest.first, retest.second)

  <p class="retest">
    <strong>"Nos. {first.number} and {second.number} "</strong>
    <FindingBadge finding={retest.finding}/>
    <small class="muted">
      " No. {first.number} was taken for {first.taken_for} by {first.times}, and No. {second.number} for {second.taken_for} by {second.times}."
    </small>
  </p>
}

view FindingBadge(finding: Finding) {
  match finding {
    :too_few_answers => <span class="badge finding">"too few answers"</span>
    :still_confused => <span class="badge finding danger">"still confused"</span>
    :one_way => <span class="badge finding warning">"one way"</span>
    :came_apart => <span class="badge finding success">"came apart"</span>
  }
}
