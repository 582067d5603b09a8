// An artist's own sketches from every round.
import ../../src/portfolio { EarlierVersion, Work }
import ../../src/results { Outcome }
import ./layout { Shell }
import ./outcomes { VerdictBadge }
import ./paper { Paper }
import ./versions { ChangeBadge, VersionFigure }
import ./wording

view PortfolioScreen() at "/sketches" in Shell {
  live works = await Server.portfolio.mine()

  <title>"My sketches"</title>
  <header>
    <hgroup>
      <h1>"My sketches"</h1>
      <p>"Everything that you've pinned, and how it was read."</p>
    </hgroup>
  </header>
  if @works.is_empty() {
    <p class="empty board">
      "You haven't pinned anything yet. Open a round that's being pinned to add a sketch."
    </p>
  } else {
    <ul class="board wall">
      for work in @works key work.card.pin.id { <WorkCard work={work}/> }
    </ul>
  }
}

view WorkCard(work: Work) {
  live pin = work.card.pin

  <li class="sketch">
    <Paper card={work.card}/>
    <div>
      <h3>{work.card.intent?.role else ""}</h3>
      <small>
        <a href="/rounds/{@pin.round_id}#sketch-{@pin.number}">
          "No. {@pin.number} in {work.round_title}"
        </a>
      </small>
    </div>
    if work.outcome is some(outcome) {
      <div class="row badges">
        <VerdictBadge verdict={outcome.verdict}/>
        if work.change is some(change) { <ChangeBadge change={change}/> }
      </div>
      <small class="summary">{summary(outcome)}</small>
    } else {
      <div>
        <span class="badge verdict primary">
          if work.stage is :pinning { "Not open yet" } else { "Being guessed" }
        </span>
      </div>
    }
    if not work.earlier.is_empty() { <History versions={work.earlier}/> }
  </li>
}

view History(versions: List<EarlierVersion>) {
  <div class="history">
    <h4>"Earlier versions"</h4>
    <ol>
      for earlier in versions key earlier.version.card.pin.id {
        <li>
          <VersionFigure version={earlier.version}>
            "No. {earlier.version.card.pin.number} in {earlier.round_title}"
          </VersionFigure>
        </li>
      }
    </ol>
  </div>
}

fn summary(outcome: Outcome) -> Text {
  (counts, intended) = (outcome.counts, outcome.intent.role)
  counted = counts.values().sum()
  if counted == 0 { return "" }

  right = "{counts[intended]} of {counted} got it."
  mistakes = counts.keys().filter(role => role != intended and counts[role] > 0)
  most = mistakes.map(role => counts[role]).max() else return right
  commonest = mistakes.filter(role => counts[role] == most)
  who = if commonest.size == 1 { "{most}" } else { "{most} each" }
  "{right} {who} took it for {wording.listed(commonest)}."
}
