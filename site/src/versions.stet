// One version of a redrawn sketch, and how a redraw changed.
import ../../src/comparison { Change, Version }
import ./outcomes { VerdictBadge }
import ./paper { Paper }

// `children` is the caption, which links to the sketch.
pub view VersionFigure(version: Version, children: view()) {
  <div class="version">
    <Paper card={version.card}/>
    <div class="facts">
      <a href="/rounds/{version.card.pin.round_id}#sketch-{version.card.pin.number}">children()</a>
      <span class="figures">"{version.right} of {version.counted} read it right"</span>
      <VerdictBadge verdict={version.verdict}/>
    </div>
  </div>
}

pub table change_in_words(change: Change) -> Str {
  :better       => "better"
  :worse        => "worse"
  :same         => "about the same"
  :incomparable => "can't be compared"
}

pub view ChangeBadge(change: Change) {
  <span class="badge change" class.success={change is :better} class.danger={change is :worse}>
    {change_in_words(change)}
  </span>
}
