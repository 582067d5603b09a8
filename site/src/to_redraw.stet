// What an artist has left to redraw, above the wall of the next pass.
import ../../src/reminders { PairReminder, Reminder, ToRedraw }
import ../../src/sketches { IntentAndMark }
import ./paper { Paper }
import ./wording

pub view ToRedrawList(list: ToRedraw, on.redraw: IntentAndMark) {
  <section class="to-redraw">
    <hgroup>
      <h2>"To redraw"</h2>
      <p>"Your sketches that were misread or confused in the last pass."</p>
    </hgroup>
    <ul class="reminders">
      for reminder in list.sketches key reminder.version.card.pin.id {
        <ReminderCard reminder={reminder} on.redraw={on.redraw(value)}/>
      }
    </ul>
    if not list.pairs.is_empty() {
      <ul class="pair-reminders" aria-label="Confused pairs">
        for line in list.pairs key "{line.pair.first.number} {line.pair.second.number}" {
          <PairLine line={line}/>
        }
      </ul>
    }
  </section>
}

view ReminderCard(reminder: Reminder, on.redraw: IntentAndMark) {
  live card = reminder.version.card

  <li class="card reminder">
    <Paper card={@card}/>
    <div class="about">
      <h3>{wording.sketch(@card.pin.number, @card.intent?.role else "")}</h3>
      <small>"{reminder.version.right} of {reminder.version.counted} read it right"</small>
      if reminder.redrawn_as.is_empty() {
        <p class="progress warning">"not redrawn yet"</p>
        if reminder.next_try is some(intent) {
          <button
            class="small"
            aria-label="Redraw number {@card.pin.number}"
            on.click={on.redraw(intent)}
          >
            "Redraw"
          </button>
        } else {
          <small>"This round doesn't list its role."</small>
        }
      } else {
        <p class="progress success">"redrawn as {wording.numbered(reminder.redrawn_as)}"</p>
      }
    </div>
  </li>
}

view PairLine(line: PairReminder) {
  <li>
    "{wording.pair(line.pair)}: "
    match line.outlook {
      :will_be_retested => <strong class="outlook success">"will be retested"</strong>
      :waiting_for(numbers) => <strong class="outlook warning">
        "waiting for {wording.numbered(numbers)}"
      </strong>
      :own_half_redrawn => <strong class="outlook">"yours is redrawn"</strong>
    }
    if line.other_artists_number is some(number) {
      <small class="muted">
        " No. {number} is another artist's, so whether it's been redrawn is secret until closing."
      </small>
    }
  </li>
}
