// What an artist has left to redraw, above the wall of the next pass.
import ../../src/reminders { Reminder, ToRedraw }
import ../../src/sketches { Intent }
import ./paper { Paper }
import ./wording

pub view ToRedrawList(list: ToRedraw, on.redraw: Intent) {
  <section class="to-redraw">
    <hgroup>
      <h2>"To redraw"</h2>
      <p>"Your sketches that were misread or confused in the last pass."</p>
    </hgroup>
    <ul class="reminders">
      for reminder in list.sketches key reminder.version.card.pin.id {
        <ReminderCard reminder={reminder} on.redraw={on.redraw(value)}/>
      }
    </ul>
  </section>
}

view ReminderCard(reminder: Reminder, on.redraw: Intent) {
  live card = reminder.version.card

  <li class="card reminder">
    <Paper card={@card}/>
    <div class="about">
      <h3>"No. {@card.pin.number}, {@card.intent?.role else ""}"</h3>
      <small>"{reminder.version.right} of {reminder.version.counted} read it right"</small>
      if reminder.redrawn_as.is_empty() {
        <p class="progress warning">"not redrawn yet"</p>
        if reminder.next_try is some(intent) {
          <button
            class="small"
            aria-label="Redraw number {@card.pin.number}"
            on.click={on.redraw(intent)}
          >
            "Redraw"
          </button>
        } else {
          <small>"This round doesn't list its role."</small>
        }
      } else {
        <p class="progress success">"redrawn as {wording.numbered(reminder.redrawn_as)}"</p>
      }
    </div>
  </li>
}
