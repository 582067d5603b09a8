// Where an artist pins a sketch, or changes what it's meant to be.
import editing { Draft }
import widgets/dialog
import ../../src/rows { RoleList }
import ../../src/sketches { Card, IntentAndMark, Pin }
import ./layout { Field }
import ./original_field { OriginalField }
import ./picture_upload { ChosenPicture, PictureField }

// `preset` is for a redraw whose original has been chosen already.
pub view PinDialog(
  round_id: Text,
  roles: RoleList,
  cards: List<Card>,
  preset: IntentAndMark?,
  on.close,
) {
  // This doesn't follow the wall, since the artist may already have written it on their sketch.
  var number: Int? = first_free_number(cards)
  var draft =
    Draft<IntentAndMark>.blank().preset((edit new) => if preset is some(intent) { new.set(intent) })
  var picture: ChosenPicture? = none

  <dialog.Dialog aria-label="New sketch" on.close={on.close()}>
    <form
      edits={edit @draft}
      key={round_id}
      on.submit={
        pin = await Server.sketches.pin(round_id, form)
        if @picture is some(chosen) { picture_upload.send(pin, chosen) }
        form.reset()
        on.close()
      }
    >
      <h2>"Pin a sketch"</h2>
      <div class="hinted">
        <Field label="Number" name="number" type="number" value={edit @number} required/>
        <small>"Write this number on the sketch, and nothing that names its role."</small>
      </div>
      <OriginalField intent={edit @draft} round_id={round_id} number={@number} start={preset}/>
      <IntentFields intent={edit @draft} roles={roles}/>
      <PictureField picture={edit @picture}/>
      <footer>
        <button class="primary">"Pin it"</button>
        <button type="button" on.click={on.close()}>"Cancel"</button>
      </footer>
    </form>
  </dialog.Dialog>
}

fn first_free_number(cards: [Card]) -> Int {
  var number = 1
  while cards.any(card => card.pin.number == number) { number += 1 }
  number
}

pub view IntentDialog(pin: Pin, intent: IntentAndMark, roles: RoleList, on.close) {
  var draft = Draft.of(intent)

  <dialog.Dialog aria-label="Edit sketch" on.close={on.close()}>
    <form
      edits={edit @draft}
      key={pin.id}
      on.submit={
        await Server.sketches.change_intent(pin, form)
        on.close()
      }
    >
      <h2>"Number {pin.number}"</h2>
      <OriginalField
        intent={edit @draft}
        round_id={pin.round_id}
        number={pin.number}
        start={intent}
      />
      <IntentFields intent={edit @draft} roles={roles}/>
      <footer>
        <button class="primary">"Save"</button>
        <button type="button" on.click={on.close()}>"Cancel"</button>
      </footer>
    </form>
  </dialog.Dialog>
}

view IntentFields(edit intent: Draft<IntentAndMark>, roles: RoleList) {
  <div class="hinted">
    <label>
      "Meant to suggest"
      <select value={edit @intent.role} required>
        <option value="">"Choose a role"</option>
        for role in roles { <option value={role}>{role}</option> }
      </select>
    </label>
    <small>
      "Only you can see this until the round closes. An art director can add a missing role."
    </small>
  </div>
  <div class="hinted">
    <Field
      label="What should give it away"
      value={edit @intent.clues}
      placeholder="Herb satchel, open hands"
    />
    <small>"Optional. It's shown with the results, beside what people noticed."</small>
  </div>
}
