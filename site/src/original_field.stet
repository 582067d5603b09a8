// Where an artist chooses which of their sketches from the last pass this one is a redraw of.
import editing { Draft }
import widgets/menus
import ../../src/redraws { Original }
import ../../src/sketches { IntentAndMark }
import ./paper { picture_address }
import ./wording

// `number` is that of the new sketch, and `start` is what its form began with. This shows nothing
// to someone who has no original to choose.
pub view OriginalField(
  edit intent: Draft<IntentAndMark>,
  round_id: Text,
  number: Int?,
  start: IntentAndMark?,
) {
  live originals = Server.redraws.originals(round_id)
  live marked = @intent.redraw_of.value()
  live chosen = @originals?.first_where(it => it.card.pin.number == @marked)
  var last_filled: Text? = none

  // Whether the next original's clues may replace these. Until this field has filled any in, those
  // that the form began with count as filled in if they're their original's, word for word.
  fn are_filled_in(clues: Str) -> Bool {
    if @last_filled is some(filled) { return clues == filled }
    original = @originals?.first_where(it => it.card.pin.number == start?.redraw_of)
    clues == start?.clues and clues == original?.intent.clues
  }

  fn choose(original: Original) {
    @intent.redraw_of.set(original.card.pin.number)
    if original.listed_as is some(role) { @intent.role.set(role) }
    if @intent.clues.text().is_blank() or are_filled_in(@intent.clues.text()) {
      @intent.clues.set(original.intent.clues)
      @last_filled = original.intent.clues
    }
  }

  // Once the earlier round is deleted there's no field to remove the mark with.
  task forget_a_deleted_original {
    run while @originals is not none and @marked is not none and @chosen is none

    @intent.redraw_of.set(none)
  }

  if @originals is some(originals) and not originals.is_empty() {
    <div class="hinted" form-part={edit @intent.redraw_of}>
      <label for="original">"Redraw of"</label>
      <menus.Select id="original" class="original">
        view label() {
          if @chosen is some(chosen) { <Choice original={chosen}/> } else { "Not a redraw" }
        }
        <menus.Option selected={@chosen is none} on.click={@intent.redraw_of.set(none)}>
          "Not a redraw"
        </menus.Option>
        for original in originals key original.card.pin.id {
          <menus.Option
            class="original"
            selected={original.card.pin.number == @marked}
            disabled={original.listed_as is none}
            on.click={choose(original)}
          >
            <Choice original={original}/>
          </menus.Option>
        }
      </menus.Select>
      <small>
        "One of your sketches from the last pass. Only you can see this until the round closes."
      </small>
      if @marked is some(marked) and number == marked {
        <p class="alert warning" role="status">
          "The original was number {marked} too, so guessers may remember it."
        </p>
      }
    </div>
  }
}

view Choice(original: Original) {
  live pin = original.card.pin

  <span class="choice">
    <span class="thumbnail" aria-hidden="true">
      if original.card.picture_id is some(id) {
        <img src={picture_address(@pin.round_id, id)} alt="" loading="lazy"/>
      }
    </span>
    <span>
      {wording.sketch(@pin.number, original.intent.role)}
      if original.listed_as is none { <small>" This round doesn't list that role."</small> }
    </span>
  </span>
}
