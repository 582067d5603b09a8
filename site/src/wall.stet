// A round's sketches, for those who aren't guessing. During pinning, artists change them here.
import icons { Icon }
import uploads
import widgets/dialog
import ../../src/rounds { Summary }
import ../../src/sketches { Card }
import ./paper { Paper }
import ./picture_upload { ChosenPicture, picture_types }
import ./sketch_dialogs { IntentDialog }

pub view Wall(round: Summary, cards: List<Card>) {
  if cards.is_empty() {
    <p class="empty board">"Nothing is pinned yet."</p>
  } else {
    <ul class="board wall" aria-label="Sketches" tabindex="-1">
      for card in cards key card.pin.id { <WallCard round={round} card={card}/> }
    </ul>
  }
}

view WallCard(round: Summary, card: Card) {
  var is_editing = false
  live number = card.pin.number

  fn take_down() {
    is_sure = await dialog.confirm(
      "Take down number {@number}?",
      detail: "Its number will be free for another sketch.",
      accept: "Take down",
      is_destructive: true,
    )

    if is_sure { await Server.sketches.take_down(card.pin) }
  }

  <li class="sketch">
    <Paper card={card}/>
    <div class="caption">
      <div>
        <h3>"No. {@number}"</h3>
        if card.is_mine {
          <small>"Yours"</small>
        } else if card.artist is some(artist) {
          <small>"By {artist}"</small>
        }
      </div>
      <span class="tools">
        if card.is_mine and round.stage is :pinning {
          <PictureButtons card={card}/>
          <button
            class="ghost icon small"
            aria-label="Edit number {@number}"
            data-tip="Edit"
            on.click={@is_editing = true}
          >
            <Icon name={icons.pencil}/>
          </button>
        }
        if card.may_take_down {
          <button
            class="ghost icon small"
            aria-label="Take down number {@number}"
            data-tip="Take down"
            on.click={await take_down()}
          >
            <Icon name={icons.pin_off}/>
          </button>
        }
      </span>
    </div>
    if card.intent is some(intent) {
      <p class="secret"><Icon name={icons.lock}/>"Meant as {intent.role}"</p>
      if intent.redraw_of is some(original) {
        <p class="secret"><Icon name={icons.repeat}/>"Redraw of No. {original}"</p>
      }
      if @is_editing {
        <IntentDialog
          pin={card.pin}
          intent={intent}
          roles={round.setup.roles}
          on.close={@is_editing = false}
        />
      }
    }
  </li>
}

view PictureButtons(card: Card) {
  live has_picture = card.picture_id is not none
  live label = if @has_picture { "Replace the picture of" } else { "Add a picture to" }

  <uploads.FileButton
    class="ghost icon small"
    aria-label="{@label} number {card.pin.number}"
    data-tip={if @has_picture { "Replace the picture" } else { "Add a picture" }}
    accept={picture_types}
    multiple={false}
    on.files={for file in value { picture_upload.send(card.pin, ChosenPicture { file }) }}
  >
    <Icon name={if @has_picture { icons.image_up } else { icons.image_plus }}/>
  </uploads.FileButton>
  if @has_picture {
    <button
      class="ghost icon small"
      aria-label="Remove the picture of number {card.pin.number}"
      data-tip="Remove the picture"
      on.click={
        if await dialog.confirm("Remove this picture?", accept: "Remove", is_destructive: true) {
          picture_upload.remove(card.pin)
        }
      }
    >
      <Icon name={icons.image_minus}/>
    </button>
  }
}
