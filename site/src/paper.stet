// A sketch as it hangs on the wall.
import icons { Icon }
import extra/zoomable { Zoomable }
import widgets/dialog
import ../../src/sketches { Card }

pub fn picture_address(round_id: Str, picture_id: Str) -> Url {
  "/pictures/{round_id}/{picture_id}"
}

pub view Paper(card: Card) {
  var is_enlarged = false
  live number = card.pin.number

  if card.picture_id is some(id) {
    address = picture_address(card.pin.round_id, id)
    <button
      type="button"
      class="plain paper"
      aria-label="Enlarge number {@number}"
      on.click={@is_enlarged = true}
    >
      <img src={address} alt="Sketch number {@number}" loading="lazy"/>
    </button>
    if @is_enlarged {
      <Enlarged address={address} number={@number} on.close={@is_enlarged = false}/>
    }
  } else {
    <div class="paper blank" aria-hidden="true">
      <span class="big-number">"{@number}"</span>
      <small>"See the wall"</small>
    </div>
  }
}

view Enlarged(address: Url, number: Int, on.close) {
  <dialog.Dialog class="enlarged" aria-label="Number {number}" on.close={on.close()}>
    <header>
      <h2>"No. {number}"</h2>
      <button type="button" class="ghost icon" aria-label="Close" on.click={on.close()}>
        <Icon name={icons.x}/>
      </button>
    </header>
    <div class="frame">
      <Zoomable label="Number {number}" fills={true} wheel_zooms={true}>
        <img src={address} alt="Sketch number {number}"/>
      </Zoomable>
    </div>
  </dialog.Dialog>
}
