// A sketch as it hangs on the wall.
import ../../src/sketches { Card }

pub view Paper(card: Card) {
  <div class="paper">
    <span class="big-number" aria-hidden="true">"{card.pin.number}"</span>
    <small>"On the studio wall"</small>
  </div>
}
