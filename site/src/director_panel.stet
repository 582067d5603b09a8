// The art director's controls, which move a round on to its next stage.
import browser
import calls
import icons { Icon }
import router
import widgets/dialog
import widgets/menus
import widgets/toasts
import ../../src/directing { Stakes }
import ../../src/rounds { Summary }
import ../../src/sketches { Card }

pub view OpenPanel(round: Summary, cards: List<Card>) {
  live decision = calls.deciding_on(cards.map(card => card.pin))

  fn open() {
    is_sure = await dialog.confirm(
      "Open guessing with {cards.size.with_noun("sketch", "sketches")}?",
      detail: "After this, the sketches and the list of roles can't change.",
      accept: "Open it",
    )

    if is_sure { await Server.directing.open(round.id, @decision.seen) }
  }

  <div class="card panel">
    <p>
      if cards.size < 2 {
        "Guessing can open once two sketches are pinned."
      } else {
        "When every artist has pinned, open the round to other teams."
      }
    </p>
    <button disabled={cards.size < 2} on.click={await open()}>
      <Icon name={icons.eye}/>"Open guessing"
    </button>
  </div>
}

pub view ClosePanel(round: Summary) {
  live progress = Server.directing.progress(round.id)

  fn close() {
    is_sure = await dialog.confirm(
      "Close this round?",
      detail: "Everyone will see the intended roles, so it can't be opened again. Anyone who is only partway through won't be counted.",
      accept: "Close it",
    )

    if is_sure { await Server.directing.close(round.id) }
  }

  fn copy_link() {
    if await Clipboard.write("{window.location.origin}/rounds/{round.id}") {
      toasts.show("The link is copied. Send it to the other teams.", kind: :success)
    } else {
      toasts.show("The link couldn't be copied, so take it from the address bar.", kind: :error)
    }
  }

  <div class="card panel">
    <p class="turnout">
      if @progress is some(so_far) {
        <strong>"{so_far.finished.with_noun("person has", "people have")} finished."</strong>
        if so_far.partway > 0 { " {so_far.partway.with_noun("is", "are")} partway through." }
        if so_far.set_aside > 0 {
          " {so_far.set_aside.with_noun("is", "are")} set aside, for being on an artist's team or disabled."
        }
      }
    </p>
    <div class="row">
      <button class="ghost" on.click={await copy_link()}>
        <Icon name={icons.link}/>"Copy link"
      </button>
      <button class="primary" on.click={await close()}>
        <Icon name={icons.lock_open}/>"Close and reveal"
      </button>
    </div>
  </div>
}

pub view RoundMenu(round: Summary) {
  live decision = calls.deciding_on(Stakes { stage: round.stage, is_followed: round.is_followed })

  fn delete() {
    var detail = "Its sketches, pictures and guesses will be gone for good."
    if round.is_followed {
      detail.add(" Its comparisons with the rounds that follow it will go too.")
    }

    is_sure = await dialog.confirm(
      "Delete “{round.setup.title}”?",
      detail: detail,
      accept: "Delete",
      is_destructive: true,
    )

    if not is_sure { return }
    await Server.directing.delete(round.id, @decision.seen)
    router.replace("/")
  }

  <menus.Menu class="ghost icon" aria-label="Manage round">
    view label() { <Icon name={icons.ellipsis}/> }
    <menus.MenuLink href="/rounds/{round.id}/settings">"Settings"</menus.MenuLink>
    <menus.MenuItem class="danger" on.click={await delete()}>"Delete round"</menus.MenuItem>
  </menus.Menu>
}
