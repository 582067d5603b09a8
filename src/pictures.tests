import calls { ExportCall }
import test_tabs { BrowserTab, css }
import server/scenarios { TestClient, anonymous, becomes_true, wait }
import ../share/picture_metadata { gray_jpeg, plain_png, png_of, png_titled, without_pixels }
import ./main { play }
import ./studio { Scene, new_round, on_team, open_round, pin, refusal, round_tab }

with scenarios

const damaged = "That isn't a PNG or a JPEG picture, or it's damaged."

pub fn upload(sketch: Pin, bytes: [u8], name: Str = "sketch.png") -> ExportCall<()> {
  file: PictureFile = calls.Upload {
    client_file_name: name,
    client_content_type: "image/png",
    bytes,
  }

  Server.pictures.set(sketch, file, Turn { tab_id: 1, number: 1 })
}

fn picture_address(member: TestClient, round_id: Str) -> Text {
  "/pictures/{round_id}/{member.send(Server.sketches.wall(round_id))[0].picture_id else "none"}"
}

test "members get a picture without its name or its text, until it's taken down" {
  play(() => {
    ((_, id), ann, cy) = (new_round(), on_team("ann", "Art"), on_team("cy", "Audio"))
    sketch = pin(ann, id, 1, "Healer")
    ann.send(upload(sketch, png_titled("healer"), name: "healer.png"))
    address = picture_address(cy, id)
    reply = cy.get(address)
    expect reply.bytes() == plain_png()
    expect reply.header("content-disposition").contains("sketch-1.png")
    expect anonymous().get(address).status() == 401

    ann.send(Server.sketches.take_down(sketch))
    expect cy.get(address).status() == 404
  })
}

test "only its artist sets a sketch's picture, and only during pinning" {
  play(() => {
    Scene { id, director, ann } = open_round()
    opened = ann.send(Server.sketches.wall(id))[0].pin
    expect refusal(ann, upload(opened, plain_png())).starts_with("Pinning is over")
    expect refusal(ann, Server.pictures.remove(opened)).starts_with("Pinning is over")

    sketch = pin(ann, new_round().1, 1, "Healer")
    expect refusal(director, upload(sketch, plain_png())) == "Only its artist can change a sketch."
    expect refusal(director, Server.pictures.remove(sketch))
      == "Only its artist can change a sketch."
  })
}

test "an artist pins a sketch with a picture, enlarges it and removes it" with test_tabs {
  play(() => {
    ((_, id), ann) = (new_round(), on_team("ann", "Art"))
    tab = round_tab(ann, id)
    tab.add_file("healer.png", "image/png", plain_png())
    tab.click("Pin a sketch")
    tab.type("Meant to suggest", "Healer")
    tab.drop_files(css(".picture-field"), ["healer.png"])
    tab.click("Pin it")
    expect tab.attribute(css(".paper img"), "src") == picture_address(ann, id)

    tab.click("Enlarge number 1")
    expect tab.attribute(css("dialog img"), "src") == picture_address(ann, id)
    tab.click("Close")
    tab.click("Remove the picture of number 1")
    tab.click("Remove")
    expect tab.count(css(".paper img")) == 0 and tab.is_visible("Add a picture to number 1")
  })
}

test "a file that isn't a picture is explained, and the sketch stays pinned" with test_tabs {
  play(() => {
    tab = round_tab(on_team("ann", "Art"), new_round().1)
    tab.add_file("healer.psd", "image/png", "8BPS")
    tab.click("Pin a sketch")
    tab.type("Meant to suggest", "Healer")
    tab.drop_files(css(".picture-field"), ["healer.psd"])
    tab.click("Pin it")
    expect tab.has_text(css(".uploads"), damaged)
    expect tab.is_visible("1 sketch on the wall")
  })
}

test "a large picture is sent as a small JPEG" with test_tabs {
  set_time_limit(2m)
  play(() => {
    ((_, id), ann) = (new_round(), on_team("ann", "Art"))
    tab = round_tab(ann, id)
    tab.add_file("scan.png", "image/png", concat([plain_png(), List.filled(1_000_000, u8(0))]))
    tab.click("Pin a sketch")
    tab.type("Meant to suggest", "Healer")
    tab.drop_files(css(".picture-field"), ["scan.png"])
    tab.click("Pin it")
    expect becomes_true(20s, () => tab.is_visible("Enlarge number 1"))
    expect ann.get(picture_address(ann, id)).header("content-type") == "image/jpeg"
  })
}

test "a picture with a color profile is redrawn in the page, and stays a PNG" with test_tabs {
  set_time_limit(2m)
  play(() => {
    ((_, id), ann) = (new_round(), on_team("ann", "Art"))
    tab = round_tab(ann, id)
    tab.add_file("scan.png", "image/png", png_titled("healer"))
    tab.click("Pin a sketch")
    tab.type("Meant to suggest", "Healer")
    tab.drop_files(css(".picture-field"), ["scan.png"])
    tab.click("Pin it")
    expect becomes_true(20s, () => tab.is_visible("Enlarge number 1"))
    reply = ann.get(picture_address(ann, id))
    expect reply.header("content-type") == "image/png" and reply.bytes() != plain_png()
    expect not reply.bytes().contains("iCCP") and not reply.bytes().contains("healer")
  })
}

// Pins a sketch with this picture through the page, and returns what a guesser is served.
fn served_for(bytes: [u8], artist: TestClient, guesser: TestClient) -> List<u8> {
  id = new_round().1
  tab = round_tab(artist, id)
  tab.add_file("sketch.png", "image/png", bytes)
  tab.click("Pin a sketch")
  tab.type("Meant to suggest", "Healer")
  tab.drop_files(css(".picture-field"), ["sketch.png"])
  tab.click("Pin it")
  expect becomes_true(20s, () => tab.is_visible("Enlarge number 1"))
  tab.close()
  guesser.get(picture_address(guesser, id)).bytes()
}

// It's solid black above, and fully transparent below, where a red H may have been erased.
fn half_erased(has_label: Bool) -> List<u8> {
  png_of(List.filled_by(60, y => List.filled_by(60, x => {
    is_in_letter = 35 <= y < 55 and (x is 20 | 40 or (y == 45 and 20 < x < 40))
    if y < 30 {
      [u8(0), 0, 0, 255]
    } else if has_label and is_in_letter {
      [255, 0, 0, 0]
    } else {
      [255, 255, 255, 0]
    }
  })))
}

test "a label that was erased to transparency doesn't reach the guessers" with test_tabs {
  set_time_limit(2m)
  play(() => {
    (ann, cy) = (on_team("ann", "Art"), on_team("cy", "Audio"))
    (blank, labeled) =
      (served_for(half_erased(false), ann, cy), served_for(half_erased(true), ann, cy))
    is_same_file = blank == labeled
    expect is_same_file and labeled[1..].starts_with("PNG")
  })
}

test "a picture that can't be shown is refused" with test_tabs {
  set_time_limit(2m)
  play(() => {
    ((_, id), ann) = (new_round(), on_team("ann", "Art"))
    tab = round_tab(ann, id)
    tab.add_file("damaged.png", "image/png", without_pixels()[each(0..3)])
    tab.click("Pin a sketch")
    tab.type("Meant to suggest", "Healer")
    tab.drop_files(css(".picture-field"), ["damaged.png"])
    tab.click("Pin it")
    expect becomes_true(20s, () => tab.has_text(css("main"), damaged))
    expect ann.send(Server.sketches.wall(id))[0].picture_id is none
  })
}

test "a sketch keeps its picture until its artist chooses another that can be shown"
    with test_tabs {
  set_time_limit(2m)
  play(() => {
    ((_, id), ann) = (new_round(), on_team("ann", "Art"))
    ann.send(upload(pin(ann, id, 1, "Healer"), plain_png()))
    (good, tab) = (picture_address(ann, id), round_tab(ann, id))
    for i, bytes in without_pixels() {
      tab.add_file("damaged-{i}", "image/png", bytes)
      tab.type(css(".sketch input[type=file]"), "damaged-{i}")
      expect becomes_true(20s, () => tab.count(css(".uploads li"), showing: damaged) == i + 1)
      expect picture_address(ann, id) == good and tab.attribute(css(".paper img"), "src") == good
    }

    expect tab.is_visible("Replace the picture of number 1")
    tab.add_file("other.png", "image/png", half_erased(false))
    tab.type(css(".sketch input[type=file]"), "other.png")
    expect becomes_true(20s, () => tab.attribute(css(".paper img"), "src") != good)
    expect tab.attribute(css(".paper img"), "src") == picture_address(ann, id)
  })
}

test "a damaged picture doesn't replace the one that's waiting to be pinned" with test_tabs {
  set_time_limit(2m)
  play(() => {
    tab = round_tab(on_team("ann", "Art"), new_round().1)
    tab.add_file("good.png", "image/png", plain_png())
    tab.add_file("damaged.png", "image/png", without_pixels()[0])
    tab.click("Pin a sketch")
    tab.type("Meant to suggest", "Healer")
    tab.drop_files(css(".picture-field"), ["good.png"])
    tab.drop_files(css(".picture-field"), ["damaged.png"])
    expect becomes_true(20s, () => tab.has_text(css("dialog"), damaged))
    tab.click("Pin it")
    expect becomes_true(20s, () => tab.is_visible("Enlarge number 1"))
  })
}

test "a JPEG with stray bytes between its segments is accepted, at its own size" with test_tabs {
  set_time_limit(2m)
  play(() => {
    served = served_for(gray_jpeg([0, 0]), on_team("ann", "Art"), on_team("cy", "Audio"))
    frame = served.find_bytes([0xff, 0xc0]) else panic("a JPEG has a frame")
    expect served.be16(frame + 7) == 300 and served.be16(frame + 5) == 400
  })
}

test "a small JPEG that needs no redrawing loses no detail to it" with test_tabs {
  set_time_limit(2m)
  play(() => {
    expect served_for(gray_jpeg([]), on_team("ann", "Art"), on_team("cy", "Audio")) == gray_jpeg([])
  })
}

// ## The last choice stands

// Shows a round whose one sketch has a picture. The device has 2.png and 3.png, which are that
// wide.
fn wall_with_picture(artist: TestClient, round_id: Str) -> BrowserTab {
  artist.send(upload(pin(artist, round_id, 1, "Healer"), plain_png()))
  tab = round_tab(artist, round_id)
  for width in 2..=3 {
    tab.add_file("{width}.png", "image/png", png_of([List.filled(width, [u8(0), 0, 0, 255])]))
  }

  tab
}

fn choose(tab: BrowserTab, name: Str) { tab.type(css(".sketch input[type=file]"), name) }

fn width_served(member: TestClient, round_id: Str) -> Int? {
  reply = member.get(picture_address(member, round_id))
  if reply.status() == 404 { none } else { Int(try reply.bytes().be32(16)) }
}

type Holdup = arrives_late | is_tried_again

test "a picture that was held up doesn't undo what its artist has done since" with test_tabs {
  set_time_limit(5m)
  play(() => {
    ((_, id), ann) = (new_round(), on_team("ann", "Art"))
    tab = wall_with_picture(ann, id)
    (holdup, is_removed) = (each(Holdup.arrives_late, Holdup.is_tried_again), each(false, true))
    tab.set_network(if holdup is :arrives_late { :late_request(4m) } else { :offline })
    choose(tab, "2.png")
    wait(1s)
    tab.set_network(:offline)
    expect becomes_true(3m, () => tab.count(css(".uploads [data-stage=failed]")) == 1)
    tab.set_network(:ok)

    if is_removed {
      tab.click("Remove the picture of number 1")
      tab.click(css("dialog .danger"))
    } else {
      choose(tab, "3.png")
    }

    wanted = if is_removed { none } else { some(3) }
    expect becomes_true(20s, () => width_served(ann, id) == wanted)
    if holdup is :is_tried_again { tab.click(css(".uploads button", text: "Try again")) }
    wait(if holdup is :arrives_late { 4m } else { 20s })
    expect width_served(ann, id) == wanted
  })
}

test "a new tab, or one that's reloaded, can change what an earlier one chose" with test_tabs {
  set_time_limit(2m)
  play(() => {
    ((_, id), ann) = (new_round(), on_team("ann", "Art"))
    var tab = wall_with_picture(ann, id)
    for width in [2, 3] {
      choose(tab, "{width}.png")
      expect becomes_true(20s, () => width_served(ann, id) == width)
    }

    if each(false, true) { tab.reload() } else { tab = round_tab(ann, id) }
    tab.click("Remove the picture of number 1")
    tab.click("Remove")
    expect becomes_true(20s, () => width_served(ann, id) is none)
  })
}

test "canceling a new sketch's picture doesn't send the one that it replaced" with test_tabs {
  set_time_limit(2m)
  play(() => {
    ((_, id), ann) = (new_round(), on_team("ann", "Art"))
    tab = wall_with_picture(ann, id)
    tab.click("Pin a sketch")
    tab.type("Meant to suggest", "Healer")
    for name in ["2.png", "3.png"] { tab.drop_files(css(".picture-field"), [name]) }
    tab.set_network(:lost_request(100), only: "pictures/set")
    tab.click("Pin it")
    expect becomes_true(20s, () => tab.has_text(css(".uploads"), "3.png"))
    tab.click(css(".uploads button", text: "Cancel"))
    expect becomes_true(2m, () => tab.is_visible(css(".uploads [data-stage=failed]")))
    expect tab.count(css(".uploads li")) == 1 and tab.has_text(css(".uploads"), "3.png")
  })
}
