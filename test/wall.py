"""A round's wall in a real Chromium, for the scripts that send pictures."""
from chromium import Tab
from studio import new_round, pin_all

DAMAGED = "That isn't a PNG or a JPEG picture, or it's damaged."
WITHDRAWN = "This page changed before you could answer"

# A removal isn't in the list, but the page asks before it's closed while one is unanswered.
IS_SENDING = """() => document.querySelector(".uploads li:not([data-stage=failed])") != null
  || !window.dispatchEvent(new Event("beforeunload", { cancelable: true }))"""

CHOOSE_A_ROLE = """() => {
  const field = document.querySelector("dialog select")
  field.value = "Mage"
  for (const name of ["input", "change"]) field.dispatchEvent(new Event(name, { bubbles: true }))
}"""


class Wall:
    """A round whose sketches are numbered from 1, and which their artist has open in a tab."""

    def __init__(self, director, artist, guesser, sketches):
        self.id, self.artist, self.guesser = new_round(director, ["Healer", "Mage"]), artist, guesser
        self.tab = Tab()
        self.tab.visit(artist, f"/rounds/{self.id}")

        # A sketch that the server had drawn would show before the page's script could take a file.
        self.tab.wait_until(lambda: "Nothing is pinned yet." in self.tab.text())
        self.pins = pin_all(artist, self.id, dict.fromkeys(range(1, sketches + 1), "Mage"))
        self.tab.wait_until(lambda: self.tab.has(f".sketch:nth-child({sketches})"))

    def close(self):
        self.tab.close()

    def slow_to(self, bits_a_second):
        self.tab.send("Network.enable")
        line = {"offline": False, "latency": 0, "downloadThroughput": -1}
        self.tab.send("Network.emulateNetworkConditions", **line, uploadThroughput=bits_a_second / 8)

    def give_first_picture(self, number, picture):
        self.artist.upload(self.pins[number - 1], picture)
        self.tab.wait_until(lambda: self.tab.has(f".sketch:nth-child({number}) img"))

    def choose(self, number, name, picture):
        self.tab.choose_file(f".sketch:nth-child({number}) input[type=file]", name, picture)

    def pin(self, number, files):
        """Pins a sketch through the form, without waiting for it to look at these files."""
        self.tab.click("section > header .primary")
        self.tab.wait_until(lambda: self.tab.has("dialog select"))
        self.tab.run(CHOOSE_A_ROLE)
        for name, picture in files:
            self.tab.choose_file("dialog input[type=file]", name, picture)

        # A press is turned down until the form has loaded.
        self.tab.wait_until(lambda: not self.tab.click("dialog .primary"))
        self.tab.wait_until(lambda: self.tab.has(f".sketch:nth-child({number})"))

    def remove(self, number):
        """Returns False if the page shows no picture to remove."""
        if not self.tab.click(f"[aria-label='Remove the picture of number {number}']"):
            return False

        # The page withdraws its question, with a notice, if an earlier removal takes effect first.
        self.tab.wait_until(lambda: self.tab.click("dialog .danger") or WITHDRAWN in self.tab.text())
        self.tab.wait_until(lambda: not self.tab.has("dialog"))
        if WITHDRAWN not in self.tab.text():
            return True
        self.tab.click("#notices button")
        self.tab.wait_until(lambda: WITHDRAWN not in self.tab.text())
        return False

    def wait_until_sent(self):
        self.tab.wait_until(lambda: not self.tab.run(IS_SENDING))

    def picture_ids(self):
        return [card.get("picture_id") for card in self.guesser.call("sketches/wall", round_id=self.id)]

    def served(self, picture_id):
        return self.guesser.request("GET", f"/pictures/{self.id}/{picture_id}")

    def send(self, picture, name="sketch.png"):
        """Chooses a picture for number 1. Returns what a guesser is then served, or None if it's
        refused as damaged."""
        tab = self.tab
        tab.wait_until(lambda: tab.has(".sketch input[type=file]") and not tab.has(".uploads li"))
        earlier = self.picture_ids()
        self.choose(1, name, picture)
        tab.wait_until(lambda: self.picture_ids() != earlier or DAMAGED in tab.text())
        if DAMAGED not in tab.text():
            return self.served(self.picture_ids()[0])

        assert self.picture_ids() == earlier, "a refusal lost the earlier picture"
        assert tab.click(".uploads button")
        return None
