import test_tabs { css }
import server/scenarios
import ./account { signed_in }
import ./main { play }
import ./studio { closed_round, new_round, pin }

test "an artist sees how each of their own sketches was read, newest round first"
    with scenarios, test_tabs {
  play(() => {
    _ = closed_round()
    bo = signed_in("bo")
    _ = pin(bo, new_round().1, 3, "Thief")
    tab = bo.open_tab("/")
    tab.click("My sketches")
    expect tab.texts(css(".sketch h3")) == ["Thief", "Guard", "Thief", "Healer"]
    expect tab.texts(css(".verdict"))
      == ["Not open yet", "Reads clearly", "Misread", "Reads clearly"]
    expect tab.texts(css(".summary")) == [
      "3 of 4 got it. Most often taken for Thief.",
      "1 of 4 got it. Most often taken for Mage.",
      "3 of 4 got it. Most often taken for Mage.",
    ]

    tab.click("No. 7 in Village")
    expect tab.is_visible("Sketch by sketch")
    expect signed_in("cy").open_tab("/sketches").has_text(css("main"), "haven't pinned anything")
  })
}
