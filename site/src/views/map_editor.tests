import test_tabs { BrowserTab, css, open_blank_tab }
import ../steps { drag, go_to, open_with, pad, point_at }

with test_tabs

fn open_map() -> BrowserTab {
  tab = open_with("Bore: 1 2\nCreek: 3", "Bore: 1\nCreek: 2 3")
  go_to(tab, "Map")
  tab
}

fn drawn(tab: BrowserTab) -> List<Text> { tab.texts(css(".pad .title")) }

test "each paddock is asked for in turn, and a stray then crosses their fence" {
  tab = open_map()
  expect tab.is_visible("Map 2") and tab.is_visible("Drag across the map to draw Bore.")
  drag(tab, (0, 0), (5, 4))
  expect tab.is_visible("Drag across the map to draw Creek.")
  drag(tab, (5, 8), (0, 5))
  go_to(tab, "Overview")
  expect tab.attribute(css("[aria-label='1 strayed from Bore to Creek'] path"), "transform")
    == "rotate(90)"
}

test "an empty paddock drawn between two others leaves them no fence" {
  tab = open_map()
  drag(tab, (0, 0), (5, 4))
  drag(tab, (6, 0), (11, 4))
  tab.type("A paddock that's in no list", "Laneway")
  tab.click("Draw it")
  drag(tab, (6, 0), (6, 4))
  expect drawn(tab) == ["Bore", "Creek", "Laneway"]
  go_to(tab, "Overview")
  expect tab.count(css(".suspect")) == 0 and tab.count(css(".wander")) == 1
}

test "Escape abandons a drag, and erasing takes a paddock off the map" {
  tab = open_map()
  point_at(tab, 1, 1)
  tab.pointer_down()
  point_at(tab, 4, 4)
  tab.press("escape")
  tab.pointer_up()
  expect drawn(tab) == []
  drag(tab, (1, 1), (4, 4))
  expect drawn(tab) == ["Bore"]
  tab.click("Erase")
  drag(tab, (0, 0), (5, 5))
  expect drawn(tab) == []
}

test "a paddock can be drawn by the keys, which stop at the edge" {
  tab = open_map()
  tab.focus(pad)
  for key in ["left", "enter", "right", "down", "enter"] { tab.press(key) }
  expect tab.attribute(css(".pad .name"), "transform") == "translate(52 52) scale(0.5)"
}

test "a touch that the browser takes over draws nothing" {
  open_map().close()
  tab = open_blank_tab()
  tab.add_touch_screen()
  tab.visit("/")
  go_to(tab, "Map")
  tab.finger_down(pad, 50.0, 50.0)
  tab.finger_move(pad, 150.0, 150.0)
  tab.cancel_touch()
  expect drawn(tab) == []
  tab.finger_down(pad, 50.0, 50.0)
  tab.finger_move(pad, 150.0, 150.0)
  tab.finger_up()
  expect drawn(tab) == ["Bore"]
}

test "the up and left keys move back" {
  tab = open_map()
  tab.focus(pad)
  for key in ["down", "down", "up", "right", "right", "left", "enter", "enter"] { tab.press(key) }
  expect tab.attribute(css(".pad .name"), "transform") == "translate(72 72) scale(0.5)"
}

test "leaving the map forgets the first corner" {
  tab = open_map()
  tab.press_in(pad, "enter")
  expect tab.count(css(".held")) == 1
  tab.focus("Erase")
  expect tab.count(css(".held")) == 0
}

test "the right button draws nothing" {
  tab = open_map()
  tab.right_click(pad)
  expect drawn(tab) == [] and tab.count(css(".held")) == 0
  tab.click(pad)
  expect drawn(tab) == ["Bore"]
}

test "a paddock that's typed in takes the lists' spelling" {
  tab = open_map()
  tab.type("A paddock that's in no list", "creek paddock")
  tab.click("Draw it")
  expect tab.is_visible("Drag across the map to draw Creek.")
}
