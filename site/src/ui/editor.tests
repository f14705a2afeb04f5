import test_tabs { css }
import ../steps { open_with }

with test_tabs

test "a click lands on the symbol that's drawn under it, even after many wraps" {
  tab = open_with(`Fix x, w. ` + `Then $x \le 2x$ and x² ∈ ℝ, affinely. `.repeat(14) + "So w > x.")
  (letter, field) = (tab.bounding_boxes(css(".known", text: "w"))[1], tab.bounding_box("Proof"))
  tab.point_at("Proof", letter.x + 3.0 - field.x, letter.y + 8.0 - field.y)
  tab.pointer_down()
  tab.pointer_up()
  expect tab.texts(css(".portrait")) == ["w"]
}

test "a lifeline selects its symbol, until the cursor moves" {
  tab = open_with("Case 1.\nPick k.\nThis ends the case.\nGo on.")
  tab.click(css("#line-2 .lifeline"))
  expect tab.texts(css(".symbol-card .facts")) == ["chosen · in force on lines 2–3 · 1 use"]
  tab.press_in("Proof", "left")
  expect tab.count(css(".symbol-card")) == 0
}

test "lifelines that run together are side by side" {
  boxes = open_with("Fix m, n.").bounding_boxes(css(".birth"))
  expect boxes[0].x + boxes[0].width <= boxes[1].x
}
