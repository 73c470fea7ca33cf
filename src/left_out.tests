// Reads what the panel says of the readings that don't count for a channel's flow.
import ./samples { mistyped, two_days }
import ./screens { said_on }

const clear = "\x15"
const one_has_no_height = "1 reading has no height, and is left out of the flow."

test "a reading with no height is counted in the panel, until its backsight is mended" {
  var screen = screens.open(mistyped())
  expect said_on(screen.press(""))
    == ["Drains ← from 20 m to 0 m, falling 20 mm (1 in 1,000).", one_has_no_height]

  screen.go_to(5)
  expect said_on(screen.press("e{clear}BM1\r\r\r"))
    == ["Drains → from 0 m to 200 m, falling 300 mm (1 in 667)."]

  _ = screen.press("u")
  screen.go_to(1)
  page = screen.press("e{clear}bm1\r\r\r")
  expect page.lines()[screens.panel_top(page) + 1..].first_items(2).map(screens.inside_borders) == [
    "No flow direction: it takes corrected heights at two distances.",
    "3 readings have no height, and are left out of the flow.",
  ]
}

test "so is one whose peg has been unmarked" {
  var screen = screens.open(two_days())
  screen.go_to(4)
  expect said_on(screen.press("p"))
    == ["No flow direction: it takes corrected heights at two distances.", one_has_no_height]
}

test "at 80 by 24 there's room for all six sentences, the plot and the selected row" {
  var screen = screens.open(mistyped())
  screen.go_to(4)
  _ = screen.press("ID\r2.100\r100\rEast\r")
  _ = screen.press("iW\r2.000\r10\rWest\r" + "bBM1\r1.000\r\r" + "iF\r1.700\r150\rEast\r")
  screen.go_to(3)
  warning_rows = each(0..=4)
  if warning_rows > 0 {
    screen.app.mark_save_failed("long ".repeat(15 * warning_rows - 5))
  }

  page = screen.press("")
  expect said_on(page) == [
    "Drains → from 0 m to 100 m, falling 100 mm (1 in 1,000).",
    "But at 20 m the bed is above its upper end.",
    "○ 1 height not corrected, and left out of the flow.",
    one_has_no_height,
    "Up to 20 m it drains ←, falling 20 mm.",
    "Beyond 20 m it drains →, falling 120 mm.",
  ]
  expect page.contains("└ 0 m ─") and page.contains("19.520 East 20 m")
}
