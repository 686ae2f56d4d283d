import ./geometry { Rect }

const head = "units mm\npanel 20 10\nmortar 1\n"

fn complaint(text: Str) -> Text {
  _ = read(text) catch mistake {
    return if mistake.line is some(line) { "{line}: {mistake.message}" } else { mistake.message }
  }

  "accepted"
}

test "reads lines in any order, with comments, blanks, CR LF and a byte-order mark" {
  file = read(
    "\u{feff}piece 0 0 7.625 2.25 # brick\r\n\r\n\tshift  right -4\npanel 8 2.625\nmortar 0.375\nunits in"
  )
  expect file.units == "in"
  expect file.pattern.repeat == Repeat { width: 8000, height: 2625, shift: :right(-4000) }
  expect file.pattern.stones == [Rect(0, 0, 7625, 2250)]
  expect read("{head}shift up 5\npiece 0 0 19 9").pattern.repeat.shift == :up(5000)
}

test "a mistake in the syntax is reported with its line" {
  expect complaint("") == "there's no 'units' line"
  expect complaint(head) == "there's no 'piece' line"
  expect complaint("units \u{1b}[0m") == "1: expected 'units NAME'"
  expect complaint("{head}wall 1 1") == "4: 'wall' isn't one of: units, panel, shift, mortar, piece"
  expect complaint("{head}panel 1 1") == "4: 'panel' was already given on line 2"
  expect complaint("{head}shift 5") == "4: expected 'shift right|up DISTANCE'"
  expect complaint("{head}piece 0 0 19") == "4: expected 'piece X Y WIDTH HEIGHT'"
  expect complaint("{head}piece 0 0 0 9") == "4: a size has to be above 0, and 0 isn't"
  expect complaint("{head}piece 0 0 1.0625 9")
    == "4: '1.0625' isn't a number within 1,000,000 of 0, with at most 3 decimal places"
}

test "a flaw in the drawing is reported with the lines of its pieces" {
  expect complaint("units m\npanel 2 1\nmortar 10\npiece 0 0 1 1")
    == "3: a joint has to be narrower and lower than the panel"
  expect complaint("{head}piece -1 0 19 9") == "4: this piece isn't inside the panel"
  expect complaint("{head}piece 0 0 9 9\n\npiece 8 0 9 9")
    == "6: this piece overlaps the one on line 4"
  expect complaint("{head}piece 0 0 9 9\npiece 9 0 9 9")
    == "5: this piece touches the one on line 4; leave a gap for the mortar"
  expect complaint("{head}piece 0 0 20 9")
    == "4: this stone runs into its own repeat, and so never ends; leave a gap for the mortar"
  expect complaint("{head}piece 0 0 9 9\npiece 10 0 10 8")
    == "4: the pieces on lines 4, 5 meet across the panel's edge, but don't make a rectangle"
  expect complaint("{head}piece 0 0 9 9")
    == "3: the gap at 10, 0 is wider and taller than this; is a piece missing?"
}
