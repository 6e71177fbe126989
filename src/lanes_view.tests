// The lanes: the map, the choices at a place, and the lines of the errands and stories.
import ./schedule { Call }
import ./screen_helpers { left, render, screen_after, up }
import ./scripts { Script }
import ./walk_helpers { take_step, walk_to }

// Returns the character that's this far from a spot on the map.
fn map_cell(screen: Str, spot: Spot, across: Int, below: Int) -> Char {
  row = screen.lines()[4 + 3 * spot.y + below]
  row.pad_end(80).char_list()[3 + 7 * spot.x + across]
}

test "wherever she walks, the map shows her, and just the lanes that she can take" {
  var app = App.new(1)
  app.screen = :scene(:lanes)
  walk_to(edit app.night, each(Place.all))
  goal = each(Place.all).spot()
  while village.way(app.night.spot, goal) is some(step) {
    app.night.act(:walk(step))
    (spot, screen) = (app.night.spot, render(edit app, ""))
    is_at_place = Place.all.any(place => place.spot() == spot)
    expect screen.count("@") == 1
    expect map_cell(screen, spot, 0, if is_at_place { -1 } else { 0 }) == '@'
    expect (map_cell(screen, spot, 0, -2) == '│') == (spot.next(:north) is not none)
    expect (map_cell(screen, spot, 0, 1) == '│') == (spot.next(:south) is not none)

    // A place's name covers some of the lane beside it.
    stretch = [1, 2, 3, 4]
    goes_west = spot.x > 0 and stretch.any(across => map_cell(screen, spot, -across, 0) == '─')
    goes_east = stretch.any(across => map_cell(screen, spot, across, 0) == '─')
    expect goes_west == (spot.next(:west) is not none)
    expect goes_east == (spot.next(:east) is not none)

    // The chart begins in column 43, with the coming turn.
    walk = village.distance(spot, village.home)
    expect screen.lines()[2].find('^') == if walk > 0 { 43 + walk } else { none }
  }
}

test "a call is on the map while it's open, and in the list until it closes" {
  (script, across, mark) = each((Script.leaves, -3, '!'), (Script.prince, 3, '♪'))
  var app = App {
    night_number: 1,
    night: Night.new([Call { script, opens: 2, closes: 5 }]),
    screen: :scene(:lanes),
  }

  (place, _) = script.steps()[0]
  for turn in 0..7 {
    screen = render(edit app, "")
    expect (map_cell(screen, place.spot(), across, -1) == mark) == (2 <= turn < 5)
    expect screen.contains("Everyone is asleep.") == (turn >= 5)
    app.night.act(:wait)
  }
}

test "where there's a choice, Enter carries on with what she chose" {
  calls = [
    Call { script: :bell, opens: 0, closes: 20 },
    Call { script: :demons, opens: 0, closes: 20 },
  ]
  var app = App { night_number: 1, night: Night.new(copy calls[..]) }
  screen = render(edit app, "\t" + up + up + left + "2\r2")
  expect screen.contains("1 Ring the midnight bell 0/3  Enter Hear of the Buddha's robe 3/5")
}

test "on night 96, all three choices at Bà Nụ's can be read" {
  var app = App.new(96)
  for script in [Script.calf, :couplet, :couplet] { take_step(edit app.night, script) }
  walk_to(edit app.night, Place.widow)
  screen = render(edit app, "\t")
  expect screen.contains("1 Find Anh Tuấn's calf 1/3")
  expect screen.contains("Enter Take a couplet to Bà Nụ 2/3")
  expect screen.contains("3 Hear how the cakes began 0/5")
}

test "an errand is done a line at a time, and its gift reaches the woodpile" {
  at_well = "\t" + up + left + "  "
  expect screen_after(at_well).contains("Enter Wash leaves with Bống 0/3")
  expect screen_after(at_well + "\r").contains("has washed four")
  expect screen_after(at_well + "\r\r\r").contains("(+6 straw)")
  expect screen_after(at_well + "\r\r\r\r").contains("Nobody needs you")
  expect screen_after(at_well + "\r\r\rhh").contains("straw ×20")
}

test "every line of every errand and story is shown whole" {
  script = each(Script.all)
  var app = App {
    night_number: 1,
    night: Night.new([Call { script, opens: 0, closes: 99 }]),
    screen: :scene(:lanes),
  }

  for (place, line) in script.steps() {
    walk_to(edit app.night, place)
    screen = render(edit app, "\r").lines()
    expect screen[19..21].map(row => row.trim()).join(" ").contains(line)
  }

  expect render(edit app, "").contains(if script.is_story() { "(The end.)" } else { "(+" })
}
