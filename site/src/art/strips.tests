import ../rules/draft { Draft }
import ../rules/hero { Hero }
import ../rules/issue { Issue }
import ../rules/margin { Goal, Margin }
import ../rules/samples { full_house, strip_a, strip_of }
import ../rules/script { Scene }
import ../rules/trail { Trail }

test "a sheet has the title, the panels along the rows in reading order, and then the ending" {
  strip = strip_of(strip_a)
  :layers(parts) = sheet(strip, 6) else panic("a sheet is a group")
  panels = strip.panels()
  expect parts.size == 19 and panels[5].scene == Scene.slipped
  expect parts[1] == title_card(strip).at(10, 10)
  expect parts[2] == read_panel(panels[0]).at(260, 10)
  expect parts[7] == read_panel(panels[5]).at(10, 220)

  pip = Hero {
    things: [:door_key, :dog, :umbrella, :medal, :fame, :balloon, :coin, :honey, :ring],
    feeling: :cheerful,
  }

  expect parts[18] == finale(:stardom, pip).at(1260, 430)
}

// A saved picture is this sheet.
test "a sheet flops nothing, even where its trail goes left" {
  strip = strip_of("1-{full_house}")
  :layers(parts) = sheet(strip, 6) else panic("a sheet is a group")
  robbery = strip.panels()[4]
  expect robbery.scene == Scene.coin_stolen
  expect parts[6] == read_panel(robbery, :right).at(1260, 10)
}

// The lettering panics at a character that it doesn't have.
test "a strip can be drawn for every ending, and with every digit in its issue" {
  for number in [1, 203, 456, 789] {
    ways = Margin(Issue(number))
    for ending in ways.advertised() {
      draft = Draft { issue: number, trail: ways.ways_to(Goal { ending }, Trail())[0] }
      expect sheet(Strip.of(draft) else panic("a tour is finished"), 6) is :layers(_)
    }
  }
}
