// These lay out a page in Chromium, with its print styles, in a window as wide as a sheet.
import test_tabs { BrowserTab, css }
import server/scenarios { wait }
import ./account { signed_in }
import ./buildings { Details }
import ./calendar { march }
import ./main { play }
import ./model { Household, Limits }
import ./neighborhood {
  add_building, add_two_homes, confirm_day, family_in, finish_day, set_household,
}

with scenarios

// In pixels, between Chromium's usual margins on upright A4 and Letter.
const sheet_widths: List<Int> = [718, 739]

fn expect_all_on_paper(tab: BrowserTab, boxes: Int) {
  tab.set_printing(true)
  for width in sheet_widths {
    tab.resize(width, 1000)
    expect tab.count(css("td input")) == boxes
    for part in tab.bounding_boxes(css("h1, th, td, td *")) {
      expect part.x >= 0.0 and part.x + part.width <= F64(width)
    }

    expect not tab.overflows_horizontally(css("html, h1, p, th, td, li"))
  }
}

const notes: List<Text> = [
  "Side entrance is here: https://www.google.com/maps/place/Elm+Court/@51.5237629,-0.1584743,17z/data=!3m1!4b1!4m6!3m5!1s0x48761acf33628211:0x445d7677a88322e1",
  "Deaf, so please text first and then wait at the street door for five minutes. The meter is behind the fridge, and the landlord has to be there before you move it. Do not use the lift.",
]

test "a long link leaves every note and box on the sheet" with test_tabs {
  set_time_limit(2m)
  play(() => {
    admin = signed_in("admin")
    elm = add_building(admin)
    for i, id in add_two_homes(admin, elm) {
      set_household(admin, id, Household { ..family_in("{i + 1}"), note: notes[i] })
    }

    confirm_day(admin, elm, 8)
    tab = admin.open_tab("/days/{march(8)}/{elm}")
    expect_all_on_paper(tab, boxes: 2)
    expect tab.texts(css("td:nth-child(4)")) == notes
  })
}

// Each fills a field to its limit. Only the last has places to break a line.
const fillers: List<Text> = [
  "W",
  "8",
  "https://a.b/c_d",
  "Ｗ",
  "😀",
  "ש",
  "e\u{301}",
  "Mind the dog ",
]

fn filled(filler: Str, characters: Int) -> Text {
  var text = ""
  for character in filler.repeat(characters).chars {
    if text.char_count() < characters { text.push_char(character) }
  }

  text.trim()
}

test "each table of homes fits the sheet, with every text as long as it may be" with test_tabs {
  set_time_limit(5m)
  play(() => {
    (admin, filler) = (signed_in("admin"), fillers[each(0..fillers.size)])
    elm = admin.send(Server.buildings.add(Details {
      name: filled(filler, 100),
      address: filled(filler, 200),
      limits: Limits { min_homes: 2, max_homes: 3, max_wait_days: 10 },
    }))

    longest = Household {
      apartment: filled(filler, 20),
      contact_name: filled(filler, 100),
      phone: filled(filler, 40),
      note: filled(filler, 300),
    }

    set_household(admin, add_two_homes(admin, elm)[0], longest)
    confirm_day(admin, elm, 8)
    wait(24h * 7)
    finish_day(admin, elm, 8, :out_of_time, filled(filler, 200))
    confirm_day(admin, elm, 10)

    tab = admin.open_tab("/days/{march(10)}/{elm}")
    expect_all_on_paper(tab, boxes: 2)
    Household { apartment, contact_name, phone, note } = longest
    for text in [apartment, contact_name, phone, note, filled(filler, 200)] {
      expect tab.has_text(css("td"), text)
    }

    for (address, boxes) in [
      ("/days/{march(8)}/{elm}", 2),
      ("/days/{march(10)}/{elm}/move?to={march(15)}", 0),
      ("/plan/{march(10)}/{elm}", 0),
      ("/homes", 0),
    ] {
      tab.visit(address)
      expect_all_on_paper(tab, boxes)
    }
  })
}
