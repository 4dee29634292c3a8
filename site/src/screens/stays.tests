import test_tabs { BrowserTab, css, wait }
import /site/src/january { clock_at, cloud_the_target, january_sky, open_in_january }
import /site/src/reading { finish_hunt, text_of }

with test_tabs

fn rows(tab: BrowserTab) -> List<Text> { tab.texts(css(".plan li")) }

test "a cloud doesn't shorten the wait of a skipped target" with Clock = clock_at("20:00") {
  tab = open_in_january(["Steady"])
  tab.click("Start with Steady")
  tab.click("Skip target")
  cloud_the_target(tab)
  expect tab.count(css(".sky-map .cloud")) == 1
  expect rows(tab) == ["8:30 PM Steady Galaxy Up until dawn Hop"]
}

test "a stay is as long as its chain, and its row says so" with Clock = clock_at("20:00") {
  expect rows(open_in_january(["Far", "Steady"], stay: 5))
    == ["8:00 PM 9 minutes Far Galaxy Sets 9:59 PM Hop", "8:09 PM Steady Galaxy Up until dawn Hop"]
  expect rows(open_in_january(["Far", "Steady"]))
    == ["8:00 PM Far Galaxy Sets 9:59 PM Hop", "8:30 PM Steady Galaxy Up until dawn Hop"]
}

test "a target that's about to set comes first, until Hop refuses it"
    with Clock = clock_at("20:20") {
  tab = open_in_january(["Sinker", "Steady"])
  steady = "8:43 PM Steady Galaxy Up until dawn Hop"
  expect rows(tab) == ["8:20 PM 23 minutes Sinker Galaxy Sets 8:43 PM Hop", steady]
  expect text_of(tab, ".next-up") == "Start with Sinker"

  wait(20m + 10s)
  expect rows(tab) == ["8:40 PM 3 minutes Sinker Galaxy Sets 8:43 PM Hop", steady]
  expect text_of(tab, ".next-up") == "Start with Sinker"

  wait(1m)
  expect rows(tab)
    == ["8:41 PM Steady Galaxy Up until dawn Hop", "No time Sinker Galaxy Sets 8:43 PM Hop"]
  tab.click("Hop to Sinker")
  expect tab.is_visible("Sinker will set before you can reach it.")
}

test "dawn cuts a stay short, down to a minute for each view" with Clock = clock_at("06:15") {
  tab = open_in_january(["Steady"])
  expect rows(tab) == ["6:15 AM 13 minutes Steady Galaxy Up until dawn Hop"]
  wait(11m + 10s)
  expect rows(tab) == ["6:26 AM 2 minutes Steady Galaxy Up until dawn Hop"]
  wait(1m)
  expect rows(tab) == ["No time Steady Galaxy Up until dawn Hop"]
}

// Shy comes out from behind the tree at 6:17, but its star stays hidden until after dawn.
test "a target is as urgent as the last time that a chain reaches it"
    with Clock = clock_at("04:00") {
  catalog = "name,ra,dec,mag,type\n,194,2,2\n,105,2,2\nOther,102,2,,galaxy\nShy,190,2,,galaxy"
  expect rows(open_in_january(["Other", "Shy"], catalog: catalog, height_due_south: 70))
    == ["4:00 AM Shy Galaxy Sets 4:36 AM Hop", "4:30 AM 16 minutes Other Galaxy Sets 4:46 AM Hop"]
}

// The night is 762 minutes long, and 174 of them have gone.
test "each bar shows its stay's true length" with Clock = clock_at("20:40") {
  tab = open_in_january(["Far", "Sinker", "Steady"], stay: 5)
  night = tab.bounding_boxes(css(".bar"))[0]
  drawn = tab.bounding_boxes(css(".stay")).map(box => {
    ((762.0 * (box.x - night.x) / night.width).round(), (762.0 * box.width / night.width).round())
  })

  expect drawn == [(174.0, 3.0), (177.0, 9.0), (186.0, 5.0)]
}

test "a rehearsed find moves the clock on by its stay" with Clock = clock_at("12:00") {
  (name, stay, after_dusk, then) = each(
    ("Far", 5, 0, "5:55 PM"),
    ("Far", 30, 0, "6:16 PM"),
    ("Sinker", 30, 154, "8:43 PM"),
    ("Steady", 30, 749, "6:27 AM"),
  )

  tab = open_in_january([name], stay: stay)
  tab.type("Rehearse at", "{after_dusk}")
  tab.click("Start with {name}")
  finish_hunt(tab)
  expect text_of(tab, ".clock") == "Rehearsal {then}"
}

test "that stay goes by the chain that she followed, and not the one that was planned"
    with Clock = clock_at("12:00") {
  tab = open_in_january(["Far"], stay: 5, catalog: "{january_sky()}\nShortcut,357,2,2")
  expect rows(tab) == ["5:46 PM Far Galaxy Sets 9:59 PM Hop"]
  tab.click("Start with Far")
  tab.click("I'm lost")
  finish_hunt(tab)
  expect text_of(tab, ".clock") == "Rehearsal 5:55 PM"
}

test "a skip moves on to the target that had no time until then" with Clock = clock_at("20:20") {
  tab = open_in_january(
    ["Steady", "Twin", "Sinker"],
    catalog: "{january_sky()}\nTwin,323.3,20,,galaxy",
  )
  expect rows(tab).last() == "No time Twin Galaxy Sets 8:45 PM Hop"
  tab.click("Start with Sinker")
  tab.click("Skip target")
  expect text_of(tab, ".news") == "Sinker is put off for 30 minutes. On to Twin."
  tab.click("Tonight")
  expect rows(tab)[0] == "8:20 PM 25 minutes Twin Galaxy Sets 8:45 PM Hop"
}

// Slow never sets, and its chain has more views than there are minutes until dawn.
test "Start passes over a target that she can't reach by dawn, while there's one that she can"
    with Clock = clock_at("06:26") {
  trail = [69, 66, 63, 60].map(north => ",100,{north},7").join("\n")
  tab = open_in_january(
    ["Slow", "Steady"],
    catalog: "{january_sky()}\n{trail}\nSlow,100,57,,galaxy",
  )
  expect rows(tab) == [
    "6:26 AM 2 minutes Steady Galaxy Up until dawn Hop",
    "No time Slow Galaxy Up until dawn Hop",
  ]
  tab.click("Start with Steady")
  finish_hunt(tab)
  expect text_of(tab, ".next-up") == "Start with Slow"
}
