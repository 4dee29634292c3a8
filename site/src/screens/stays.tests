import test_tabs { BrowserTab, css }
import /site/src/january { clock_at, cloud_the_target, open_in_january }

with test_tabs

fn rows(tab: BrowserTab) -> List<Text> { tab.texts(css(".plan li")) }

test "a cloud doesn't shorten the wait of a skipped target" with Clock = clock_at("20:00") {
  tab = open_in_january(["Steady"])
  tab.click("Start with Steady")
  tab.click("Skip target")
  cloud_the_target(tab)
  expect tab.count(css(".sky-map .cloud")) == 1
  expect rows(tab) == ["8:30 PM Steady Galaxy Up until dawn Hop"]
}
