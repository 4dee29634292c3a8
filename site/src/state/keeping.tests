// Whatever she does, in whatever order, the page has to keep the list and the finds that a paper
// logbook for each sky would have.
import random
import test_tabs { BrowserTab, css, open_blank_tab }
import /site/src/opening {
  settings_with, store_catalog, store_list, store_settings, where_it_is_midnight,
}
import /site/src/reading { finish_hunt }

with test_tabs

// Each of these targets is up at the tests' midnight, and has a chain. The last three skies are
// catalogs, which share one logbook.
table Sky | targets: [Str; 2] {
  made_up | ["Thistle Swarm", "Anchor Cluster"]
  messier | ["M1", "M2"]
  revised | ["M2", "M3"]
  foreign | ["C1", "C2"]
}

fn Sky.catalog(self) -> Text {
  "name,ra,dec,mag,type\n,160,40,1\n{@targets[0]},160.5,40,,g\n{@targets[1]},159.5,40,,g"
}

type Step = toggle(is_first: Bool) | find(is_first: Bool) | use(Sky) | reload

// `is_emptied` says that she took the last target that she could see off the list.
data Paper { listed: Set<Text> = Set(), found: Set<Text> = Set(), is_emptied: Bool = true }

// A catalog that has nothing on her list suggests both of its targets.
fn Paper.shown(self, sky: Sky) -> List<Text> {
  all = sky.targets.map(name => copy name).sorted()
  own = all.filter(name => @listed.has(name))
  if own.is_empty() and not @is_emptied { all } else { own }
}

// She changes the part of her list that's in this sky, and leaves the rest.
fn Paper.relist(edit self, sky: Sky, names: [Text]) {
  for name in sky.targets { _ = @listed.swap_remove(name) }
  for name in names { @listed.add(name) }
  @is_emptied = names.is_empty()
}

type Observer { tab: BrowserTab, sky: Sky, papers: List<Paper> }

fn Observer.new(sky: Sky) -> Observer {
  tab = open_blank_tab()
  store_settings(tab, settings_with(place: where_it_is_midnight(40.0)))
  store_catalog(tab, sky.catalog(), is_in_use: sky != :made_up)
  for is_made_up in [false, true] { store_list(tab, [], is_made_up: is_made_up) }
  tab.visit("/")
  Observer { tab, sky, papers: [Paper {}, Paper {}] }
}

fn Observer.take_step(edit self, step: Step) {
  edit paper = @papers[if @sky == :made_up { 0 } else { 1 }]
  shown = paper.shown(@sky)
  match step {
    :toggle(is_first) => {
      name = @sky.targets[if is_first { 0 } else { 1 }]
      @tab.click("Targets")
      if shown.has(name) {
        @tab.click("Remove: {name}")
        paper.relist(@sky, shown.filter(other => other != name))
      } else {
        @tab.paste("Add targets", "{name},")
        paper.relist(@sky, shown + [name])
      }
    }
    :find(is_first) => {
      name = @sky.targets[if is_first { 0 } else { 1 }]
      if not shown.has(name) or paper.found.has(name) { return }
      @tab.click("Hop to {name}")
      finish_hunt(@tab)
      paper.found.add(name)
      if not paper.listed.has(name) { paper.relist(@sky, shown) }
    }
    :use(sky) => {
      if sky == @sky { return }
      @tab.click("Targets")
      if sky == :made_up {
        @tab.click("Use the made-up sky")
      } else {
        @tab.click("Open your catalog")
        @tab.type("Catalog", "")
        @tab.paste("Catalog", sky.catalog())
        @tab.click("Use this catalog")
      }

      @sky = sky
    }
    :reload => @tab.reload()
  }
}

fn Observer.expect_the_page_to_agree(self) {
  paper = @papers[if @sky == :made_up { 0 } else { 1 }]
  @tab.click("Tonight")
  expect @tab.texts(css(".plan strong")).sorted() == paper.shown(@sky)
  for name in paper.shown(@sky) {
    expect @tab.is_visible("Hunt {name} again") == paper.found.has(name)
  }
}

fn any_step(edit rng: random.Rng) -> Step {
  match rng.below(6) {
    0 | 1 => :toggle(rng.below(2) == 0)
    2 => :find(rng.below(2) == 0)
    3 | 4 => :use(Sky.all[rng.below(Sky.all.size)])
    else => :reload
  }
}

test "each sky keeps her list and her finds" {
  set_time_limit(240s)
  seed = each(0..4)
  var observer = Observer(Sky.all[seed % Sky.all.size]), rng = random.new(seed)
  steps = List.filled_by(24, _ => any_step(edit rng))
  for step in steps + [Step.reload] + Sky.all.map(sky => Step.use(sky)) {
    observer.take_step(step)
    observer.expect_the_page_to_agree()
  }
}
