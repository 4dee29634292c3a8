// Whatever she does, in whatever order, the page has to keep the list and the finds that a paper
// logbook for each sky would have.
import json
import random
import test_tabs { BrowserTab, css, open_blank_tab }

with test_tabs

// Each of these targets is up at the tests' midnight, and has a chain.
table Sky | targets: [Str; 2] {
  made_up | ["Thistle Swarm", "Anchor Cluster"]
  messier | ["M1", "M2"]
}

const messier_text = "name,ra,dec,mag,type\n,160,40,1\nM1,160.5,40,,galaxy\nM2,159.5,40,,galaxy"

type Step = toggle(is_first: Bool) | find(is_first: Bool) | use(Sky) | reload

data Paper { listed: Set<Text> = Set(), found: Set<Text> = Set() }

type Observer { tab: BrowserTab, sky: Sky, papers: List<Paper> }

fn Observer.new(sky: Sky) -> Observer {
  tab = open_blank_tab()
  tab.store(:local, "settings", `{"place":{"latitude":40,"longitude":-135}}`)
  tab.store(:local, "catalog", json.fill(`{"text":?,"is_in_use":?}`, messier_text, sky != :made_up))
  for key in ["logbook", "made-up logbook"] { tab.store(:local, key, `{"wanted":[]}`) }
  tab.visit("/")
  Observer { tab, sky, papers: [Paper {}, Paper {}] }
}

fn Observer.take_step(edit self, step: Step) {
  edit paper = @papers[if @sky == :made_up { 0 } else { 1 }]
  match step {
    :toggle(is_first) => {
      name = @sky.targets[if is_first { 0 } else { 1 }]
      @tab.click("Targets")
      if paper.listed.has(name) {
        @tab.click("Remove: {name}")
        _ = paper.listed.swap_remove(name)
      } else {
        @tab.paste("Add targets", "{name},")
        paper.listed.add(name)
      }
    }
    :find(is_first) => {
      name = @sky.targets[if is_first { 0 } else { 1 }]
      if not paper.listed.has(name) or paper.found.has(name) { return }
      @tab.click("Hop to {name}")
      while not @tab.is_visible("Found it") { @tab.click("I see it") }
      @tab.click("Found it")
      paper.found.add(name)
    }
    :use(sky) => {
      if sky == @sky { return }
      @tab.click("Targets")
      if sky == :made_up {
        @tab.click("Use the made-up sky")
      } else {
        @tab.click("Open your catalog")
        @tab.click("Use this catalog")
      }

      @sky = sky
    }
    :reload => @tab.reload()
  }
}

fn Observer.expect_the_page_to_agree(self) {
  paper = @papers[if @sky == :made_up { 0 } else { 1 }]
  @tab.click("Tonight")
  expect @tab.texts(css(".plan strong")).sorted() == paper.listed.into_list().sorted()
  for name in paper.listed {
    expect @tab.is_visible("Hunt {name} again") == paper.found.has(name)
  }
}

fn any_step(edit rng: random.Rng) -> Step {
  match rng.below(6) {
    0 | 1 => :toggle(rng.below(2) == 0)
    2 => :find(rng.below(2) == 0)
    3 | 4 => :use(Sky.all[rng.below(Sky.all.size)])
    else => :reload
  }
}

test "each sky keeps her list and her finds" {
  set_time_limit(240s)
  seed = each(0..4)
  var observer = Observer(Sky.all[seed % Sky.all.size]), rng = random.new(seed)
  steps = List.filled_by(24, _ => any_step(edit rng))
  for step in steps + [Step.reload] + Sky.all.map(sky => Step.use(sky)) {
    observer.take_step(step)
    observer.expect_the_page_to_agree()
  }
}
