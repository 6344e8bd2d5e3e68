import test_tabs { BrowserTab, css, open_tab }
import ./address { Screen }
import ./reader { FullFonts, glyphs_in }
import ./spare_font/install { Fonts }

with test_tabs, Fonts = FullFonts {}

// Each place that shows characters for some reason other than that they look alike. If a new list
// fails the test below, draw it in Lookalikes, or else add it here.
const needs_no_caution: List<Str> = [
  ".seal", ".trail > a", ".portrait h1", ".variants > a", ".branches", ".leaf", ".missing h1",
  ".step-out hgroup", ".bubble", ".pins", ".next-parts", ".summary", ".cards", "tbody",
]

// Every character on the page that's in none of those places, and has no caution beneath its list.
fn uncautioned(tab: BrowserTab) -> List<Text> {
  places = needs_no_caution + [".tiles:has(~ .caution)", ".suggestion:has(~ .caution)"]
  elsewhere = places.map(place => ":not({place}):not({place} *)").join("")
  tab.texts(css("[lang=ja]{elsewhere}, main a[href*='at=']{elsewhere}"))
}

fn expect_cautions_on_every_screen(tab: BrowserTab) {
  for screen in Screen.all {
    for glyph in "寺火氵働鬱".chars {
      tab.visit("/?at={glyph}&screen={screen.name}")
      expect uncautioned(tab) == []
    }
  }
}

// Two trees leave many candidates, three leave one, and four leave none.
test "no screen lists lookalikes without the caution" {
  set_time_limit(2m)
  tab = open_tab("/?at=木")
  tab.click("Keep for study")
  for _ in 0..each(0, 2, 3, 4) { tab.click("Pin this shape") }
  expect_cautions_on_every_screen(tab)
}

test "a character's own parts have their own caution" {
  tab = open_tab("/?at=森")
  expect tab.is_visible(
    "The shapes that it's drawn from. Their own meanings needn't add up to its meaning."
  )
}

test "a lone candidate has the caution, since the pins above it show their meanings" {
  tab = open_tab("/")
  tab.click("Pin 月")
  tab.click("Pin 干")
  expect tab.texts(css(".phrase b")) == ["moon, month", "dry"]
  expect glyphs_in(tab, ".candidates") == "肝" and tab.count(css(".pinboard .caution")) == 1
}

// The markup is searched too, since a tooltip or a label could give the nickname as a meaning.
fn expect_only_in_quotes(tab: BrowserTab) {
  screen = tab.screen()
  expect screen.contains("“squiggle”") and not screen.replace("“squiggle”", "").contains("squiggle")
  for attribute in ["title", "aria-label", "data-tip"] {
    expect tab.count(css("[{attribute}*=squiggle]:not([{attribute}*='“squiggle”'])")) == 0
  }
}

test "a nickname is in quotes wherever it's shown" {
  tab = open_tab("/?at=氵")
  tab.store(:local, "characters", "*氵 || squiggle\n木\n沐 | beside 氵木\n淋 | beside3 氵木木")
  expect_only_in_quotes(tab)
  tab.click("Pin this shape")
  for screen in Screen.all {
    tab.visit("/?at=沐&screen={screen.name}")
    expect_only_in_quotes(tab)
  }

  tab.type("Start from a character that you know", "氵")
  expect tab.texts(css(".option > span")) == ["氵", "“squiggle”"]
}

test "a note that warns of a misleading shape is shown" {
  tab = open_tab("/?at=罒")
  expect tab.texts(css(".note")) == ["It looks like 目 on its side, but the two aren't linked."]
}
