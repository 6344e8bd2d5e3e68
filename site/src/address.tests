import test_tabs { css, open_tab }
import ./reader { FullFonts }
import ./spare_font/install { Fonts }

with test_tabs, Fonts = FullFonts {}

test "an unknown screen opens the explorer, whose character outlasts a visit to the others" {
  tab = open_tab("/?at=寺&screen=nonsense")
  expect tab.texts(css("h1")) == ["寺"] and tab.title() == "寺 · Characters Inside Characters"
  for screen in ["Study list", "Edit the set", "Explore"] { tab.click(screen) }
  expect tab.texts(css("h1")) == ["寺"]
}
