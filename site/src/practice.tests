import test_tabs { css, open_tab }
import ./reader { FullFonts }
import ./spare_font/install { Fonts }

with test_tabs, Fonts = FullFonts {}

test "a reader follows the hint, finds the character and goes on to the next word" {
  tab = open_tab("/")
  expect tab.texts(css(".unknown")) == ["魔"]
  tab.click("Hint")
  expect tab.is_visible("Can you see two trees, 木?")
  tab.click("Pin 木")
  tab.click("Pin 木")
  tab.click(css(".candidates a[title=hemp]"))
  expect not tab.is_visible("You found it!")
  tab.click(css(".candidates a[title^=demon]"))
  expect tab.is_visible("You found it!") and tab.is_visible("The word is mahō, magic.")
  tab.click("鬼 ogre")
  expect tab.is_visible("You found it!")
  tab.click("Next word")
  expect tab.texts(css(".unknown")) == ["漫"] and tab.count(css(".pins li")) == 0
  expect tab.is_visible("Hint") and not tab.is_visible("You found it!")
}

test "the words go round in order, and a reload keeps her place" {
  tab = open_tab("/")
  for word in "魔法 漫画 黒猫 忍者 暗闇 秘密 記憶 温泉 京都 魔法".split(' ') {
    expect tab.texts(css(".bubble span")).join("") == word
    tab.click("Next word")
  }

  tab.reload()
  expect tab.texts(css(".bubble span")).join("") == "漫画"
}

test "the panel stays hidden until it's asked for" {
  tab = open_tab("/")
  tab.click("Hide")
  tab.reload()
  expect tab.count(css(".bubble")) == 0
  tab.click("Practice with a word from a manga")
  expect tab.count(css(".bubble")) == 1
}
