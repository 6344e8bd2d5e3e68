// The form in a window that's too small for it. These run in Chromium, since they need a layout.
import test_tabs { BrowserTab, css, open_tab, wait }
import ./reader { FullFonts, open_two_forms, saved_set, type_and_save }
import ./spare_font/install { Fonts }

with test_tabs, Fonts = FullFonts {}

const phone_height = 560

fn open_on_a_phone(address: Str) -> BrowserTab {
  tab = open_tab(address)
  tab.resize(390, phone_height)
  tab
}

// The dialog scrolls, and hides whatever is beyond its edges.
fn is_refusal_in_view(tab: BrowserTab) -> Bool {
  wait(1s)
  (refusal, frame) = (tab.bounding_box(css("form .alert")), tab.bounding_box(css("dialog")))
  max(frame.y, 0.0) <= refusal.y
    and refusal.y + refusal.height <= min(frame.y + frame.height, F64(phone_height))
    and not tab.overflows_horizontally(css("dialog"))
}

test "on a phone, a refusal comes into view each time that she presses Enter" {
  set_time_limit(2m)
  tab = open_on_a_phone("/?screen=set")
  tab.click("Add a character")
  tab.type("Character", "杏")
  tab.type("Meaning", "apricot")
  tab.press("enter")
  expect tab.texts(css("form .alert")) == ["Choose one character for the left part."]
  expect is_refusal_in_view(tab)
  tab.scroll_by(css("dialog"), 0.0, -1000.0)
  expect not is_refusal_in_view(tab)
  tab.press("enter")
  expect is_refusal_in_view(tab)
}

test "on a phone, a refusal isn't left behind a toast" {
  set_time_limit(2m)
  tab = open_on_a_phone("/?at=森")
  tab.click("Edit this entry")
  tab.click("Delete")
  tab.click("Add it to the set")
  tab.press_in("Meaning", "enter")
  expect is_refusal_in_view(tab)
  refusal = tab.bounding_box(css("form .alert"))
  expect refusal.y + refusal.height <= tab.bounding_box(css("[data-kind]")).y
}

type Obstacle = slip | loop_in_the_set | clash | deletion

test "on a phone, each kind of refusal comes into view, however the form was sent" {
  set_time_limit(2m)
  (first, second) = (open_on_a_phone("/?at=林"), open_tab("/?at=林"))
  first.store(:local, "characters", "木\n林 | beside 木木\n森 | stack 木林")
  for tab in [first, second] { tab.click("Edit this entry") }
  (obstacle, control) = each(
    (Obstacle.slip, "Save"),
    (Obstacle.slip, "Delete"),
    (Obstacle.loop_in_the_set, "Readings"),
    (Obstacle.clash, "Meaning"),
    (Obstacle.clash, "Save"),
    (Obstacle.deletion, "Delete"),
  )

  match obstacle {
    :slip => first.type("Note", "a | b")
    :loop_in_the_set => first.type("The left part", "森")
    :clash => {
      for field in ["Meaning", "Readings", "Note"] {
        first.type(field, "Mine.")
        second.paste(field, "Theirs".repeat(10))
      }

      second.click("Save")
    }
    :deletion => first.store(:local, "characters", "木")
  }

  if control is "Save" | "Delete" { first.click(control) } else { first.press_in(control, "enter") }
  expect is_refusal_in_view(first)
}

test "a double click or a held Enter doesn't replace what she has had no time to read" {
  set_time_limit(2m)
  (first, second) = open_two_forms('森')
  type_and_save(second, "Note", "Seen in chapter 3.")
  first.resize(390, phone_height)
  first.type("Note", "Mine.")
  if each(true, false) {
    first.scroll_by(css("dialog"), 0.0, 1000.0)
    first.double_click("Save")
  } else {
    first.key_down("enter")
    first.key_repeat("enter")
    first.key_up("enter")
  }

  expect second.texts(css(".note")) == ["Seen in chapter 3."] and is_refusal_in_view(first)
  first.click("Save")
  expect saved_set(first).entry('森')?.gloss.note == "Mine."
}
