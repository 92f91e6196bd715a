import test_tabs { BrowserTab, css, open_tab }
import ./helpers { answer_with, open_knowing, paste, shown_word }
import ./rules/course { teaching_order }

with test_tabs

// Whether all of `target` is in a window of this height. A page only scrolls by whole pixels.
fn is_in_view(tab: BrowserTab, target: Str, height: Int) -> Bool {
  box = tab.bounding_box(css(target))
  box.y > -1.0 and box.y + box.height < F64(height) + 1.0
}

fn expect_ready_to_read(tab: BrowserTab, height: Int) {
  expect is_in_view(tab, ".name", height)
  expect is_in_view(tab, "#answer", height)
  expect tab.is_focused(css("#answer"))
}

fn scroll_page(tab: BrowserTab, down: F64) { tab.scroll_by(css("main"), 0.0, down) }

test "on a tablet, a name from the end of the key is in view, and so are the next three" {
  set_time_limit(120s)
  tab = open_knowing(teaching_order)
  tab.resize(820, 1100)
  tab.click("Spelling key")
  scroll_page(tab, 5000.0)
  tab.click("About the cluster rm")
  tab.click("Read a name with it")
  expect_ready_to_read(tab, 1100)
  for _ in 0..3 {
    answer_with(tab, shown_word(tab).spelling())
    tab.press("enter")
    expect_ready_to_read(tab, 1100)
  }
}

test "on a laptop, a name from partway down the key is in view, whichever is dealt" {
  set_time_limit(120s)
  tab = open_tab("/")
  tab.resize(1366, 650)
  for _ in 0..8 {
    tab.click("Spelling key")
    scroll_page(tab, 600.0)
    tab.click("About the vowel sign e")
    tab.click("Read a name with it")
    expect_ready_to_read(tab, 650)
  }
}

test "on a phone on its side, the first name is in view, and the next, and each that's pasted" {
  set_time_limit(120s)
  tab = open_knowing(teaching_order[..37])
  tab.resize(740, 340)
  tab.visit("/")
  expect_ready_to_read(tab, 340)
  tab.click("Show me")
  tab.click("Next name")
  expect_ready_to_read(tab, 340)

  paste(tab, "कसकोट किशोर सुरेंद्र")
  for _ in 0..3 {
    expect_ready_to_read(tab, 340)
    answer_with(tab, shown_word(tab).spelling())
    tab.press("enter")
  }
}
