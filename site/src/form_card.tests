import test_tabs { BrowserTab, css, open_tab, wait }
import ./helpers {
  answer_with, erase, open_at_three_in, paste, ask_to_practise, save_progress_after, shown_word,
  skip_name,
}
import ./rules/course { teaching_order }

with test_tabs

// Whether all of `target` is in a window of this height. A page only scrolls by whole pixels.
fn is_in_view(tab: BrowserTab, target: Str, height: Int) -> Bool {
  box = tab.bounding_box(css(target))
  box.y > -1.0 and box.y + box.height < F64(height) + 1.0
}

fn expect_ready_to_read(tab: BrowserTab, height: Int) {
  expect is_in_view(tab, ".name", height)
  expect is_in_view(tab, "#answer", height)
  expect tab.is_focused(css("#answer"))
}

fn scroll_page(tab: BrowserTab, down: F64) { tab.scroll_by(css("main"), 0.0, down) }

test "on a tablet, a name from the end of the key is in view, and so are the next three" {
  set_time_limit(120s)
  tab = open_at_three_in(teaching_order)
  tab.resize(820, 1100)
  tab.click("Spelling key")
  scroll_page(tab, 5000.0)
  ask_to_practise(tab, :cluster(:rm))
  expect_ready_to_read(tab, 1100)
  for _ in 0..3 {
    answer_with(tab, shown_word(tab).spelling())
    tab.press("enter")
    expect_ready_to_read(tab, 1100)
  }
}

test "on a laptop, a name from partway down the key is in view, whichever is dealt" {
  set_time_limit(120s)
  tab = open_tab("/")
  tab.resize(1366, 650)
  for _ in 0..8 {
    tab.click("Spelling key")
    scroll_page(tab, 600.0)
    ask_to_practise(tab, :sign(:e))
    expect_ready_to_read(tab, 650)
  }
}

test "on a phone on its side, the first name is in view, and the next, and each that's pasted" {
  set_time_limit(120s)
  tab = open_at_three_in(teaching_order[..37])
  tab.resize(740, 340)
  tab.visit("/")
  expect_ready_to_read(tab, 340)
  skip_name(tab)
  expect_ready_to_read(tab, 340)

  paste(tab, "कसकोट किशोर सुरेंद्र")
  for _ in 0..3 {
    expect_ready_to_read(tab, 340)
    answer_with(tab, shown_word(tab).spelling())
    tab.press("enter")
  }
}

// Each way that the page comes to ask for a name, in an order in which they can follow each other.
type Way =
  | next_name
  | next_name_by_enter
  | reload
  | from_side_key
  | from_key
  | from_progress
  | paste
  | same_paste_again
  | next_pasted_name
  | back_to_drill
  | back_to_list
  | start_over

// The page is scrolled as far as it goes, up or down, just before the step that asks.
fn ask_for_name(tab: BrowserTab, way: Way, down: F64) {
  match way {
    :next_name | :next_pasted_name => tab.click("Show me")
    :next_name_by_enter => answer_with(tab, "mmm")
    :from_key => tab.click("Spelling key")
    :from_progress | :start_over => tab.click("Progress")
    :paste => {
      tab.click("Your names")
      tab.type(css("#pasted"), "र्कैंद्रूपुर किशोर Ram")
    }
    else => {}
  }

  scroll_page(tab, down)
  match way {
    :next_name | :next_pasted_name => tab.click("Next name")
    :next_name_by_enter => tab.press("enter")
    :reload => tab.reload()
    :from_side_key | :from_key => ask_to_practise(tab, :cluster(:dv))
    :from_progress => ask_to_practise(tab, :letter(:m))
    :paste | :same_paste_again => tab.click("Read these names")
    :back_to_drill => tab.click("Read names")
    :back_to_list => tab.click("Your names")
    :start_over => erase(tab)
  }
}

// The last two windows are too short for the name and the box together.
test "however a name is asked for, from wherever the page was scrolled, all of it is in view" {
  set_time_limit(120s)
  (width, height) = each((340, 560), (740, 340), (820, 1100), (1366, 650), (740, 200), (740, 130))
  (down, uses_device_font) = each((9000.0, false), (-9000.0, true))
  tab = open_at_three_in(teaching_order)
  save_progress_after(tab, [("म", "bh")])
  if uses_device_font { tab.click("Device font") }
  tab.resize(width, height)
  for way in Way.all {
    ask_for_name(tab, way, down)
    expect is_in_view(tab, ".name", height) and tab.is_focused(css("#answer"))
    expect is_in_view(tab, "#answer", height) or height <= 200
  }
}

test "the reader can scroll away from a name, and the page leaves them there" {
  tab = open_at_three_in(teaching_order)
  tab.resize(740, 340)
  scroll_page(tab, 9000.0)
  tab.click("About the cluster dv")
  tab.press("escape")
  wait(5s)
  expect tab.bounding_box(css(".name")).y < -340.0
}
