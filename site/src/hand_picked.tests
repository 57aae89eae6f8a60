import test_tabs { open_tab }
import ./steps { put_on_slip, slip_titles }

with test_tabs

test "a hand-picked book outlasts a change of filter" {
  tab = open_tab("/")
  put_on_slip(tab, "Kaikeyi")
  for _ in 0..2 {
    tab.click("On the shelf here")
    expect slip_titles(tab).has("Kaikeyi")
  }
}
