import test_tabs { open_tab }
import ./steps { also_loved, changes_since, copy_slip_text, gave_up, loved, name_book, slip_titles }

const readme: Str = embed "../../README.md"

test "the README's patron gets the slip that it shows" with test_tabs {
  tab = open_tab("/")
  tab.click("Next patron")
  for (field, typed) in [(loved, "hail mary"), (also_loved, "dead lions"), (gave_up, "dune")] {
    name_book(tab, field, typed)
  }

  for control in ["Slow Horses?", "300 to 449"] { tab.click(control) }
  before = slip_titles(tab)
  tab.click("Read it: Tinker Tailor Soldier Spy")
  expect changes_since(tab, before).came == ["Kitchen Confidential"]
  expect readme.contains("```text\n{copy_slip_text(tab)}\n```")
}
