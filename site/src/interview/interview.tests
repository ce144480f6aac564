import test_tabs { css }
import ../page_helpers { bare_box, offers }

with test_tabs

test "on a bare box, Matches, Inside and Motion each say why they have nothing to show" {
  tab = bare_box()
  tab.click("Matches")
  tab.click("The top and bottom are identical")
  expect tab.texts(css(".verdict p")) == ["Both are plain, so there's nothing to compare."]
  tab.click("Inside")
  expect tab.is_visible("Nothing is hidden, so there's no need for a cutaway.")
  tab.click("Motion")
  expect tab.is_visible("Nothing can move yet. Add features under Sides or Inside first.")
  expect offers(tab) == ["1 figure for 40.00", "1 figure for 40.00"]
}
