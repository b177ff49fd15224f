// Short ways for tests to open a crew sheet, and to read it back.
import test_tabs { BrowserTab, css }
import ../../rules/plan { Day, Plan }
import ../../sample { open_with }

pub fn open_sheet(plan: Plan, day: Day) -> BrowserTab {
  tab = open_with(plan)
  tab.click("Crew sheet")
  turn_to(tab, day)
  tab
}

pub fn turn_to(tab: BrowserTab, day: Day) { tab.press("{day + 1}") }

pub fn shown_alerts(tab: BrowserTab) -> List<Text> { tab.texts(css(".sheet .alert")) }

pub fn shown_chores(tab: BrowserTab) -> List<Text> { tab.texts(css(".chores li")) }

pub fn shown_strands(tab: BrowserTab) -> List<Text> { tab.texts(css(".strands tbody tr")) }

pub fn shown_uses(tab: BrowserTab) -> List<Text> { tab.texts(css(".strands tbody td:last-child")) }

pub fn shown_store(tab: BrowserTab) -> List<Text> { tab.texts(css(".store li")) }
