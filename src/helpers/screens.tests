// Reading what several screens show.
import test_tabs { BrowserTab, css }

pub fn totals(tab: BrowserTab) -> List<Text> { tab.texts(css(".stats dd")) }
pub fn badges(tab: BrowserTab) -> List<Text> { tab.texts(css(".dig .badge")) }
