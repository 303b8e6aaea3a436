// Helpers for the tests that play the game in a browser.
import test_tabs { BrowserTab, css, open_blank_tab }

// In pattern 12, each bus has the same first ledge ahead of it. There's a rockfall at 12,246, its
// own passengers wait at 9,700, 16,000, 22,300, 35,800, 37,900, 48,400, 50,500 and 52,600, and the
// gold ones wait at 26,800, 28,000 and 29,200.
//
// With motion reduced the camera holds still, so a test knows where on the screen to look.
pub fn open_menu() -> BrowserTab {
  tab = open_blank_tab()
  tab.resize(960, 600)
  tab.set_reduced_motion(true)
  tab.visit("/?pattern=12")
  tab.set_frame_rate(10)
  tab
}

pub fn open_on_phone() -> BrowserTab {
  tab = open_blank_tab()
  tab.add_touch_screen()
  tab.resize(390, 800)
  tab.visit("/?pattern=12")
  tab
}

pub fn open_game(rival: Str = "a friend") -> BrowserTab {
  tab = open_menu()
  tab.click("Race {rival}")
  tab
}

pub fn buttons(tab: BrowserTab) -> List<Text> { tab.texts(css(".cab button")) }

// A bus's stitch, the fares aboard it and its score.
pub fn figures(tab: BrowserTab, team: Str) -> List<Text> { tab.texts(css(".{team} dd")) }
