import test_tabs { BrowserTab, css, open_tab, wait }

// A slow frame rate keeps the tests quick, and changes nothing in the rules.
pub fn open_menu() -> BrowserTab {
  tab = open_tab("/")
  tab.set_frame_rate(10)
  tab.resize(1000, 600)
  tab
}

pub fn open_game() -> BrowserTab {
  tab = open_menu()
  tab.click("Start")
  wait(200ms)
  tab
}

pub fn tip(tab: BrowserTab) -> Text { tab.texts(css(".tip")).join("") }

// The time, the flaps and the close calls.
pub fn score(tab: BrowserTab) -> List<Text> { tab.texts(css(".score dd")) }

// Plays by doing just what the page says.
pub fn follow_tips(tab: BrowserTab) {
  for _ in 0..600 {
    said = tip(tab)
    if said == "All nine are across!" { return }
    if said.ends_with("Flap!") { tab.press("space") }
    is_walking = said.ends_with("Go!") or said.starts_with("On to the river")
    if is_walking { tab.key_down("up") }
    wait(100ms)
    if is_walking { tab.key_up("up") }
  }

  panic("a minute of following the tips didn't get the ducks across")
}
