import test_tabs { BrowserTab, becomes_true, css, wait }

import ./helpers { continue_walk, open_menu, tip }

with test_tabs

const flap_tip = "A driver can see you. Flap!"
const step_up_tip = "Step up to the edge of the next lane."

fn start_marsh_causeway() -> BrowserTab {
  tab = open_menu()
  tab.click("Marsh Causeway")
  tab.click("Start")
  tab
}

fn continue_on(road: Int) -> BrowserTab {
  tab = open_menu(road: road)
  continue_walk(tab)
  tab
}

fn tip_after(tab: BrowserTab, time: Duration) -> Text {
  wait(time)
  tip(tab)
}

test "in fog, the tip is to flap only while a driver can see her" {
  tab = start_marsh_causeway()
  expect tip_after(tab, 300ms) == flap_tip
  expect tip_after(tab, 600ms) == "Nobody in the next lane can see you yet."
  expect tip_after(tab, 600ms) == flap_tip
}

test "if she flaps all the time, the tip is to find a gap, and then that she's out of breath" {
  set_time_limit(120s)
  tab = start_marsh_causeway()
  for tenth in 1..=75 {
    tab.press("space")
    wait(100ms)
    if tenth == 30 { expect tip(tab) == "That lane is braking. Find a green gap." }
  }

  expect tip(tab) == "Out of breath. It comes back on the grass."
}

test "on a walk, the tip is to flap only at a driver who has room to stop" {
  tab = continue_on(9)
  expect tip_after(tab, 100ms) == flap_tip
  expect tip_after(tab, 500ms) == "Wait for a driver who has room to stop."
  expect tip_after(tab, 400ms) == flap_tip
}

test "on a walk, from 3 m back, the tip is to step up or get her breath, and never to go" {
  set_time_limit(120s)
  tab = continue_on(7)
  tab.key_down("down")
  for tenth in 1..=80 {
    said = tip_after(tab, 100ms)
    expect not said.ends_with("Go!")
    if tenth is 20 | 50 { expect said == step_up_tip }
    if tenth == 31 {
      expect said == "Get your breath back first, for the lanes beyond."
    }

    if tenth == 10 {
      tab.key_up("down")
      tab.press("f")
    }
  }
}

// A person takes a fifth of a second to act on what they read.
fn notice(tab: BrowserTab, words: Str) {
  expect becomes_true(10s, () => tip(tab) == words)
  wait(200ms)
}

test "README's first crossing works as it's written" {
  set_time_limit(120s)
  (go_tip, braking_tip) =
    ("The next lane is green here. Go!", "That lane is braking. Find a green gap.")
  tab = open_menu()
  tab.press("enter")
  expect tab.texts(css("h1")) == ["Mill Lane"]
  expect tip_after(tab, each(1s, 2s, 3s)) == flap_tip
  tab.press("space")
  notice(tab, braking_tip)

  notice(tab, go_tip)
  tab.key_down("up")
  notice(tab, flap_tip)
  tab.key_up("up")
  tab.press("space")

  notice(tab, step_up_tip)
  tab.key_down("up")
  notice(tab, braking_tip)
  tab.key_up("up")

  notice(tab, go_tip)
  tab.key_down("up")
  notice(tab, "On to the river, until all nine are over!")
  notice(tab, "All nine are across!")
  wait(3s)
  expect tab.texts(css("dialog h2")) == ["All nine are home"]
  expect tab.count(css(".awards .earned")) == 3 and tab.is_visible(css("#waves"))
}
