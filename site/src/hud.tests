import test_tabs { BrowserTab, wait }

import ./helpers { continue_walk, open_menu, tip }

with test_tabs

const flap_tip = "A driver can see you. Flap!"
const step_up_tip = "Step up to the edge of the next lane."

fn start_marsh_causeway() -> BrowserTab {
  tab = open_menu()
  tab.click("Marsh Causeway")
  tab.click("Start")
  tab
}

fn continue_on(road: Int) -> BrowserTab {
  tab = open_menu(road: road)
  continue_walk(tab)
  tab
}

fn tip_after(tab: BrowserTab, time: Duration) -> Text {
  wait(time)
  tip(tab)
}

test "in fog, the tip is to flap only while a driver can see her" {
  tab = start_marsh_causeway()
  expect tip_after(tab, 300ms) == flap_tip
  expect tip_after(tab, 600ms) == "Nobody in the next lane can see you yet."
  expect tip_after(tab, 600ms) == flap_tip
}

test "if she flaps all the time, the tip is to find a gap, and then that she's out of breath" {
  set_time_limit(120s)
  tab = start_marsh_causeway()
  for tenth in 1..=75 {
    tab.press("space")
    wait(100ms)
    if tenth == 30 { expect tip(tab) == "That lane is braking. Find a green gap." }
  }

  expect tip(tab) == "Out of breath. It comes back on the grass."
}

test "on a walk, the tip is to flap only at a driver who has room to stop" {
  tab = continue_on(9)
  expect tip_after(tab, 100ms) == flap_tip
  expect tip_after(tab, 500ms) == "Wait for a driver who has room to stop."
  expect tip_after(tab, 400ms) == flap_tip
}

test "on a walk, from 3 m back, the tip is to step up or get her breath, and never to go" {
  set_time_limit(120s)
  tab = continue_on(7)
  tab.key_down("down")
  for tenth in 1..=80 {
    said = tip_after(tab, 100ms)
    expect not said.ends_with("Go!")
    if tenth is 20 | 50 { expect said == step_up_tip }
    if tenth == 31 {
      expect said == "Get your breath back first, for the lanes beyond."
    }

    if tenth == 10 {
      tab.key_up("down")
      tab.press("f")
    }
  }
}
