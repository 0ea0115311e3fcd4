// For the scenes that press things at random while the connection comes and goes. They go only by
// what the page showed, which has to be what's saved, unless the person is told.
import random { Rng }
import test_tabs { BrowserTab }
import server/scenarios { wait }

// Each run takes up to a second in a browser.
pub type Seed = Int where 0 <= it < 40

pub fn trouble_network(edit rng: Rng, tab: BrowserTab) {
  match rng.below(4) {
    0 => tab.set_network(:offline)
    1 => tab.set_network(:late_request(5s), optional: true)
    2 => tab.set_network(:late_reply(5s), optional: true)
    else => tab.set_network(:lost_reply(3), optional: true)
  }
}

pub fn press_if_able(tab: BrowserTab, target: Str) {
  if tab.is_visible(target) and tab.is_enabled(target) { tab.click(target) }
}

// After 30 seconds, the page gives up on a save.
pub fn pause(edit rng: Rng) {
  wait(if rng.chance(0.1) { 35s } else { 600ms })
}
