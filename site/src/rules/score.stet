// What's counted on one road, and the stars that it's worth.
import json { Json }

import ./layout { Layout }

pub type Count = Int where it >= 0
pub type Stars = Int where 1 <= it <= 3

pub data Score { ticks: Count, flaps: Count, close_calls: Count }
Score is Json

pub const no_score = Score { ticks: 0, flaps: 0, close_calls: 0 }

pub fn Score.is_unruffled(self) -> Bool { @close_calls == 0 }

pub fn Score.is_within_par(self, layout: Layout) -> Bool { @flaps <= layout.par() }

// For a road that has been crossed.
pub fn Score.stars(self, layout: Layout) -> Stars {
  1 + [@is_unruffled(), @is_within_par(layout)].count(is_earned => is_earned)
}
