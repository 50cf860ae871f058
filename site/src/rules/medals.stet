// What a finished walk earns, and the best that a player has done on a mission.
import json { Json }
import ./walk { Walk }

pub type Medal = home | unscathed | quick

pub data Score { ticks: Size, dose: Size }
pub Score is Json

// Only a walk that ends inside has a score.
pub fn Score.of(finished: Walk) -> Score? {
  if finished.ending() != :home { return none }
  Score { ticks: finished.tick(), dose: finished.dose }
}

// The best time and the best dose may come from different walks.
pub fn Score.best_with(self, other: Score) -> Score {
  // Playing again never costs a medal, and never gives one that neither walk earned.
  claim every medal: Medal {
    every par: Size {
      result.earns(medal, par) == (@earns(medal, par) or other.earns(medal, par))
    }
  }

  Score { ticks: min(@ticks, other.ticks), dose: min(@dose, other.dose) }
}

pub fn Score.earns(self, medal: Medal, par: Int) -> Bool {
  match medal {
    :home => true
    :unscathed => @dose == 0
    :quick => @ticks < par
  }
}

test "a quick walk has to beat par, and the least dose spoils an unscathed one" {
  expect Medal.all.all(medal => Score { ticks: 99, dose: 0 }.earns(medal, 100))
  expect Medal.all.filter(medal => Score { ticks: 100, dose: 1 }.earns(medal, 100)) == [Medal.home]
}
