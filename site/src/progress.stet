// The player's best scores, which the browser keeps.
import json { Json }
import storage
import ./rules/medals { Score }
import ./rules/missions { Shift }

// Scores are kept under their missions' names.
data Saved { scores: Map<Text, Score> = Map() }
Saved is Json

live saved = storage.slot("progress", Saved {})

pub fn best(shift: Shift) -> Score? { @saved.value.scores.get(shift.name) }

pub fn first_unfinished() -> Shift {
  Shift.all.first_where(shift => best(shift) is none) else :first_push
}

pub fn record(shift: Shift, score: Score) {
  @saved.change(it => it.scores[shift.name] = score.best_with(it.scores.get(shift.name) else score))
}
