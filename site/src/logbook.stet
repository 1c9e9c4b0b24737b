// The best score for each day, which the browser keeps.
import json { Json }
import storage
import ./game
import ./rules/report

// The scores are filed by each day's title.
data Logbook { best: Map<Text, Int> = Map() }
Logbook is Json

live saved = storage.slot("logbook", Logbook {})

pub fn best_score(title: Str) -> Int? { @saved.value.best.get(title) }

task record_score {
  run while game.is_evening

  (title, score) = (game.briefing.title, report.score(game.day))
  @saved.change(it => it.best[title] = max(score, it.best.get(title) else 0))
}
