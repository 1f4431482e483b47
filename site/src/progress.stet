// The player's finished tablets, which the browser keeps.
import json { Json }
import storage
import ./rules/history { Score, charted_tablets }

data Saved { scores: List<Score> = [] }

Saved is Json

live saved = storage.slot("ox-plows.scores", Saved {})

pub live scores = @saved.value.scores
pub live recent = @scores.last_items(charted_tablets).list()

pub fn erase() { @saved.set(Saved {}) }

pub fn add(score: Score) { @saved.change(it => it.scores.push(score)) }
