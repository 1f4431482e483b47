// The player's finished tablets, which the browser keeps.
import json { Json }
import storage
import ./rules/history { Score, charted_tablets }

data Saved { scores: List<Score> = [] }

Saved is Json

live saved = storage.slot("ox-plows.scores", Saved {})

pub live scores = @saved.value.scores
pub live recent = @scores.last_items(charted_tablets).list()
pub live hardly_noticed = history.hardly_noticed(@recent)

// This lasts until the next save, even one that fails, since that has a notice of its own.
pub live is_starting_afresh = @saved.is_unreadable and not @saved.has_failed

pub fn erase() { @saved.set(Saved {}) }

pub fn add(score: Score) { @saved.change(it => it.scores.push(score)) }
