// Keeps the player's own text through a reload. Each tab has its own, until it's closed.
import storage

live saved_draft = storage.slot<Text>("ox-plows.draft", "", area: :session)
live saved_unread = storage.slot<Text>("ox-plows.unread", "", area: :session)

pub live draft = @saved_draft.value
pub live unread = @saved_unread.value

// These save only a change, or a browser that allows no storage would warn as the page opens.
pub fn keep_draft(text: Str) {
  if text != @draft { @saved_draft.set(text) }
}

pub fn keep_unread(text: Str) {
  if text != @unread { @saved_unread.set(text) }
}
