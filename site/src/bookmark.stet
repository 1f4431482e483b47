// Keeps the player's own text through a reload. Each tab has its own, until it's closed.
import storage

live saved_draft = storage.slot<Text>("ox-plows.draft", "", area: :session)
live saved_unread = storage.slot<Text>("ox-plows.unread", "", area: :session)
live saved_is_mid_word = storage.slot<Bool>("ox-plows.mid-word", false, area: :session)

pub live draft = @saved_draft.value
pub live unread = @saved_unread.value

// Whether the unread text starts with the end of a word that an earlier tablet broke off.
pub live is_mid_word = @saved_is_mid_word.value

// These save only a change, or a browser that allows no storage would warn as the page opens.
pub fn keep_draft(text: Str) {
  if text != @draft { @saved_draft.set(text) }
}

pub fn keep_unread(text: Str, starts_mid_word: Bool) {
  if text != @unread { @saved_unread.set(text) }
  if starts_mid_word != @is_mid_word { @saved_is_mid_word.set(starts_mid_word) }
}
