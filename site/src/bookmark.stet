// Keeps the player's own text through a reload. Each tab has its own, until it's closed.
import storage
import ./rules/accept { to_text }
import ./rules/passage { Passage }

live saved_draft = storage.slot<Text>("ox-plows.draft", "", area: :session)
live saved_unread = storage.slot<Text>("ox-plows.unread", "", area: :session)
live saved_is_mid_word = storage.slot<Bool>("ox-plows.mid-word", false, area: :session)

pub live draft = @saved_draft.value

// Where the player's own text goes on from.
pub fn unread() -> Passage {
  Passage { signs: @saved_unread.value.char_list(), starts_mid_word: @saved_is_mid_word.value }
}

// These save only a change, or a browser that allows no storage would warn as the page opens.
pub fn keep_draft(text: Str) {
  if text != @draft { @saved_draft.set(text) }
}

pub fn keep_unread(passage: Passage) {
  (text, is_mid_word) = (to_text(passage.signs), passage.starts_mid_word)
  if text != @saved_unread.value { @saved_unread.set(text) }
  if is_mid_word != @saved_is_mid_word.value { @saved_is_mid_word.set(is_mid_word) }
}
