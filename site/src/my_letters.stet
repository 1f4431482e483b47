// What's in the box of letters to practice. It has a key of its own, so that typing there never
// writes over the saved tablets.
import storage
import ./rules/practice { letters_in }

live saved = storage.slot<Text>("ox-plows.letters", "")

pub live typed = @saved.value
pub live practiced = letters_in(@typed)

pub fn keep(text: Str) { @saved.set(text) }
