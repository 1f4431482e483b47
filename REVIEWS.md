# Reviews

## 2027-01-09, at b2b888f

I played the page in Chromium, and read each tablet back from its strokes. Over 658 random tablets, with made-up, ordinary and odd text, three widths, changes of letters and reloads, nothing broke SPEC.md's three rules. Practiced letters came first, each question had one right choice, no text was skipped or repeated, each tablet was saved once, and the headline and speed bars matched my own sums. I also tried touch, the keyboard, editing in the letters box, two tabs, erasing from the other tab, leaving and coming back, a real idle minute, full storage, odd Unicode and texts of up to 3.2 MB.

Below, *the cases' text* is "The lazy queen buried six jars of figs. The proud judge seized a bronze plow."

### Bugs

Both are small.

**1. The room that my letters leave can go to an ordinary letter, ahead of a hardly noticed one.**
- Input: with no progress, on a wide screen, paste "Hello world" and finish it without tapping. Progress says "You hardly notice a reversed L". Go on to the next tablet, type "p", and paste the cases' text.
- Right answer: the P of PROUD, the P of PLOW, the L of LAZY and the L of PLOW. The ticket and README.md both say that any room left is filled "with hardly noticed letters first". Those four can be targets together, as the ticket's case 2 shows.
- What it did: L was a target in 0 of 20 tries. The second pair went to letters that had never been missed, such as R or N. With the box empty, L was a target in 20 of 20.
- Made-up tablets do it too. Of those with room left and L in both directions, 16 of 20 flipped L with "p" in the box, and 21 of 21 with it empty.

**2. A very long text isn't kept through a reload, and the text that it replaced comes back.**
- Input: carve the cases' text. Then paste and carve 3.2 MB of prose, about the size of War and Peace, and reload before finishing a tablet. 2.7 million characters also fail to be kept, and 2.5 million are kept.
- Right answer: the long text's first tablet. README.md says that a new text replaces the last and goes on after a reload, and gives no limit. The browser has room, since the page does keep the 2.7 million once a tablet of them is finished.
- What it did: it said "Your changes couldn't be saved on this device." After the reload, "Tablet 1, from your own text" began THE LAZY QUEEN. With no earlier text, it was a made-up tablet.

### For the owner to decide

I saw each of these. README.md tells of all but the last, so they look deliberate.

- **A letter that I'm practicing can be on my tablet and not be flipped.** Type "q" and paste the cases' text: the card says "Practicing Q", and the Q of QUEEN is left alone, since no return line has a Q. The ticket says to flip it, and SPEC.md says to match by letter. This hits the rare letters hardest, and the ticket was about Q. Which rule should win?
- **Letters that can't be flipped use up my three.** With "oxyq", the card says "Practicing O, X and Y", none of which can be a target, and Q is ignored. Should they be skipped?
- **A new text drops my place in a long one without asking,** though "Use made-up sentences" asks. "Bring back the last text" then gives the new text, so the old one can't be had back.
- **A tablet with no questions can be skimmed.** Paste "The ox needs a rest. " 40 times over, and turn the ox every 0.7 seconds. The headline became "You read mirror writing at 1296 letters a minute".
- **An unconfirmed tablet can move the speed bars,** by pushing the oldest of the 20 out. One took them from 69 to 100. The last ticket keeps this, so it's listed only for its size.
- **A few characters are respelled, and not named.** "AT&T [sic] at 25ºC", typed with the ordinal sign º, is carved as "AT AND T (SIC) AT 25OC". The preview shows it.
