# Reviews

## 2027-01-09, at b2b888f

I played the page in Chromium, and read each tablet back from its strokes. Over 658 random tablets, with made-up, ordinary and odd text, three widths, changes of letters and reloads, nothing broke SPEC.md's three rules. Practiced letters came first, each question had one right choice, no text was skipped or repeated, each tablet was saved once, and the headline and speed bars matched my own sums. I also tried touch, the keyboard, editing in the letters box, two tabs, erasing from the other tab, leaving and coming back, a real idle minute, full storage, odd Unicode and texts of up to 3.2 MB.

Below, *the cases' text* is "The lazy queen buried six jars of figs. The proud judge seized a bronze plow."

### Bugs

Both are small.

**1. The room that my letters leave can go to an ordinary letter, ahead of a hardly noticed one.**
- Input: with no progress, on a wide screen, paste "Hello world" and finish it without tapping. Progress says "You hardly notice a reversed L". Go on to the next tablet, type "p", and paste the cases' text.
- Right answer: the P of PROUD, the P of PLOW, the L of LAZY and the L of PLOW. The ticket and README.md both say that any room left is filled "with hardly noticed letters first". Those four can be targets together, as the ticket's case 2 shows.
- What it did: L was a target in 0 of 20 tries. The second pair went to letters that had never been missed, such as R or N. With the box empty, L was a target in 20 of 20.
- Made-up tablets do it too. Of those with room left and L in both directions, 16 of 20 flipped L with "p" in the box, and 21 of 21 with it empty.

**2. A very long text isn't kept through a reload, and the text that it replaced comes back.**
- Input: carve the cases' text. Then paste and carve 3.2 MB of prose, about the size of War and Peace, and reload before finishing a tablet. 2.7 million characters also fail to be kept, and 2.5 million are kept.
- Right answer: the long text's first tablet. README.md says that a new text replaces the last and goes on after a reload, and gives no limit. The browser has room, since the page does keep the 2.7 million once a tablet of them is finished.
- What it did: it said "Your changes couldn't be saved on this device." After the reload, "Tablet 1, from your own text" began THE LAZY QUEEN. With no earlier text, it was a made-up tablet.

### For the owner to decide

I saw each of these. README.md tells of all but the last, so they look deliberate.

- **A letter that I'm practicing can be on my tablet and not be flipped.** Type "q" and paste the cases' text: the card says "Practicing Q", and the Q of QUEEN is left alone, since no return line has a Q. The ticket says to flip it, and SPEC.md says to match by letter. This hits the rare letters hardest, and the ticket was about Q. Which rule should win?
- **Letters that can't be flipped use up my three.** With "oxyq", the card says "Practicing O, X and Y", none of which can be a target, and Q is ignored. Should they be skipped?
- **A new text drops my place in a long one without asking,** though "Use made-up sentences" asks. "Bring back the last text" then gives the new text, so the old one can't be had back.
- **A tablet with no questions can be skimmed.** Paste "The ox needs a rest. " 40 times over, and turn the ox every 0.7 seconds. The headline became "You read mirror writing at 1296 letters a minute".
- **An unconfirmed tablet can move the speed bars,** by pushing the oldest of the 20 out. One took them from 69 to 100. The last ticket keeps this, so it's listed only for its size.
- **A few characters are respelled, and not named.** "AT&T [sic] at 25ºC", typed with the ordinal sign º, is carved as "AT AND T (SIC) AT 25OC". The preview shows it.

## 2027-01-09, a second review, at 30f834d

The code hasn't changed since the review above, so I looked elsewhere, again in Chromium. I found nothing wrong in these:
- **Screens:** windows from 320 by 200 to 2560 by 1400, a phone turned after carving, and dark mode. Every letter of the open line could be hit.
- **Input:** double clicks and double taps on the ox, with and without reduced motion, a held Enter, digits typed in the paste dialog during the questions, and an input method in the letters box.
- **Saved work:** progress that's cut short, misshapen or in the oldest format, blocked storage, 5,000 saved tablets, and sorting the table.
- **Text and time:** a text with broken words, played through reloads that changed the stone's width, each step's delay with a 1 MB text, and a tab frozen for over a minute.

### Bugs

Both are small.

**1. In high-contrast mode, the tablet rings every sign, and the starting card rings none.**
- Input: turn on forced colors, as Windows' contrast themes do. I emulated `forced-colors: active`. Type "jz", paste the cases' text, and tap only the two Js.
- Right answer: just the two missed Zs are ringed, as README.md says, and so are the P and R of the card's sample.
- What it did: every sign, even a space, had a ring of the same color. A miss differed only in a ring of 2 pixels against 1, and the found Js looked like any other letter. The card said "like the two ringed here" with no ring on it. In Progress, the chart's key had the same black dot for all three directions, while its lines kept their colors.

**2. After progress is erased in another tab, Tablet 1 can be upside down.**
- Input: finish three tablets, and press "Next tablet, upside down". Open the page in a second tab, and erase the progress there. Go back to the first tab, and play the waiting tablet.
- Right answer: a mirrored tablet, as in the tab that erased. README.md says that the first three are mirrored, and this one hadn't been started.
- What it did: the card changed to "Tablet 1", but the return lines were still upside down. The result said both "Upside down, you read at 84% of your forward speed" and "Lines turn upside down after 2 more". It was saved as the first tablet, and Progress said "No mirrored line has been timed yet".

### For the owner to decide

I saw each of these. README.md rules none of them out.

- **On a wide screen, made-up tablets understate the return speed.** Their last line, often short, is always a return line, so the same turns and taps are spread over 45 letters against 52. I played 100 tablets at one pace both ways: 0.1 s a letter, 1 s a line and 0.5 s a tap. The result was under 100% of forward speed on 86 of them, with a median of 93% and a range of 76% to 106%. On a phone the median was 100%, and the range 82% to 121%. Should the two directions get about the same number of letters?
- **A choice that was on the last tablet is always the right one,** since no wrong choice may be. That gave away 101 of 480 questions on made-up tablets, and 73 of 480 on pasted prose. Choosing such a word, and otherwise guessing, confirmed 21 of 120 unread return speeds. README.md gives a lucky guess one in 16. Should those words not be asked either?
- **A reload during the questions wipes a wrong answer, and a second reading counts in place of the first.** Paste the cases' text, take 9 s a line, answer "I don't know", and reload. The same lines come back. Skimmed at 0.7 s a line and answered from memory, they gave a headline of 1058 letters a minute.
- **A reload forgets "Or have it mirrored".** Choose it for the next tablet of your own text. After a reload, that tablet is upside down, and the starting card has no way to choose again.
