# Reviews

Bugs 1 to 3 below have since been fixed, and the offer of a best now names its dropped words. The
other two gaps are under Limits in README.md.

## 9 January 2027, at 346abac

The built page was tried in Chromium, against a separate model of the README's rules.

- For 158 names, a random glowing path was traced, the vines were filled and replanted, and the name
  was moved twice. The copies, false starts, score and 18 costs all matched the model. Auntie always
  finished, and no dropped word was planted.
- 1,025 more moves, each undone, were checked for words that could have been kept. That found bug 2.
- Also tried: accents and punctuation in names, double clicks, a held Enter, Undo and Redo, bringing
  back a best, a frozen second tab, the browser's Back, whole and broken links, a friend's taps, five
  small screens, 152 copies of a name, a killed browser, and full storage, which found bug 1.

### Bugs

**1. With storage nearly full, starting another name destroys the design that was already saved.**
It takes something else to fill the site's storage, such as another page at the same host.

- Input: have a finished design for ARJUN, saved and open. Fill the site's localStorage with other
  keys, until 100 characters or fewer are free. Press "Another name", type Sam, and press "Begin" and
  "Choose for me". Reload.
- Right: ARJUN is still there, even if SAM can't be saved. README.md says "A name leaves the first
  screen only when the player confirms its removal."
- Seen: the first screen has only SAM, and ARJUN's words are nowhere in storage. The page did say
  "Your changes couldn't be saved on this device", but the change was saved and the older work was
  lost. Until the reload, the first screen still listed both names.

**2. Moving the name can lose a word that isn't in its way.** It happened in 1 of the 1,025 moves.
Undo brings the word back, but takes the move back too.

- Input: plant this design, whose words are in the order of "Next vine", from the thumb. Or open it
  by `localStorage.design = '"DEV-…"'`.

      DEV-DEED-WEDDED-BEADED-EDGED-JADED-FOLDED-DEDUCE-DECADE-GILDED-INDEED-DRIVER-DECIDE-EMBED-DEEP-AIDE-ELDER-SPEED-HIDDEN

  Press "Move the name". Pick Swirl 3 bead 6, Swirl 3 bead 5, and Lower right of the ring bead 3.
- Right: EMBED stays on Right of the ring, which the path doesn't use. README.md says "Moving the
  name keeps every word that isn't in its way, unless the new path needs it", and the screen promises
  the same. With ADORED and DIVA on the path's two vines, EMBED and all the words that were kept can
  be planted, and the page says "DEV appears exactly once", on the same three beads.
- Seen: the page picks ENVIED and GIVE for those two vines, and leaves Right of the ring bare.

### Known gaps, for the owner to decide

- **Some beads that could begin a name don't glow,** and it can be more than the 3% under Limits.
  For ANANTHARAMAN, 74 glow, and at least 8 more would work. Swirl 1 bead 5 is one, as the page itself
  agrees for `ANANTHARAMAN-----PLAZA-NOUGAT-MAHOUT-RANDOM-STREAM---PROVEN-NURSE-----`. Of 16 other
  names, one missed a single bead, and none was found to be wrongly refused.
- **"Bring it back" can put a dropped word on the hand, without saying so.** Take an old best, such
  as the sample with BEEF on the thumb. Replace BEEF, and get the same score or less. The old design
  stays the best, and the page offers it back, BEEF and all. The page replaces it only if you beat
  its score, since removing the design keeps the best.
- **A killed browser loses its latest saves,** as Limits says. Vines that were filled 8 seconds before
  the kill were bare again.

## 9 January 2027, a second review, at 4055dac

The built page was tried in Chromium, in the places that the review above didn't look. The code
hasn't changed since then, and its bugs and gaps weren't tried again.

- All 676 two-letter names, and 50 long, repetitive or awkward ones, such as ERERERERERER and
  ABDURRAZZAQ, were typed in. Only QU, UQ and twelve Qs were refused. The rest were each hidden,
  filled, moved and scored, and Auntie always finished. Their scores weren't checked against a model.
- Three tabs took turns at 1,500 random actions on three names, including Undo from one name to
  another, removals, reloads and bringing back a best. No design was lost or came back by itself, and
  the tabs always agreed.
- Names were moved onto their own beads from the other end, which found the bug.
- Also tried: Ctrl+Z, picking beads by keyboard, both sliders, which vine is under each bead, six
  small windows, dark mode, forced colors, 26 odd spellings, damaged saves, blocked storage, and 200
  saved names.

### Bug

**3. Moving the name onto its own beads, from the other end, is ignored without a word.** For 60
filled designs of 20 names, the reversed path glowed all the way in 40, and all 40 moves were ignored.

- Input: in a fresh browser, type Sam, and pick Swirl 1 bead 2, Swirl 2 bead 1 and Swirl 3 bead 1.
  Press "Move the name". Pick Swirl 3 bead 1 for the S, Swirl 2 bead 1 for the A, and Swirl 1 bead 2
  for the M. Each of them glows.
- Right: the S is on Swirl 3, and the M is on Swirl 1. README.md says that you pick the path, and
  "The page finds words that put its letters there." The same three picks in a fresh browser do that,
  with EMERGE, ABOUND and SIMPLY. SAM isn't the same from both ends, as ANNA is, so this is another
  hiding place. It's a much later one too: the page says that he reads 385 beads before the new S,
  and 197 before the old.
- Seen: the page goes back to "Plant the decoys", and says "SAM appears exactly once." The words are
  still ESCORT, AFFIRM and MARMOT, with the S on Swirl 1 and the M on Swirl 3. There's no warning, and
  nothing to undo.
- README.md calls two things proved that seem to rule this out: "Hiding a name along a path leaves
  just that copy", and that moving it "to where it's already hidden" changes nothing. Their claims
  allow the name to run either way along the path.
