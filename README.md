# Hidden in the Henna

At some weddings, the groom's name is hidden in the bride's henna for him to find. In this game you
hide a name among vines of real words, and plant false starts to keep a computer groom looking.

1. **Choose a hiding place.** Type a name, and pick its path across the hand, bead by bead. The page
   finds words that put its letters there.
2. **Plant the decoys.** Pick a vine, and then one of about 4,000 words for it. The list shows the
   false starts that each word would make, and warns of any that would repeat or lose the name.
3. **Send in the groom.** The henna darkens as he searches. Try to beat Auntie, who always takes the
   top word on the list. Then copy a link, and let a friend be the groom.

The design, and your best one for each name, are saved in the browser.

It's written in Stet, whose pages are experimental. It has only been tried in Chromium, and needs
Node 22.15 or later to build.

    stet run --watch    # serves it at http://127.0.0.1:8080
    stet test           # runs the tests
    stet prove          # proves the claims
    stet release        # writes the site to site/dist

## The rules

- A path goes from bead to bead, either way along a vine or across the dots where two vines touch.
  It never uses a bead twice.
- The name has to appear along exactly one path. If there are more, all of them are marked on the
  hand and listed by their words.
- The groom reads vine by vine. At the name's first letter he tries each bead that joins it, follows
  the letters that fit, and backs out of dead ends. Each of those moves is a step.
- He knows the shape of the pattern, but only the letters that he has inspected.
- He searches six times, from each fingertip and from the wrist, and forgets everything in between.
  The score is all his steps, less those that he'd have taken if the name were alone on the hand.

The brief leaves some things open, and these are the choices that were made:

- The one path has to cross between vines. ROSE inside ROSES is a copy, but isn't hidden.
- A name such as ANNA reads from both ends of the same beads, and that counts as one path.
- A word can be used only once, and every vine needs one before the groom is sent in.
- A name has 2 to 12 letters from A to Z. Accents, spaces, hyphens, dots and apostrophes are dropped.
- The search for a hiding place is cut short for the sake of speed. So for an awkward name, a bead
  may not glow although some words could have finished the name from it.

## What's proved

The proofs are about calls that return. That a search always ends is only tested.

- **The count of copies is right.** For any letters, "exactly once" means that one path spells the
  name and no other does. "Isn't on the hand" means that none does, and a list of copies has each of
  them once (verdict.stet, trails.stet).
- **Only a fair design can be scored.** The page scores only a `Puzzle`, which has a word on every
  vine and just one copy of the name, across at least two vines (puzzle.stet). Every word in a design
  is built in, fits its vine and is used once, even if it came from a link (design.stet).
- **The groom doesn't cheat.** Changing any letters that he never inspects leaves every one of his
  steps the same (search_proofs.stet), and he remembers only beads that he has stepped to.
- **He doesn't miss the name.** If a copy starts on a bead in his round, he doesn't give up, and what
  he finds does spell the name (search.stet).
- **Filling at random** keeps the words that you chose, and never adds or removes a copy. Hiding a
  name along a path leaves just that copy. Both rules are checked on every call, and what's proved is
  that no result gets past the check (hiding.stet).
- **A friend's taps** only ever trace a fair path that spells the start of the name (tapping.stet).

## What's only tested

- Which beads touch on the hand, that each round has every bead, and that a design's words are laid
  on the right beads.
- Looking a word up in the built-in list, and checking its length, which the claims about words use.
- The groom's exact steps, which are compared with a recursive model on generated designs.
- The score, and that decoys never save him steps. The sample's figures were checked against a
  separate program.
- That words are found for all sorts of names, and that a glowing bead always leads somewhere.
- The false starts, the order of the word list, and Auntie.
- Everything that's drawn, and saving, links and undo. Page tests read these back.

## The code

It's all in site/src. These files have the rules, and no vars or views:

| Files | What they have |
|-|-|
| pattern, hand | Beads, vines and touches, and their places on the hand |
| trails, verdict | Tracing a name, and counting its copies |
| groom, search, replay | His thinking, the score, and playing it back |
| name, words, design, puzzle, code | What the player makes, and its form as text |
| hiding, choices, auntie, tapping | Finding and ranking words, the rival, and a friend's search |

studio, records and sharing have the state. picture says what the hand shows, board and ornaments
draw it, and screens/ has the screens.

The page uses Stet's look, icons, combobox, dialog, toasts, tooltips, shortcuts and undo. It leaves
out two parts that might have fitted:

- extra/data_table, since the six searches are a chart of growing bars in a fixed order, with nothing
  to sort or filter.
- extra/zoomable, since the whole hand has to stay in view, and its double-click to zoom would clash
  with tapping a letter twice to back out. The browser's own pinch zoom is left on.
