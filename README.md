# Hidden in the Henna

At some weddings, the groom's name is hidden in the bride's henna for him to find. In this game you
hide a name among vines of real words, and plant false starts to keep a computer groom looking.

1. **Choose a hiding place.** Type a name, and pick its path across the hand, bead by bead. The page
   finds words that put its letters there.
2. **Plant the decoys.** Pick a vine, and then one of about 4,000 words for it. The list shows the
   false starts that each word would make, and warns of any that would repeat or lose the name.
3. **Send in the groom.** The henna darkens as he searches. Try to beat Auntie, who always takes the
   top word on the list. See where he lost his time, and change the words that earned least. Then
   copy a link, and let a friend be the groom.

For each name, your latest design and your best one are saved in the browser. The first screen lists
the names, and can remove a name's design.

It's written in Stet, whose pages are experimental. It has only been tried in Chromium, and needs
Node 22.15 or later to build.

    stet run --watch    # serves it at http://127.0.0.1:8080
    stet test           # runs the tests
    stet prove          # proves the claims
    stet release        # writes the site to site/dist

## The rules

- A path goes from bead to bead, either way along a vine or across the dots where two vines touch.
  It never uses a bead twice.
- The name has to appear along exactly one path. If there are more, all of them are marked on the
  hand and listed by their words. ANNA, read from both ends of the same beads, is one path.
- The groom reads vine by vine. At the name's first letter he tries each bead that joins it, follows
  the letters that fit, and backs out of dead ends. Each of those moves is a step.
- He knows the shape of the pattern, but only the letters that he has inspected.
- He searches six times, from each fingertip and from the wrist, and forgets everything in between.
  The score is all his steps, less those that he'd have taken if the name were alone on the hand.
- A **detour** begins when he reads the name's first letter on his round. It's all his steps after
  that, until he has backed out of that bead or finished the name, and it belongs to the vine where it
  began. A vine's **cost** is the steps of its detours over all six searches, less those of its
  detours with the name alone on the hand. It can be negative.

These are the rules for what the page tells you about his search:

- **The 18 costs always add up to exactly the score.**
- **Looking changes nothing:** no step, score, design, best or link, nor Auntie's target.
- **A friend who's still searching is shown none of it.** The report, "Where he lost his time", is
  offered only once the computer groom has finished. The sample's and a link's have no Change.
- The report lists the vines by cost, with ties in the order of "Next vine". Picking one marks just
  the beads of its detours, and Watch replays the longest of them, or the earliest on a tie. It plays
  at the chosen pace, and lingers on its first and last steps.
- In the report, a vine is drawn thicker and darker by thirds of the highest cost, and palest if it
  cost him nothing or less. The name is gold until a vine is picked.
- While the name is hidden just once, the selected vine says in how many searches he reads any of its
  beads on his round. A name that's in plain sight isn't hidden.
- "Last time" gives the vine's word and cost from when this tab last sent him into your own design
  for that name, even if you didn't watch to the end. It stays while the name is lost or repeated. A
  reload forgets it, and so does removing the design in any tab. No other cost shows while you plant.
- For the name's first letter, each glowing bead is shaded by the number of beads that come before it
  on his six rounds.
- Extra copies are numbered. Pointing at, focusing or tapping a number picks that copy out, and
  numbers its beads in order. With more than three copies, the list scrolls and says so.

The brief leaves some things open, and these are the choices that were made:

- The one path has to cross between vines. ROSE inside ROSES is a copy, but isn't hidden.
- A word can be used only once, and every vine needs one before the groom is sent in.
- A word that's being tried on the hand is the highlighted one, whether the mouse or the arrow keys
  moved last, and Enter plants it.
- A double click, a double tap or a held Enter plants one word, in one step of Undo.
- A name has 2 to 12 letters from A to Z. Accents, spaces, hyphens, dots and apostrophes are dropped.
- **The name's letters land on the beads that you picked, in the order that you picked them.** So
  turning it round on its own beads is a move like any other, unless it reads the same from both ends.
- **A move loses a word only if it couldn't have stayed along with those that did,** whatever words
  were picked for the path. Where two can't both stay, either may go. That search has no limit, and
  never gives up.
- All tabs show the same design, once it's saved. Undo and a half-traced path last only until a reload.
- The first screen warns of a broken link until that screen is left, by any way.

These are the rules for what's saved:

- **However full the storage is, work on one name never destroys another name's saved design.** A
  change that there's no room for stays in its tab, and can be played. The page warns of it until
  it's saved, which the next change or "Try again" does once there's room. Removing a design needs no
  room. If another tab changes or removes the same design meanwhile, that wins.
- Only a higher score replaces a name's best. After a tie, the page says that the earlier design is
  the one that's saved, and offers to bring it back.
- A name leaves the first screen only when the player confirms its removal. Its design then stays
  gone, whatever is reloaded, undone or done in another tab, and typing the name starts afresh. Its
  best is kept, and any result that offers it can bring it back. Every other name's design is kept.
- A removal empties Undo and Redo in every tab, and a tab that's planting decoys in that design goes
  to the first screen. If a tab was moving the name, finishing that path starts a new design.
- "Last time" is never saved. For a name that has a best, the number of its removals is, so that a
  tab that slept through one still forgets.
- **What people have saved or sent must always open, with the same score.** Designs, bests and links
  are kept as their words. So words may be added or dropped, though that can change Auntie's scores,
  but none is ever removed from words.txt, and the hand never changes. Put a new word in words.txt,
  and at the end of promised_words.txt too, so that a test guards it from then on.

## Dropped words

These twelve don't belong at a wedding:

AFFAIR, BEEF, FEUD, JINX, JINXED, LAGER, LAMENT, LONELY, TIPSY, UNWED, VEAL, WINE.

- **The page never offers a dropped word, and never picks one by itself.** The word list and its
  count, filling at random, the words for a hiding place and Auntie all do without them.
- **Every other word that fits a vine, and isn't on another, can still be found and planted there.**
  Only those exact words go, so TWINE stays. The name isn't checked against them.
- **A glowing bead always leads to a hidden name,** using only the words that remain.
- A design, a best or a link that already has a dropped word keeps it, and its score. It stays on its
  vine like any of the player's words, even when the name is moved or the bare vines are filled. It
  isn't on that vine's list, so once it's changed, only Undo or bringing back a best returns it.
- When the best that's offered has dropped words, the page names them just before "Bring it back", in
  the order of "Next vine". The best still comes back whole, with its score.

To drop another:

1. Add it in capitals to site/src/dropped_words.txt, and to the list above. **Leave it in words.txt
   and promised_words.txt,** or the saves and links that have it won't open.
2. Run `stet test`. It fails if the word is misspelled, or is in the first screen's sample
   (sample.stet), which then needs another. The search box's counts in dropping.tests go down, so
   update those, and any test that plants the word from the list or expects a list or an Auntie's
   score that it was part of. The tests in compatibility.tests must keep passing, with the same scores.
3. Run `stet release`.

## Limits

- The search for a hiding place is a quick one, so a bead may not glow although words could finish
  the name from it. For ANANTHARAMAN, 74 beads glow for the first letter, and 9 more would work, which
  is 12%. Swirl 1 bead 5 is one of them. Other names may miss more: for twelve As, 59 glow and 16 more
  would work, which is 27%. A name is refused if no bead glows, as QU is.
- A browser that's killed can lose its last minute of saves.
- If there's no room for a best, and another tab saves one before this one can, this tab saves no
  more bests until it's reloaded. It goes on warning, and nothing that was saved is lost.

## What's proved

Working out a puzzle's searches and its score is proved to end without a panic, so long as memory
lasts. The other proofs say that an answer is right, but not that one always comes.

The proofs cover the game's rules, and not the screens or saving, apart from the two marked app.stet.
That each screen uses these rules properly, and draws their answers, is only tested.

**The name appears once**

- **The count of copies is right.** For any letters, "exactly once" means that one path spells the
  name and no other does. "Isn't on the hand" means that none does, and a list of copies has each of
  them once (verdict.stet, trails.stet).
- **The letters are the player's words.** Each vine's beads spell its word from end to end, and a
  bare vine's are blank (design.stet, hand.stet).
- **Only a fair design can be scored.** The page scores only a `Puzzle`, which has a word on every
  vine and just one copy of the name, across at least two vines (puzzle.stet). Every word in a design
  is built in, fits its vine and is used once, even if it came from a link (design.stet).
- **Extra copies are pointed out.** The designer's picture has a line along every copy, and marks
  each of its beads, as a repeat if there's more than one copy. It marks the other beads of every
  false start as decoys, and points out nothing else (picture.stet). The false starts are all the
  trails that begin the name and can't go on, once each and longest first (trails.stet).
- **The word list tells the truth.** It has every built-in word that fits the vine, isn't on another
  and isn't dropped, and no other word. A word's copies, and the false starts through its vine, are
  those that the design would have once it was planted. Words that leave the name hidden come first,
  and of those, the ones whose false starts have the most letters in all (choices.stet). The screen
  shows the first 60 that match what's typed, and that part isn't proved.

**The groom knows only what he has inspected**

- **He doesn't cheat, at any step.** If two designs agree on the beads that he has inspected so far,
  he has taken the same steps on both, and picks the same bead next or stops on both. So letters that
  he never inspects change nothing (search_proofs.stet). He remembers only beads that he has stepped
  to (groom.stet).
- **He doesn't miss the name.** Every search ends. If a copy starts on a bead in his round, he finds
  one, and stops on the step that completes it (search.stet). Each round on the hand has every bead,
  so all six searches of a puzzle end on its path, with the decoys or without (puzzle.stet).

**The score is a total over fixed starts**

- **The score** adds up the steps of one fresh search from each of six starts, less those of the same
  search with only the name on the hand (puzzle.stet). The starts are on six different vines, and
  don't depend on the design (hand.stet).
- **The replay** plays those searches in turn, and its running score counts just the ones that are
  over. It ends on the same score that's compared with Auntie's and the saved best (replay.stet).

**Where he lost his time**

- **The 18 costs add up to exactly the score,** for every puzzle, and each is listed with its vine's
  word (costs.stet). That's because every step off his round is counted in a detour (detours.stet),
  and he gets just as far along his round with the decoys as without (puzzle.stet). Which vine each
  step is charged to is only tested.
- **Each detour that's found is a real one.** It opens on a bead of his round where he starts a trail,
  and has all his steps until that trail is gone or his search ends (detours.stet).
- **The report** is in order of cost, and then of vine. Of the detours that are listed for a vine, the
  longest is chosen, and the earliest on a tie (costs.stet), and just their beads are marked
  (picture.stet). That those are the vine's own detours, in order, is only tested.
- **Picking out a copy** marks just its beads, and leaves the other marks and lines (picture.stet).
- **"Last time"** is recorded only by sending in the groom (app.stet). Forgetting it is only tested.

**The helpers**

- **Filling at random** keeps the words that you chose, and never adds or removes a copy. Hiding a
  name along a path leaves just that copy, with its letters on the beads in the order that they were
  picked. The page checks the copies on every call, and it's proved that it never uses words that fail
  the check (hiding.stet). That it finds words that pass is only tested.
- **Moving the name loses no word that could have stayed.** No design that hides the name along that
  path, without a newly picked dropped word, keeps all the words that stayed on their vines and one
  more (hiding.stet, fitting.stet). That a move is quick is only tested.
- **Moving the name to where it's already hidden,** with each letter on the same bead, changes nothing
  (hiding.stet). Planting or removing a word leaves the other vines alone (design.stet).
- **No dropped word is picked.** Filling at random, hiding or moving a name, and Auntie's turn at a
  vine leave a dropped word only on a vine that already had it (hiding.stet, auntie.stet). Her hiding
  place has none. Reading the dropped words from their file is only tested.
- **A friend's taps** only ever trace a fair path that spells the start of the name, and a tap that
  would carry it on is always taken (tapping.stet).
- **Removing a design** is never begun until the player has answered yes to a question (app.stet).
  That the question names that design, and that nothing else is lost, is only tested.

## What's only tested

- Which beads touch on the hand and where they're drawn, that the starts are the fingertips and the
  wrist, and the order of each round.
- What it means for two beads to be joined, and for two trails to be the same path. The code and the
  claims share those two definitions.
- Looking a word up in the built-in list, which the claims about words use, and that the list has no
  word twice.
- The groom's exact steps, and so what the score counts as one. They're compared with a recursive
  model on generated letters, on a small ladder and from all six starts on the hand. The score is
  compared with that model's on generated puzzles, and the sample's figures were checked against a
  separate program.
- That decoys never save him steps, so a score is never negative. That's tried on the same ladder,
  hand and puzzles.
- Each vine's cost, which is compared with that model's on generated puzzles. How often he reaches a
  vine, which is compared with a count along his rounds, and a bead's figure, for three beads.
- That looking at the report changes nothing, that a friend sees none of it early, and the steps that
  Watch plays.
- That words are found for all sorts of names, that filling at random leaves no vine bare, and that a
  glowing bead always leads somewhere, and is found quickly.
- That a bead doesn't glow if only a dropped word could serve it, and that the words that remain
  keep their order where they tie on the list.
- That the offer of a best names its dropped words.
- Auntie's design, and how the henna darkens.
- That no promised word is lost, that the hand is unchanged, and that links and saves from January
  2027 open with the same score, even with dropped words (compatibility.tests).
- That a click, a tap or Enter plants just the word that was picked. A double tap on a very slow
  phone was only tried by hand.
- Everything that's drawn, and saving, removing, links and undo. Page tests read these back, and try
  two tabs on the same designs and the same bests, with one of them left waiting on each screen.
- That nearly full storage loses no saved design. Random sessions in one tab and two fill and empty
  Chromium's real storage, and check what's saved after every step (full_storage.tests).

## The code

It's all in site/src. These files have the rules, and no vars or views:

| Files | What they have |
|-|-|
| pattern, hand | Beads, vines and touches, and their places on the hand |
| trails, verdict | Tracing a name, and counting its copies |
| groom, search, replay | His thinking, the score, and playing it back |
| detours, costs, reach, shade | Where he lost his time, how soon he gets to a place, and how that's shaded |
| name, words, design, puzzle, code | What the player makes, and its form as text |
| hiding, fitting, choices, auntie, tapping | Finding and ranking words, the rival, and a friend's search |

studio, desk, drafts, records, last_time and sharing have the state. drafts has the designs that are
saved, and desk adds the changes that are waiting for room. picture says what the hand shows, board
and ornaments draw it, and screens/ has the screens. attention follows the pointer and the focus.
plain_groom.tests and plain_move.tests have the models that the groom and a move are tested against.
proofs/found, at the project's top, is written by `stet prove` to save long searches.

The page uses Stet's look, icons, combobox, dialog, toasts, tooltips, shortcuts and undo. It leaves
out two parts that might have fitted:

- extra/data_table, since the six searches are a chart of growing bars in a fixed order, with nothing
  to sort or filter. The report's 18 vines are buttons in a fixed order too, set in two columns so
  that they fit beside the hand.
- extra/zoomable, since the whole hand has to stay in view, and its double-click to zoom would clash
  with tapping a letter twice to back out. The browser's own pinch zoom is left on.
