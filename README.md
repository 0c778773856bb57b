# Hidden in the Henna

At some weddings, the groom's name is hidden in the bride's henna for him to find. In this game you
hide a name among real words on a drawing of a hand, and try to keep a computer groom looking for
it.

The hand has 18 **vines**, and each is a string of four to six **beads**. You plant a word on a
vine, with one letter on each bead. The name lies along a **path** of beads, which crosses from one
vine to another where they touch. Any path that spells the name is a **copy** of it, and there must
be just one. The other words are decoys, which make **false starts** that begin the name and lead
nowhere.

The groom searches six times, from each fingertip and from the wrist. Each time he reads the beads
in a fixed order, which is his **round**, and leaves it to follow anything that begins like the
name. Your **score** is the number of steps that the decoys cost him. Your rival is **Auntie**, who
always takes the top word on the list. When you've finished, a link lets a friend be the groom.

## Running it

The game is a web page with no server, and saves your work in the browser. It's written in Stet,
whose pages are experimental, and has only been tried in Chromium. You need Stet, and Node 22.15 or
later. Run these commands in this folder:

    stet run --watch    # serves the game at http://127.0.0.1:8080
    stet test           # runs the tests, some of which need Chromium
    stet prove          # proves the claims
    stet release        # writes the site to site/dist

### A first game

Start in a browser that has no design for Sam.

1. Type Sam, and press "Begin". The beads that can take the S glow.
2. Pick the bead on the palm that's just to the right of the thumb's lowest bead. Pointing at it
   shows "He reads 175 beads before this one".
3. Pick the thumb's lowest bead for the A, and the next one up the thumb for the M. The page plants
   RINGS and MAMA to put those letters there, and says "SAM appears exactly once."
4. Click the search box, and press Enter 16 times. Each press plants the top word on the list, and
   goes on to the next bare vine. The page now counts 50 false starts.
5. Press "Send in the groom", and watch the henna darken, or skip to the end. You score **317**, and
   Auntie scores 363.
6. Press "Where he lost his time". This report says that GRASSY cost him 60 steps and RINGS none. To
   catch Auntie, change the words that earned least, or move the name.

## What's proved

Stet proves the claims in the code for every input. Working out a finished design's searches and
score is proved to end without a panic, so long as memory lasts. The other proofs say that an answer
is right, but not that one always comes. The files with the claims are named in parentheses.

- **The count of copies is right.** "Exactly once" means that one path spells the name and no other
  does, "isn't on the hand" means that none does, and a list has each copy once (verdict, trails).
- **The letters are the player's words.** A vine's beads spell its word, and a bare vine's are
  blank. Every word is built in, fits its vine and is used once, even if it came from a link.
  Planting or removing one leaves the other vines alone (design, hand).
- **Only a fair design can be scored.** It has a word on every vine, and just one copy of the name,
  across at least two vines (puzzle).
- **Copies and false starts are pointed out, and nothing else is.** The designer's picture has a
  line along every copy, and marks its beads, as repeats if there are several. It marks the other
  beads of every false start as decoys. Picking out a copy marks just its beads (picture). Every
  false start is found once, with the longest first (trails).
- **The word list tells the truth.** It has just the built-in words that fit the vine, aren't on
  another and aren't dropped. Each comes with the copies, and the false starts through its vine,
  that planting it would leave. Words that leave the name hidden come first, and of those, the ones
  whose false starts have the most letters in all (choices).
- **The groom doesn't cheat.** If two designs agree on the beads that he has inspected so far, he
  has taken the same steps on both, and picks the same bead next or stops on both (search_proofs).
  He remembers only beads that he has stepped to (groom).
- **He doesn't miss the name.** All six searches end on the step that completes it, with the decoys
  or without (search, puzzle).
- **The score is a total over fixed starts.** It adds up a fresh search from each of six different
  vines, less the same searches with the name alone on the hand (puzzle, hand). The replay plays
  them in turn, counts just those that are over, and ends on that score (replay).
- **The 18 vines' costs add up to exactly the score.** The report has each with its word, in order
  of cost and then of vine (costs). Each detour that's found opens on his round, and has all his
  steps until that trail is gone or the search ends (detours). Of those listed for a vine, the
  longest is chosen, or the earliest on a tie, and just their beads are marked (costs, picture).
- **Hiding or moving the name leaves just one copy,** with its letters on the beads in the order
  that they were picked. Moving it to where it's already hidden changes nothing (hiding). **Filling
  at random** keeps your words, and never adds or removes a copy (filling). Both check the copies on
  every call, and are proved never to use words that fail the check.
- **A move loses no word that could have stayed.** No design that hides the name along that path,
  without a newly picked dropped word, keeps all the words that stayed and one more (hiding,
  fitting).
- **No dropped word is picked.** Filling, hiding, moving and Auntie leave one only on a vine that
  already had it (filling, hiding, auntie).
- **A friend's taps** only ever trace the start of the name along a fair path, and a tap that would
  carry it on is always taken (tapping).
- **A removal is never begun until the player has answered yes** to a question, and only sending in
  the groom records "Last time" (app).

## What's only tested

- **The screens are only tested.** Page tests read back what each one draws, and check that it uses
  the proved rules properly. That covers searching the word list, the steps that Watch plays, how
  the henna darkens, and what the report keeps from a friend. It also covers clicks, taps and keys,
  though a double tap on a very slow phone was only tried by hand.
- **Saving, bests, links and Undo are only tested.** So is the rest of removing, such as asking
  about the right name and forgetting "Last time". Random sessions try designs in two tabs, and fill
  and empty Chromium's real storage. Links and saves from January 2027 have to open with the same
  scores.
- **The groom's exact steps** are compared with a plain recursive model, on generated letters and
  designs. So are the score, the detours and the vine that each belongs to. Generated designs also
  check that a score is never negative. The sample's figures came from a separate program. How often
  he reaches a vine is compared with a count along his rounds, and a bead's figure is checked for
  three.
- **Finding words** is tried on all sorts of names. The tests check that a glowing bead leads to a
  hidden name without a dropped word, that filling leaves no vine bare, and that glowing and moving
  are quick. They also check Auntie's designs, and the order of words that tie on the list.
- **The proofs take some things as given, which tests check.** Those are where the beads and the
  starts are, which beads touch, and the order of each round. They include what it means for two
  beads to be joined or two paths to be the same, reading the lists of words, and looking a word up.

## The rules

### What must always hold

- The groom is sent in only when every vine has a word, no word is used twice, and the name has just
  one copy. That copy crosses between vines, so ROSE inside ROSES isn't hidden.
- He knows the shape of the pattern, but only the letters that he has inspected in this search.
- The 18 costs add up to exactly the score.
- Looking at the report changes no step, score, design, best or link, nor Auntie's target. It's
  offered only once he has finished, so a friend who's still searching is shown none of it.
- A glowing bead always leads to a hidden name. The letters land on the beads in the order that you
  picked them, so turning the name round is a move, unless it reads the same from both ends.
- A move loses a word only if it couldn't have stayed along with those that did, whatever words were
  picked for the path. Where two can't both stay, either may go. That search never gives up.
- The page never offers, counts or picks a dropped word. Every other word that fits a vine, and
  isn't on another, can be found and planted there.
- However full the storage is, work on one name never destroys another name's saved design. A name
  leaves the first screen only when the player confirms its removal.
- What people have saved or sent always opens, with the same score. Designs, bests and links are
  kept as their words, so none is ever removed from words.txt, and the hand never changes.

### Hiding and planting

- A name has 2 to 12 letters from A to Z. Accents, spaces, hyphens, dots and apostrophes are left
  out.
- A path goes either way along a vine, or across the dots where two vines touch. It never uses a
  bead twice. ANNA, read from both ends of the same beads, is one path.
- For the first letter, each glowing bead is shaded by how many come before it on his six rounds.
- There are about 4,000 words. The list shows the first 60 that match what's typed, with the false
  starts that each would make, and warns of any that would repeat or lose the name.
- The highlighted word is the one that's tried on the hand, whether the mouse or the arrow keys
  moved last. Enter plants it. A double click, a double tap or a held Enter plants one word, in one
  step of Undo.
- Extra copies are marked on the hand, numbered, and listed by their words. Pointing at, focusing or
  tapping a number picks that copy out, and numbers its beads. A list of more than three scrolls,
  and says so.
- While the name is hidden, the selected vine says in how many searches his round reaches it.
- "Last time" gives the vine's word and cost from when this tab last sent him into your own design
  for that name, even if you didn't watch to the end. It stays while the name is lost or repeated.
  No other cost shows while you plant.

### The search and the report

- He reads vine by vine. At the name's first letter he tries each bead that joins it, follows the
  letters that fit, and backs out of dead ends. Each of those moves is a step.
- A **detour** begins when he reads the first letter on his round. It's all his steps after that,
  until he has backed out of that bead or finished the name, and it belongs to the vine where it
  began.
- The score is all his steps in the six searches, less those that he'd have taken with the name
  alone on the hand. A vine's **cost** is the same for just the steps of its detours, and can be
  negative.
- The report lists the vines by cost, with ties in the order of "Next vine". It draws them thicker
  and darker by thirds of the highest cost, and palest if they cost nothing or less.
- The name is gold until a vine is picked, which marks just the beads of its detours. Watch replays
  the longest, or the earliest on a tie, at the chosen pace, and lingers on its first and last
  steps. Only your own design has Change.

### Saving

- Each name has its latest design and its best one. All tabs show the same design, once it's saved.
  Undo, a half-traced path and "Last time" last only until a reload.
- A change that there's no room for stays in its tab, and can be played. The page warns of it until
  it's saved, which the next change or "Try again" does once there's room. If another tab changes or
  removes the same design meanwhile, that wins.
- Only a higher score replaces a best. After a tie, the page says that the earlier design is the one
  that's saved. When it offers a best back, it names any dropped words just before "Bring it back",
  in the order of "Next vine".
- Removing a design needs no room. It stays gone, whatever is reloaded, undone or done in another
  tab, and typing the name starts afresh. Its best is kept, and can still be brought back.
- A removal empties Undo and Redo, and forgets that name's "Last time", in every tab. A tab that
  slept finds out from a saved count of removals, which only a name with a best has. A tab that's
  planting in that design goes to the first screen, and one that finishes moving its name starts a
  new design.
- The first screen warns of a broken link until that screen is left, by any way.

## Dropped words

These twelve don't belong at a wedding, so they've been **dropped** from the word list:

AFFAIR, BEEF, FEUD, JINX, JINXED, LAGER, LAMENT, LONELY, TIPSY, UNWED, VEAL, WINE.

Only those exact words go, so TWINE stays, and the name isn't checked against them. A design that
already has one keeps it like any of the player's words, even through a move or a fill. Once it's
changed, only Undo or bringing back a best returns it.

To drop another:

1. Add it in capitals to site/src/dropped_words.txt, and to the list above. **Leave it in words.txt
   and promised_words.txt,** or the saves and links that have it won't open.
2. Run `stet test`. It fails if the word is misspelled, or is in the first screen's sample
   (sample.stet), which then needs another. The search box's counts in dropping.tests go down, so
   update those, and any test that expects a list, picked words or an Auntie's score that the word
   had a part in. That may include the first game above. The tests in compatibility.tests must keep
   passing, with the same scores.
3. Run `stet release`.

To add a word, put it in words.txt, and at the end of promised_words.txt so that a test guards it
from then on. That can change the same lists and scores.

## Limits

- The search for a hiding place is a quick one, so a bead may not glow although words could finish
  the name from it. For ANANTHARAMAN, 74 beads glow for the first letter, and 9 more would work,
  which is 12%. Swirl 1 bead 5 is one of them. Other names may miss more: for twelve As, 59 glow and
  16 more would work, which is 27%. A name is refused if no bead glows, as QU is.
- A browser that's killed can lose its last minute of saves.
- If there's no room for a best, and another tab saves one before this one can, this tab saves no
  more bests until it's reloaded. It goes on warning, and nothing that was saved is lost.

## The code

The code is in site/src. These files have the rules, and no vars or views:

| Files | What they have |
|-|-|
| pattern, hand | Beads, vines and touches, and their places on the hand |
| trails, verdict | Tracing a name, and counting its copies |
| name, words, design, puzzle, code, sample | What the player makes, and its form as text |
| glowing, path_words | The quick search for where a name can go, and for a path's words |
| hiding, fitting | The full search, which hides or moves the name round the player's words |
| filling, choices, auntie | Filling at random, ranking the word list, and the rival |
| groom, search, search_proofs, replay, tapping | His search and its score, and a friend's search |
| detours, costs, reach, shade | Where he lost his time, and how soon he gets to a place |
| picture, shapes, point, attention | What the hand shows, and what the player is pointing at |

These have the state. Each calls only those below it:

| File | What it has |
|-|-|
| studio | The screen that's showing, and the player's actions |
| saving | Trying refused saves again, and the warning |
| desk | This tab's designs, including the changes that are waiting for room |
| drafts | The designs that the browser has saved |
| history | Undo and Redo |
| last_time | Each vine's cost from the last search |
| records | The saved bests, and the counts of removals |
| sharing | The link in the page's address |

The file app picks one of the screens in screens/, where playback serves both the six searches and
Watch. The files board, ornaments and parts draw the hand and the shared pieces. site/style.css
names the colors, and lists the shared style sheets before each screen's own.

A file's tests are beside it. Those that span several files are named for their subject: moving,
removing, dropping, full_storage and compatibility. test_helpers/ has the steps, designs and random
sessions that they share. It also has plain_groom and plain_move, the slow models that the groom and
a move are tested against. Those and the spec functions must stay separate from the code that they
check. At the project's top, `stet prove` writes proofs/found, and `stet accept` writes saved/.

The page uses Stet's look, icons, combobox, dialog, toasts, tooltips, shortcuts and undo. It leaves
out extra/data_table, since the six searches are a chart and the report's vines are buttons, both in
a fixed order. It leaves out extra/zoomable, since the whole hand has to stay in view, and its
double-click would clash with tapping a letter twice to back out.
