# Bobbin Among the Pins

A game of making lace, in HTML and SVG. Swing a bobbin down the pillow, whip its thread round the
pins, and take it over or under the threads that you've already laid. Then pull the pins, and see
what holds. There are six patterns, and you can prick your own and swap them. Each piece can be
worked round into a doily and saved as a picture, flaws and all.

## Playing

The game is written in Stet, whose pages are experimental. It has only been tried in Chromium.

    stet run --watch    # serves the page, and needs Node 22.15 or later
    stet test --scripts # the scripts need Python 3
    stet prove

| To | Keys | Mouse | Finger or pen |
|-|-|-|-|
| Start a run | ↓ or S | **Let go** | Touch the pillow |
| Swing | Hold ← → or A D | Point where it should go | Lead it along the pillow |
| Go over, and not under | Hold Space, ↑ or W | Hold the button | Hold the pad, a second touch or a lift key |
| Pause | Esc | Leave the window | Leave the window |

In any window of at least 320 by 320, the pillow is at least 200 pixels wide and fits whole, with no
scrolling sideways. On a split screen, the panel and the title go below it.

A pen that hovers does nothing. The only pen that's been tried is Chromium's simulated one.

Follow the dots, pass outside the pin that has the arrow, and then cut back. **Show me** lays a
thread for you, and **Gentle** slows the game. A piece earns a star for each third of its crossings
that's as asked, and one that wasn't asked for counts against it. The first crossing that's made
within two rows of a mark answers it, even if it's the wrong way up, and a second try is "Not asked
for".

The browser keeps the best stars that you've earned without help. A finished piece is replaced
without a question, even if its picture wasn't saved, and so is a first thread that's still running.

An "over" or "under" label sits on each crossing that's still to make, until the bobbin is two rows
below its mark. It slides aside as the bobbin comes near, or down from another label, and a line
then ties it to its place. A crossing that's the wrong way up, or not asked for, keeps a ring where
it was made until the next piece, but not in the doily. No button or hint covers a resting bobbin.

The *next* label is larger and has the glow, and Twist's hint goes by it. It's the highest that a
crossing could answer, or, of several within two rows of the bobbin, the one on the nearest thread.
Two threads swap sides and back by turns, so after a missed or extra crossing it may skip a label.

**The limit of the labels.** They go by where a crossing is made. But it may slide as its thread
swings on, and is scored where it ends up. So one that slides into or out of a mark's two rows can
be scored against a label that wasn't the next, or that had gone. And where two laid threads are
less than a quarter of a column apart, the next label may be for the one that isn't crossed first.

## Coming back

The browser keeps one piece, and the page opens on it, still and silent. That's the piece that you
last chose or worked, even if it wasn't begun or its pins are out. One that had help still keeps no
stars. A thread that was running comes back paused, with its crossings, since a reload mustn't be a
way to undo one.

The browser asks before you leave a half-made piece only if it hasn't kept it, as when its storage
is full or turned off. A failed save erases that tab's older copy, so that neither a piece that
you've left nor one that's short of crossings comes back.

A piece is saved when it's begun, let go, helped or paused, when a running page is left, at each
crossing and tie-off, and as its pins are pulled. So a tab that's killed without warning has its
bobbin back at the last of those.

A whole browser that's killed keeps whatever was saved more than five seconds before: the piece,
stars, patterns, pace and sound. For a moment after it's opened again, it may show something older.
A browser that has IndexedDB turned off can lose a minute of saves.

Every other copy of the page, in a tab or reached by Back, shows each save, still and silent. If it
had missed one, the next thing that you do to its piece only shows the newer. A question about
leaving the older is withdrawn. Only opening or closing a copy changes nothing.

A half-made piece that the browser couldn't keep gives way to another copy's only after a yes. After
**Stay**, its next save replaces the other, as the question says. No copy can show a step that
wasn't stored, so after a failed save another tab still has the piece as it was before that.

If the stored piece is damaged, the page says so once, erases it, and opens on a fresh Twist.

## Patterns of your own

**Prick your own** opens a card of holes, with columns A to M and rows 0 to 12. A pattern has two to
six threads, worked in the order drawn. Each runs from row 0 to row 12, and each pick is at least
two rows below the last, no more columns aside than rows down, and never in row 11. A hole where a
thread turns gets a pin, and one that it runs straight through is dropped.

Click or tap a bright hole to pick it. Or move by the arrow keys, pick by Enter or Space, and take a
pick back by Backspace. A mirror image goes after the finished threads. As the card says, a filled
ring marks a crossing where the later thread goes over, and a hollow one where it goes under.

A pattern can't be kept while any of these is so. The card gives the first, and marks its threads.

1. It has fewer than two threads, or one is unfinished.
2. Two threads share a start or an end, run along each other, or pass a shared pin on the same side.
3. A thread passes a pin that isn't its own by less than half a column, along that pin's row.
4. A thread crosses two different threads less than half a column apart.
5. Worked as asked, it wouldn't hold in one piece.
6. It's too tight for **Show me** to work.

Reason 3 takes a thread straight from hole to hole. Reason 4 takes the crossings where the card
shows them, with each thread round the outside of its pins. For reason 6, the page rehearses **Show
me** out of sight, with its usual swing and then with a steadier hand. That refuses about one random
pattern in a hundred, and three in a hundred of those with six threads.

A name has 1 to 20 characters once trimmed, and differs from every other pattern's, ignoring case.
An accented letter or an emoji is one character. The browser keeps up to 24 patterns, which follow
Spider in the order first kept. Each is rehearsed again on every visit before it's listed, which
takes about five seconds for 24 large ones. A stored one that's damaged, or that the card wouldn't
keep, is left out, though it isn't erased.

The pencil on a pattern's picture opens it, to change, share or delete. Renaming it keeps its stars,
and changing its threads clears them. The card asks before it deletes a pattern, or closes with
anything unkept on it, such as a link's pattern.

**Keep it** stores only what was changed on the card, so another tab's new name or threads stay, and
its stars with its threads. If both have changed the threads, differently, it asks first, and
**Stay** stores nothing. If both have changed the name, the later wins. A pattern that another tab
has deleted is kept afresh, as the card shows it.

Opening the card pauses a run, and the game's keys do nothing while it's open. A piece goes on as it
began, on this visit or a later one, even if its pattern is changed or deleted. Its stars are kept
only if that pattern still has the same threads. **Start again** and **Try again** take the pattern
as it now is, or Twist if it's gone. Early in a visit, they wait for it to be rehearsed.

A kept pattern has a link, which holds its name and threads after the `#`. Opening that shows them
on the card, and keeps nothing. A damaged link says so.

## Left as they are

The owner has settled that these stay.

- A failed save erases that tab's older copy.
- A bobbin that grazes a knot can cross twice.
- Stars go by crossings alone, so a piece that misses a pin can earn three and still sag.
- By touch, a visit's first notes can come late.
- Three threads can meet at one point, and their crossings there are taken in whichever order they
  fall.

## The rules

The proofs cover the game's records of wraps, crossings and scores, so long as the code doesn't
crash or hang. Where the threads lie, what the page draws, and what the browser keeps are only
tested.

No proof covers a full store or a killed browser. A failed save erases the threads that were stored,
and a kill can undo the last five seconds.

**A thread unwraps from pins in exactly the reverse order that it wrapped them.**

- Proved: in a thread's whole history, each unwrap is of the newest wrap that was still on. Nothing
  that's done to a piece rewrites that history. Below its newest knot, the moving thread bends at
  just the wraps that are still on, in their order.
- Only tested: that it catches and lets go at the right moments, never lies inside a pin, and never
  jumps across a pin or another thread's knot; and that its bobbin never comes down through a pin.
  To a thread, a pin has a width but no height, so one that's nearly level can pass beneath the
  drawing of its head.

**Every crossing records one thread above and one below, permanently.** A crossing may slide while
its thread is swinging, but it can't slide off. If you swing back so that it would, the thread knots
there and may cross a second time. Threads that only touch don't cross. But a bobbin that passes
within a hair of another thread's knot can be pushed out round it, which crosses that thread twice.

- Proved: a crossing has two different threads, and the moving one is above just if it was lifted.
  Nothing that's done to a piece changes or removes a crossing, moves a laid thread, undoes a knot,
  or moves or unwraps anything above one.
- Proved: as a bobbin moves, each new place where its thread is found to cross another gets one
  record, and nothing else does.
- Only tested: finding those places; that a thread knots before a crossing slides off; that a new
  crossing of two threads comes below their older ones, which is how each keeps its record; and
  that it's drawn the right way up.

**There's no undo, only a fresh piece.** Four controls throw a piece away: a pattern's button,
**Start again**, and the doily's **Try again** and **On to**. The page asks first if the piece is
half made, which it is from when its first thread is tied off until its pins are out.

- Checked by the compiler: no other view, key or timer calls `game.start_over`, and only that and
  the page's opening make a new piece, apart from a rehearsal's. A stored one reaches the pillow
  only as the page opens, or catches up with another copy. Only bench.stet can replace the piece.
  Other files change it just by its own methods, which undo nothing.
- Proved, on Stet's experimental model of a page: those controls leave a piece only after finding
  that it isn't half made, or getting a yes. One that has a crossing counts as half made until its
  pins are out.
- Only tested: that a laid thread with no crossing yet is asked about too, the browser's question,
  that a reload undoes no crossing, that the other controls leave the piece as it was, and the short
  functions of bench.stet.

**Every thread that's been laid comes back exactly as it lay.**

- Proved: a piece's stored text reads back as that very piece, with its threads, crossings, pattern
  and help. No stored text, even a damaged one, can give a thread that unwrapped out of order.
- Only tested: that the page saves at the right moments and opens on what it saved, that it's then
  still and silent, and that damage is noticed.

**No older copy of the page takes away newer threads or crossings without asking.**

- Checked at run time: that the store holds what this copy last saw, each time that it saves.
- Proved: no save skips that check, and no stars are taken without a look for a newer piece. A copy
  takes up a stored piece only after finding that its own isn't half made or is kept, or on a yes.
- Only tested: that those checks give the right answers, and that a copy then shows the newer piece.
- A browser has no lock on its store. So if two copies save within a few milliseconds of each other,
  the later save wins in both.

**What's been kept for five seconds outlasts a killed browser.**

- Checked by the compiler: the page stores nothing but through chest.stet, or as stars, pace and
  sound.
- Proved: the chest puts text only in Stet's `:unsent` area, which is copied to IndexedDB.
- Only tested: that stars, pace and sound go there too, that it all outlasts a real kill, and that
  what earlier versions stored comes back.

**Remembering a piece never loses or changes a pattern, or stars that have been earned.**

- Proved: saving or erasing a piece writes only to its own key in the browser's store.
- Only tested: that patterns and stars are under other keys.

**A piece that had help keeps no stars.**

- Proved: once a piece is marked as helped, it stays so, and pulling its pins records no stars.
- Only tested: that **Show me** marks it, and that nothing else gives stars, such as bringing a
  piece back.

**Whether a strand holds is decided from the recorded crossings.** Two threads are *caught together*
if a chain of crossings, each thread above the next, leads from one to the other, and another leads
back. A crossing *binds* only if its two threads are caught together. The length of a thread from
one binding crossing to the next holds if it's over at one end and under at the other. Its first and
last lengths do as their neighbors do, and a thread with no binding crossing sags from end to end.
A *strand* runs from one crossing to the next, whether or not they bind, and does as the length that
it's part of does. The pattern has no say, so its exact opposite holds too, though it earns no
stars.

- Proved: each thread is cut at just its recorded crossings, from the top down, with none lost,
  repeated or turned over, and its strands hold by that rule. A thread has a strand that holds if,
  and only if, it's caught together with another. Nothing holds in a thread that's never over, or
  never under, and nothing sags in one whose binding crossings go over and under by turns. If all
  the threads are caught together, each strand between two crossings holds just if it's over at one
  and under at the other. The sag and the doily change only the strands' shapes.
- Checked at run time: that each recorded crossing has a place on the pillow.
- Only tested: those places, the picture of the sag, and the verdict and figures on the page.

Threads that are caught together make one piece. If every strand holds but there are several pieces,
the verdict says how many. If any crossing doesn't bind, it adds that threads which only lie on one
another aren't caught. The last tune rises only for lace that holds in one piece. The verdict has
no say in the stars. Counting the pieces is proved, and so is finding whether any crossing doesn't
bind. Choosing the words and the tune from those is only tested.

**Every pattern that can be played is worked by Show me without a fault, and holds in one piece.**
That's when it lays every thread from the start. It then lifts as it did in the rehearsal, where it
gives up a crossing one row below its mark. If it takes over a running bobbin, it goes by the labels
until the page is left.

- Checked at run time: each pattern of your own, whether drawn, stored or from a link, has to end a
  rehearsal with three stars, every strand holding, and one piece. A piece that's brought back has
  the pattern that passed when it was begun, which isn't rehearsed again.
- Proved: no pattern of your own is passed without that check.
- Only tested: the rehearsal and its check themselves, that **Show me** on the page does as it did
  in the rehearsal, that the six patterns pass, and which reason the card gives. Reasons 2 to 5 are
  compared with a slow model.

**Nothing that's done on the card changes the piece on the pillow.**

- Checked by the compiler: the card can't begin a piece, let a bobbin go, move one or pull the pins.
- Only tested: that it changes nothing else, that opening it pauses a run, and that the game's keys
  then do nothing.

**A link gives back exactly the name and threads that it was made from.**

- Proved: the part after the `#` reads back as that name and those threads.
- Only tested: its trip through the clipboard and the address, and that damage is noticed.

**Your own patterns keep to the limits and the rules for stars that are given above.**

- Proved: at most 24 are listed, and no name is listed twice. A change keeps the stars just if the
  threads are the same. It stores only what was changed on the card, and is refused just if it and
  another tab have changed the threads differently. The page deletes a pattern only after a yes.
- Checked at run time: that each thread keeps to the rules for picks, whenever one is made or read,
  and that a piece's pattern still has the same threads before its stars count.
- Only tested: that comparison of threads, dropping holes, the length of a name, the order of the
  list, storing and loading, and that the card remembers how it opened, and asks after that refusal.

**The page never tells one way for a crossing and scores it against the other,** within the limit of
the labels that's given above.

- Proved: a crossing that's still to make is listed for as long as the bobbin is within its reach.
- Only tested: that the reach is two rows, which label is the next, that the page draws them, and
  that a player who goes by the next label makes no crossing the wrong way up.

**A piece earns a star for each third of its crossings that's as asked.**

- Proved: the score counts each crossing that was made just once, and its counts add up to the
  crossings asked for. A crossing is scored as right only if the pattern somewhere asks for that
  thread above that other. Three stars go to a score with a right crossing and no fault, and to no
  other.
- Only tested: which mark a crossing answers, and so that a good crossing is scored as right; when a
  piece earns one star or two; and that your best stars are kept.

The swing, the controls, the doily and the rings are only tested. Tests also check that labels,
buttons and hints leave the bobbins in sight, and which notes are chosen, but not how they sound.

The main tests of the geometry steer whole pieces, at random and along the threads already laid, in
the six patterns and in random pricked ones. They check every tick by soundness.tests. Some of the
bugs that they found were in fewer than one piece in 10,000, and the gate tries about 600. So after
a change to how threads move, run them for longer:

    stet test site/src/piece.tests --only "any tick" --for 20m

## The code

It's all in site/src, with each file's tests beside it, and its lemmas in site/src/proofs. A page
test has no pen or real worker, and can't see an animation, so test/pen.py plays the built page in
Chromium. test/leaving.py goes Back to a frozen copy of it, and kills the browser. A piece is stored
whole, so its types are saved ones, and a change to them needs `stet accept`.

| Part | Files |
|-|-|
| The three rules | winding, ledger, caught, grip |
| Threads and their motion | point, pillow, course, thread, lace, run, strands |
| Patterns and scores | pattern, sampler, tally, guide, piece |
| Patterns of your own | track, draft, flaw, playable, design, shelf |
| Text for links and the store | seal |
| Shapes and notes | strokes, label, sag, rosette, tune |
| State | bench, cover, chest, game, controls, memory, speaker, collection, rehearsals, card |
| Views | app, board, things, cues, coach, prompt, panel, picker, doily, keepsake, editor, pricking |

To add a pattern, give its routes in sampler.stet. Its pins and crossings follow from those.

The page uses Stet's look, icons, widgets/dialog, widgets/list_keys for the card's holes, and
widgets/toasts for damage or a failed save. It leaves out widgets/shortcuts, which hears
presses and not held keys; widgets/tabs, since choosing a pattern starts a new piece and the arrow
keys steer; extra/undo, since **Take back** removes a pick, even from a pattern that's just been
opened; and widgets/tooltips, since the card's buttons need only a plain title. The piece isn't in a
`storage.slot`, which would follow other tabs' saves without asking.
