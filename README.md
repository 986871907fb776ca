# Bobbin Among the Pins

This is a game of making lace, played in a web page of HTML and SVG. You swing a bobbin down a
pillow, whip its thread round the pins, and take it over or under the threads that you've already
laid. Then you pull the pins. Lace that goes over and under by turns holds its shape, and the rest
sags.

There are six patterns, and you can prick your own and share them. Each piece can be worked round
into a doily and saved as a picture, flaws and all.

## Your first piece

You need Stet, and Node 22.15 or later. Stet's pages are experimental, and the game has only been
tried in Chromium. Run this in the project's folder:

    stet run --watch

Open <http://127.0.0.1:8080>. The game begins on Twist, which has two threads. A hint under the
pillow says which way to swing, and **Gentle** slows the game if you want more time.

1. Press ↓ to let the first bobbin go, and hold ←.
2. When the hint says "Swing right", hold → instead. The thread catches on the pin.
3. When it says "Swing left", hold ← instead, until **Let go** appears over the second bobbin.
4. Press ↓, and hold → and Space. Space lifts the bobbin, so it goes over the first thread.
5. When the hint says "Swing left", hold only ←. The bobbin slips under.
6. When it says "Swing right", hold → and Space again, until **Pull the pins** appears.
7. Click **Pull the pins**.

The page says "It holds! Every strand is woven in." You have 3 of 3 crossings as asked, 8 of 8
strands hold, and Twist has three stars. If you get stuck, **Show me** lays a thread for you.

| To | Keys | Mouse | Finger or pen |
|-|-|-|-|
| Start a run | ↓ or S | **Let go** | Touch the pillow |
| Swing | Hold ← → or A D | Point where it should go | Lead it along the pillow |
| Go over, and not under | Hold Space, ↑ or W | Hold the button | Hold the pad, a second touch or a lift key |
| Pause | Esc | Leave the window | Leave the window |

A pen that hovers does nothing. By touch, a visit's first notes can come late.†

The rest of this page gives [the rules](#the-rules), then
[what's proved and what's only tested](#whats-proved-and-whats-only-tested), and then
[the code](#the-code). A † marks a quirk that the owner has settled, and that stays as it is.

## The rules

### Threads and crossings

A thread unwraps from pins in exactly the reverse order that it wrapped them. To a thread, a pin has
a width but no height, so one that's nearly level can pass beneath the drawing of its head.

Every crossing records one thread above and one below, permanently. A crossing may slide while its
thread is swinging, but it can't slide off. If you swing back so that it would, the thread knots
there and may cross a second time.

Threads that only touch don't cross. But a bobbin that grazes another thread's knot can be pushed
out round it, which crosses that thread twice.† Three threads can meet at one point, and their
crossings there are taken in whichever order they fall.†

### What holds

A *strand* is the part of a thread from one crossing to the next. Whether it holds is decided from
the recorded crossings. In well-woven lace, it holds if it's over at one end and under at the other.
But threads that only lie on one another can be lifted apart, so the whole rule is this:

- Two threads are *caught together* if a chain of crossings, each thread above the next, leads from
  one to the other, and another leads back.
- A crossing *binds* only if its two threads are caught together.
- The length of a thread from one binding crossing to the next holds if it's over at one end and
  under at the other. Each strand does as the length that it's part of does.
- A thread's first and last lengths do as their neighbors do, and a thread with no binding crossing
  sags from end to end.

The pattern has no say, so its exact opposite holds too, though it earns no stars.

Threads that are caught together make one piece. If every strand holds but there are several pieces,
the verdict says how many. If any crossing doesn't bind, it adds that threads which only lie on one
another aren't caught. The last tune rises only for lace that holds in one piece.

### Stars

A *mark* is a place where the pattern asks for a crossing. The first crossing that's made within two
rows of a mark answers it, even if it's the wrong way up, and a second try is "Not asked for". A
crossing that's the wrong way up, or not asked for, keeps a ring where it was made until the next
piece, but not in the doily.

A piece earns a star for each third of its crossings that's as asked, and one that wasn't asked for
counts against it. Stars go by crossings alone, so a piece that misses a pin can earn three and
still sag.† The browser keeps each pattern's best stars, but none from a piece that had help.

### Labels

A *label* says "over" or "under". One sits on each crossing that's still to make, until the bobbin
is two rows below its mark. It slides aside as the bobbin comes near, or down from another label,
and a line then ties it to its place.

The *next* label is larger and has the glow, and Twist's hint goes by it. It's the highest that a
crossing could answer, or, of several within two rows of the bobbin, the one on the nearest thread.
Two threads swap sides and back by turns, so after a missed or extra crossing it may skip a label.

The page never tells one way for a crossing and scores it against the other, within this limit.
Labels go by where a crossing is made, but it's scored where it ends up. So one that slides into or
out of a mark's two rows can be scored against a label that wasn't the next, or that had gone. And
where two laid threads are less than a quarter of a column apart, the next label may be for the one
that isn't crossed first.

### Show me

When **Show me** lays every thread from the start, it works any pattern that can be played without a
fault, and the lace holds in one piece. The page makes sure of that for your own patterns by a
*rehearsal*, in which it has them worked out of sight.

Given a waiting bobbin, **Show me** lifts as it did in the rehearsal, where it gives up a crossing
one row below its mark. If it takes over a running bobbin, it goes by the labels until the page is
left, or gives way to another tab. So it can go the wrong way after threads laid by hand, or after a
reload in a run that it took over.†

### Starting again

There's no undo, only a fresh piece. Four controls throw a piece away: a pattern's button, **Start
again**, and the doily's **Try again** and **On to**. The page asks first if the piece is *half
made*, which it is from when its first thread is tied off until its pins are out. Any other piece is
replaced without a question, even a finished one whose picture wasn't saved.

### Coming back

The browser keeps one piece, and the page opens on it, still and silent. That's the piece that you
last chose or worked, even if it wasn't begun or its pins are out. Every laid thread comes back
exactly as it lay, and any help is remembered. A thread that was running comes back paused, with its
crossings, since a reload mustn't be a way to undo one. If the stored piece is damaged, the page
says so once, erases it, and opens on a fresh Twist.

A piece is saved when it's begun, let go, helped or paused, when a running page is left, at each
crossing and tie-off, and as its pins are pulled. So a tab that's killed without warning has its
bobbin back at the last of those. Remembering a piece never loses or changes a pattern, or stars
that have been earned.

A whole browser that's killed keeps whatever was saved more than five seconds before: the piece,
stars, patterns, pace and sound. For a moment after it's opened again, it may show something older.
A browser that has IndexedDB turned off can lose a minute of saves.

This build reads what earlier ones stored. An older build can't read what this one saves.†

### Several tabs

Every other copy of the page, in a tab or reached by Back, shows each save, still and silent. No
older copy takes away newer threads or crossings without asking. If it had missed a save, the next
thing that you do to its piece only shows the newer, and a question about leaving the older is
withdrawn. Only opening or closing a copy changes nothing.

A browser has no lock on its store. So if two copies save within a few milliseconds of each other,
the later save wins in both.

### When a save fails

A save fails if the browser's storage is full or turned off. That erases the tab's older stored
copy, so that neither a piece that you've left nor one that's short of crossings comes back.† The
older copy stays if all that it lacks is the bobbin's place. No tab can show a step that wasn't
stored, so another open tab can play on from before that step.†

The browser asks before you leave the page with a half-made piece only if it hasn't kept it. Such a
piece gives way to another tab's only after a yes. After **Stay**, its next save replaces the other,
as the question says.

### Pricking a pattern

**Prick your own** opens a card of holes, with columns A to M and rows 0 to 12. Opening the card
pauses a run, and the game's keys do nothing while it's open. Nothing that's done on the card
changes the piece on the pillow.

A pattern has two to six threads, worked in the order drawn. Each runs from row 0 to row 12, and
each pick is at least two rows below the last, no more columns aside than rows down, and never in
row 11. A hole where a thread turns gets a pin, and one that it runs straight through is dropped.

Click or tap a bright hole to pick it. Or move by the arrow keys, pick by Enter or Space, and take a
pick back by Backspace. A mirror image goes after the finished threads. As the card says, a filled
ring shows a crossing where the later thread goes over, and a hollow one where it goes under.

A pattern can't be kept while any of these is so. The card gives the first, and picks out its
threads.

1. It has fewer than two threads, or one is unfinished.
2. Two threads share a start or an end, run along each other, or pass a shared pin on the same side.
3. A thread passes a pin that isn't its own by less than half a column, along that pin's row.
4. A thread crosses two different threads less than half a column apart.
5. Worked as asked, it wouldn't hold in one piece.
6. It's too tight for **Show me** to work.

Reason 3 takes a thread straight from hole to hole. Reason 4 takes the crossings where the card
shows them, with each thread round the outside of its pins. For reason 6, the rehearsal tries the
usual swing and then a steadier hand. That refuses about one random pattern in a hundred, and three
in a hundred of those with six threads.

### Keeping, changing and sharing a pattern

A name has 1 to 20 characters once trimmed, and differs from every other pattern's, ignoring case.
An accented letter or an emoji is one character. The browser keeps up to 24 patterns, which follow
Spider in the order first kept. Each is rehearsed again on every visit before it's listed, which
takes about five seconds for 24 large ones. A stored one that's damaged, or that the card wouldn't
keep, is left out, though it isn't erased.

The pencil on a pattern's picture opens it, to change, share or delete. Renaming it keeps its stars.
Changing its threads clears them, even those just earned in another tab.† The card asks before it
deletes a pattern, or closes with anything unkept on it, such as a link's pattern.

**Keep it** stores only what was changed on the card, so another tab's new name or threads stay, and
its stars with its threads. If both have changed the threads, differently, it asks first, and
**Stay** stores nothing. If both have changed the name, the later wins. A pattern that another tab
has deleted is kept afresh, as the card shows it.

A piece goes on as it began, on this visit or a later one, even if its pattern is changed or
deleted. Its stars are kept only if that pattern still has the same threads. **Start again** and
**Try again** take the pattern as it now is, or Twist if it's gone. Early in a visit, they wait for
it to be rehearsed.

A kept pattern has a link, which holds its name and threads after the `#`. Opening the link shows
exactly those on the card, and keeps nothing. A damaged link says so.

### Small screens

In any window of at least 320 by 320, the pillow is at least 200 pixels wide and fits whole, with no
scrolling sideways. On a split screen, the panel and the title go below it. No button or hint covers
a resting bobbin.

## What's proved and what's only tested

The proofs cover the game's records of wraps, crossings and scores, so long as the code doesn't
crash or hang. Those about the page's controls rest on Stet's experimental model of a page. Where
the threads lie, what the page draws, and what the browser keeps are only tested.

### Wrapping

It's proved that in a thread's whole history, each unwrap is of the newest wrap that was still on,
and that nothing that's done to a piece rewrites that history. It's also proved that below its
newest knot, the moving thread bends at just the wraps that are still on, in their order.

It's only tested that a thread catches and lets go at the right moments, never lies inside a pin,
and never jumps across a pin or another thread's knot, and that its bobbin never comes down through
a pin.

### Crossing

These are proved:

- A crossing has two different threads, and the moving one is above just if it was lifted.
- Nothing that's done to a piece changes or removes a crossing, moves a laid thread, undoes a knot,
  or moves or unwraps anything above one.
- As a bobbin moves, each new place where its thread is found to cross another gets one record, and
  nothing else does.

Finding those places is only tested. It's also only tested that a thread knots before a crossing
slides off, that a new crossing of two threads comes below their older ones, which is how each keeps
its record, and that it's drawn the right way up.

### Holding

These are proved:

- Each thread is cut at just its recorded crossings, from the top down, with none lost, repeated or
  turned over, and its strands hold by [the rule](#what-holds).
- A thread has a strand that holds if, and only if, it's caught together with another.
- Nothing holds in a thread that's never over, or never under, and nothing sags in one whose binding
  crossings go over and under by turns.
- If all the threads are caught together, each strand between two crossings holds just if it's over
  at one and under at the other.
- The pieces are counted rightly, and a crossing that doesn't bind is found just if there is one.
- The sag and the doily change only the strands' shapes.

The game checks as it runs that each recorded crossing has a place on the pillow. Those places, the
picture of the sag, the figures, and the choice of the verdict and the tune are only tested.

### Scoring and labels

These are proved:

- The score counts each crossing that was made just once, and its counts add up to the crossings
  asked for.
- A crossing is scored as right only if the pattern somewhere asks for that thread above that other.
- Three stars go to a score with a right crossing and no fault, and to no other.
- Once a piece is recorded as helped, it stays so, and pulling its pins records no stars.
- A crossing that's still to make is listed for a label for as long as the bobbin is in its reach.

Which mark a crossing answers is only tested, and so is whether a good crossing is scored as right,
and when a piece earns one star or two. It's only tested that your best stars are kept, that **Show
me** is recorded as help, and that nothing else gives stars, such as bringing a piece back. It's
also only tested that the reach is two rows, that the right label is the next, that the page draws
them, and that a player who goes by the next label makes no crossing the wrong way up.

### Throwing a piece away

The compiler checks that only the four controls call `game.start_over`, and that only that and the
page's opening make a new piece, apart from a rehearsal's. It checks that a stored one reaches the
pillow only as the page opens, or catches up with another copy. Only bench.stet can replace the
piece, and other files change it just by its own methods, which undo nothing.

It's proved that those controls leave a piece only after finding that it isn't half made, or getting
a yes, and that one that has a crossing counts as half made until its pins are out.

It's only tested that a laid thread with no crossing yet is asked about too, that a reload undoes no
crossing, and that the other controls leave the piece as it was. The browser's own question and the
short functions of bench.stet are only tested too.

### Storing

These are proved:

- A piece's stored text reads back as that very piece, with its threads, crossings, pattern and
  help. No stored text, even a damaged one, can give a thread that unwrapped out of order.
- Saving or erasing a piece writes only to its own key.
- Each save of a piece first checks, as it runs, that the store holds what this copy last saw. No
  stars are taken without a look for a newer piece.
- A copy takes up a stored piece only after finding that its own isn't half made or is kept, or on a
  yes.
- chest.stet puts text only in Stet's `:unsent` area, which is copied to IndexedDB.

The compiler checks that the page stores nothing but through chest.stet, or as stars, pace and
sound.

These are only tested:

- The page saves at the right moments, opens still and silent on what it saved, notices damage, and
  copes with a full store.
- The checks for a newer piece give the right answers, and a copy then shows it.
- Patterns and stars are under other keys than the piece's.
- Stars, pace and sound go in `:unsent` too, and it all outlasts a real kill.
- What earlier versions stored comes back.

### Your own patterns

These are proved:

- No pattern of your own, whether drawn, stored or from a link, is passed without a rehearsal. The
  page checks as it runs that this ends with three stars, every strand holding, and one piece. A
  piece that's brought back has the pattern that passed when it was begun, which isn't rehearsed
  again.
- At most 24 are listed, and no name is listed twice.
- A change keeps the stars just if the threads are the same. It stores only what was changed on the
  card, and is held back just if it and another tab have changed the threads differently.
- The page deletes a pattern only after a yes.
- The part of a link after the `#` reads back as the name and threads that it was made from.

The compiler checks that the card can't begin a piece, let a bobbin go, move one or pull the pins.
The game checks as it runs that each thread keeps to the rules for picks, whenever one is made or
read, and that a piece's pattern still has the same threads before its stars count.

These are only tested:

- The rehearsal and its check are right, **Show me** on the page does as it did in the rehearsal,
  and the six patterns pass.
- The card gives the right reason. Reasons 2 to 5 are compared with a slow model.
- The card pauses a run, shuts out the game's keys, and changes nothing else of the piece.
- The card remembers how it opened, and asks when its change is held back.
- Threads are compared, holes are dropped and names are measured rightly, and patterns are stored,
  loaded and listed in order.
- A link survives the clipboard and the address, and damage to one is noticed.

### Everything else

The swing, the controls, the doily and the rings are only tested. Tests also check that labels,
buttons and hints leave the bobbins in sight, and which notes are chosen, but not how they sound.
The only pen that's been tried is Chromium's simulated one.

## The code

These commands prove the claims and run the tests, which need Chromium and Python 3:

    stet prove
    stet test --scripts

The code is all in site/src, with each file's tests beside it, and its lemmas in site/src/proofs.

| Part | Files |
|-|-|
| Wrapping, crossing and holding | winding, ledger, caught, grip, strands, fate |
| Threads and their motion | point, pillow, course, thread, lace, run |
| Patterns, pieces and scores | pattern, sampler, piece, sitting, tally |
| What the labels say, and Show me's hand | ahead, guide |
| Patterns of your own | track, draft, flaw, playable, design, shelf |
| Shapes and notes | strokes, label, sag, rosette, tune |
| The browser's store | seal, chest, earlier, cover, memory, collection |
| The page's state | bench, game, copies, leaving, controls, speaker, rehearsals, card |
| Views | app, board, things, cues, coach, prompt, panel, picker, doily, keepsake, editor, pricking |

To add a pattern, give its routes in sampler.stet. Its pins and crossings follow from those. A piece
is stored whole, so its types are saved ones, and a change to them needs `stet accept`.

The page tests share their steps in playing.tests, and the other helpers are in helpers.tests and
pricked.tests. A page test has no pen or real worker, and can't see an animation, so the scripts in
test/ play the built page in Chromium.

The main tests of the geometry steer whole pieces, at random and along the threads already laid, in
the six patterns and in random pricked ones. They check every tick by soundness.tests. Some of the
bugs that they found were in fewer than one piece in 10,000, and the gate tries about 600. So after
a change to how threads move, run them for longer:

    stet test site/src/piece.tests --only "any tick" --for 20m

The page uses Stet's look, icons, widgets/dialog, widgets/list_keys for the card's holes, and
widgets/toasts for notices. It leaves out widgets/shortcuts, which hears presses and not held keys;
widgets/tabs, since choosing a pattern starts a new piece and the arrow keys steer; extra/undo,
since **Take back** removes a pick, even from a pattern that's just been opened; and
widgets/tooltips, since the card's buttons need only a plain title. The piece isn't in a
`storage.slot`, which would follow other tabs' saves without asking.
