# Reviews

## 2027-01-08, at 1f6c4da

Two bugs were found. Both lose saved work without a warning.

### What was tried

The built page was played in desktop Chromium, by keys, mouse and simulated touch. No real phone or
other browser was tried. Nothing that matters went wrong in these:

- Reloading at each stage of a piece, a crashed tab, a piece that's cut short, storage that's turned
  off, and a pattern that's changed under its piece.
- A link opened over a half-made piece, odd names (emoji, markup, invisible characters), the game's
  keys while a question is open, and a double click on **Make it a doily** in nine window sizes.
- A Spider of 134 crossings, reloaded after each thread, and its saved picture.
- 8,000 pieces that were steered at pins, knots and edges, or zigzagged, with the geometry checked
  at every tick and the piece read back as it went. Two million random cards were drawn too.

### Bug 1: an older copy of the page wipes out newer threads, without asking

**Input.** This needs only one tab.

1. Choose Spider, and lay one thread. **Show me** will do.
2. Go to another site. Then open the game's address again in that tab, and lay four more threads.
3. Press the browser's Back twice.
4. Press **Let go**, let that thread finish, and reload.

**Right answer.** Step 3 shows "Thread 6 of 6", or else the page asks before those threads go. The
ticket says that when the page is opened again "my piece is there with the threads that I've laid",
and that every laid thread must come back. README.md says that only four controls throw a piece
away, and that they ask if it's half made.

**What it did.** Step 3 showed "Thread 2 of 6", with no sign of a newer piece. After step 4 it was
"Thread 3 of 6", and the four threads were gone for good. Nothing was asked at any point.

A tab that's been left open does the same, and opening a pattern's link can easily leave one. Open
the game in tab A. In tab B, lay five threads of Spider, and close B, which doesn't ask. Back in A,
either tap the pillow once and close the tab, or press Plait's button. Neither asks, and the Spider
is gone. README.md does say that the piece last worked is the one that's kept. But its safeguard is
that the other tab asks before it's left, and here that tab has already closed.

### Bug 2: saving the piece makes a killed browser lose stars and patterns that it used to keep

**Input.** In a fresh browser, play Twist in real time without a fault, and pull the pins for three
stars. Wait 25 seconds. Kill the whole browser (SIGKILL, as for a crash or a forced stop), and open
the page again. Or lay both threads, keep Cloth (F0 F12, H0 H12, E0 I4 E8 I12), wait and kill it.

**Right answer.** Twist has its three stars, or Cloth is listed. The ticket says that it must hold
that "remembering a piece never loses or changes a pattern, or stars that I've already earned".

**What it did.** Twist had no stars, and Cloth was gone. The piece came back part way down thread 2.
README.md allows that a killed browser can lose a minute of saves, but these are lost only when a
piece is being remembered:

| Killed | As committed | With its writes to `piece` dropped | Before the ticket (11e3fa0) |
|-|-|-|-|
| 10 s after the stars | lost | not tried | kept |
| 25 s after the stars | lost, twice | kept | kept |
| 70 s after the stars | kept | not tried | not tried |
| 25 s after keeping Cloth | lost | kept | kept |

### For the owner to decide

README.md names each of these. Each was tried, and could hurt a player.

1. **A killed browser can lose a whole piece.** Five threads of Spider were laid in 53 seconds, and
   the browser was killed 3 seconds later. It came back at "Thread 1 of 6", and said nothing. When
   just the tab crashed, nothing was lost. Is that enough for "my phone closes the tab"?
2. **One failed save erases the threads that were already stored.** With five threads of Spider
   stored, the store was filled up, and the sixth made a crossing. The page erased its copy and said
   nothing, so after the tab crashed it opened on a fresh Twist. That stops a reload from undoing a
   crossing, at the cost of five threads. Would you rather have the older copy back?
3. **A second tab is an undo.** Lay thread 1 of Twist, open a second tab, and spoil thread 2 in the
   first. The second can lay it again, and earns three stars. SPEC.md calls a crossing permanent.
4. **A bobbin can be given two crossings of a thread that it never passed,** as it's pushed round a
   knot or a pin. They're permanent, and are scored. It turned up within about 200 pieces that were
   led along their laid threads (`traced(3419171288)` in piece.tests).

## 2027-01-08, a second review, at 94bb797

One new bug was found: the game can tell a player to go the wrong way, and then mark them down for
it. The code hasn't changed since the review above, so its two bugs weren't tried again.

### What was tried

This review looked at play, scoring, the card and the controls, more than at saving the piece. It
used desktop Chromium with simulated touch, and no real phone. Nothing that matters went wrong in
these:

- 24 large patterns, half of them tight, each opened by its link, kept, and worked by **Show me**
  through pauses and changes of pace and frame rate, and some through a reload.
- Stars, a pattern and a link from before the ticket (11e3fa0), opened in today's `stet release`.
  An older copy of the page, reached by Back, lost no stars or patterns.
- A double tap on **Keep it**, a finger that lands on a label or the bobbin, a button that's let go
  off the pillow, going offline before a rehearsal, dark mode, high contrast and reduced motion.
- 24,000 pieces with the geometry checked at every tick. Either every thread was steered alike, even
  toward points off the pillow, or **Show me** took over part way down.
- Random cards, against their mirror images and with their threads in reverse order.

### Bug 3: a crossing's label goes too soon, and doing as the page then says is scored as wrong

**Input.** In a fresh browser, at Steady, lay thread 1 of Twist. Let thread 2 go, and wait two
seconds before steering, as a newcomer might. Then do just what the hint under the pillow says.

**Right answer.** The first "over" label stays, and the hint says "Hold to go over", since that
crossing is still to make. README.md says that a label "sits on each crossing that's still to make",
and that one "made within two rows of a mark answers it". The same run with the bobbin lifted there,
against the hint, gives 3 of 3, 8 of 8 and three stars.

**What it did.** With the bobbin at row 3, one row below the mark and with nothing yet crossed, the
"over" label vanished. The hint became "Swing right" and "Don't lift, and slip under". Doing that
crossed thread 1 about 0.4 s later, and was scored "Wrong way up". The piece ended with 2 of 3, "It
sags in places", 4 of 8 and two stars. Each wait that was tried, from 1.6 to 2.2 s, did the same.

It needs no late start in a pattern of your own. Keep J0 L7 J12, L0 I4 I6 L12, K0 K6 H12. Lead each
thread by the mouse, three quarters of a column outside each pin, and lift just when the next label
says "over". Thread 3's "over" vanishes half a second before its crossing, and leaves "under" as the
next label. The piece ends with one crossing the wrong way up, "It all falls loose", and 0 of 13.

### For the owner to decide

README.md names or allows the first two. Each was seen in the built page.

1. **Renaming a pattern can undo another tab's change, and clear its stars.** Open Cloth's card in
   tab A. In tab B, change thread 3 to E0 I4 D12, keep it, and earn three stars. In A, change only
   the name, and keep it. The old threads are back and the stars are gone, with no question.
   README.md says that "the later wins", but also that renaming keeps the stars. Should it ask?
2. **A piece can have three stars and no ring, and still sag.** Keep F0 D6 I12, E0 G2 F4 H10 G12,
   H0 H7 E10 D12, D0 D3 J10 J12. Lead it by the mouse, a third of a column outside each pin, so that
   thread 2 misses F4 and catches H7. It's 7 of 7 as asked, but 10 of 18 hold, and nothing shows
   why. That came up in 2 of 1,200 random patterns, and never in 3,000 pieces of the six.
3. **By touch, the first thread of a visit can be silent.** Lead it with one unbroken touch, under
   Chromium's rule that sound needs a gesture. Its notes are held back, and are all let out together
   during the second thread. This was read from the audio clock, and not heard.
4. **The pillow is tiny in a small window that's wider than it's tall.** At 412 by 400, as on a
   phone's split screen, it's 96 pixels wide.
