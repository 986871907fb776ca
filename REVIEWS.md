# Reviews

## 2027-01-08, at 1f6c4da

Two bugs were found. Both lose saved work without a warning.

### What was tried

The built page was played in desktop Chromium, by keys, mouse and simulated touch. No real phone or
other browser was tried. Nothing that matters went wrong in these:

- Reloading at each stage of a piece, a crashed tab, a piece that's cut short, storage that's turned
  off, and a pattern that's changed under its piece.
- A link opened over a half-made piece, odd names (emoji, markup, invisible characters), the game's
  keys while a question is open, and a double click on **Make it a doily** in nine window sizes.
- A Spider of 134 crossings, reloaded after each thread, and its saved picture.
- 8,000 pieces that were steered at pins, knots and edges, or zigzagged, with the geometry checked
  at every tick and the piece read back as it went. Two million random cards were drawn too.

### Bug 1: an older copy of the page wipes out newer threads, without asking

**Input.** This needs only one tab.

1. Choose Spider, and lay one thread. **Show me** will do.
2. Go to another site. Then open the game's address again in that tab, and lay four more threads.
3. Press the browser's Back twice.
4. Press **Let go**, let that thread finish, and reload.

**Right answer.** Step 3 shows "Thread 6 of 6", or else the page asks before those threads go. The
ticket says that when the page is opened again "my piece is there with the threads that I've laid",
and that every laid thread must come back. README.md says that only four controls throw a piece
away, and that they ask if it's half made.

**What it did.** Step 3 showed "Thread 2 of 6", with no sign of a newer piece. After step 4 it was
"Thread 3 of 6", and the four threads were gone for good. Nothing was asked at any point.

A tab that's been left open does the same, and opening a pattern's link can easily leave one. Open
the game in tab A. In tab B, lay five threads of Spider, and close B, which doesn't ask. Back in A,
either tap the pillow once and close the tab, or press Plait's button. Neither asks, and the Spider
is gone. README.md does say that the piece last worked is the one that's kept. But its safeguard is
that the other tab asks before it's left, and here that tab has already closed.

### Bug 2: saving the piece makes a killed browser lose stars and patterns that it used to keep

**Input.** In a fresh browser, play Twist in real time without a fault, and pull the pins for three
stars. Wait 25 seconds. Kill the whole browser (SIGKILL, as for a crash or a forced stop), and open
the page again. Or lay both threads, keep Cloth (F0 F12, H0 H12, E0 I4 E8 I12), wait and kill it.

**Right answer.** Twist has its three stars, or Cloth is listed. The ticket says that it must hold
that "remembering a piece never loses or changes a pattern, or stars that I've already earned".

**What it did.** Twist had no stars, and Cloth was gone. The piece came back part way down thread 2.
README.md allows that a killed browser can lose a minute of saves, but these are lost only when a
piece is being remembered:

| Killed | As committed | With its writes to `piece` dropped | Before the ticket (11e3fa0) |
|-|-|-|-|
| 10 s after the stars | lost | not tried | kept |
| 25 s after the stars | lost, twice | kept | kept |
| 70 s after the stars | kept | not tried | not tried |
| 25 s after keeping Cloth | lost | kept | kept |

### For the owner to decide

README.md names each of these. Each was tried, and could hurt a player.

1. **A killed browser can lose a whole piece.** Five threads of Spider were laid in 53 seconds, and
   the browser was killed 3 seconds later. It came back at "Thread 1 of 6", and said nothing. When
   just the tab crashed, nothing was lost. Is that enough for "my phone closes the tab"?
2. **One failed save erases the threads that were already stored.** With five threads of Spider
   stored, the store was filled up, and the sixth made a crossing. The page erased its copy and said
   nothing, so after the tab crashed it opened on a fresh Twist. That stops a reload from undoing a
   crossing, at the cost of five threads. Would you rather have the older copy back?
3. **A second tab is an undo.** Lay thread 1 of Twist, open a second tab, and spoil thread 2 in the
   first. The second can lay it again, and earns three stars. SPEC.md calls a crossing permanent.
4. **A bobbin can be given two crossings of a thread that it never passed,** as it's pushed round a
   knot or a pin. They're permanent, and are scored. It turned up within about 200 pieces that were
   led along their laid threads (`traced(3419171288)` in piece.tests).
