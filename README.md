# Bobbin Among the Pins

A game of making lace, in HTML and SVG. Swing a bobbin down the pillow, whip its thread round the
pins, and take it over or under the threads that you've already laid. Then pull the pins, and see
what holds. There are six patterns, and each piece can be worked round into a doily and saved as a
picture, flaws and all.

It's written in Stet, whose pages are experimental. It has only been tried in Chromium.

    stet run --watch    # serves the page, and needs Node 22.15 or later
    stet test
    stet prove

| To | Keys | Mouse | Touch |
|-|-|-|-|
| Start a run | ↓ or S | **Let go** | Touch the pillow |
| Swing | Hold ← → or A D | Point where it should go | Lead it with a finger |
| Go over, and not under | Hold Space, ↑ or W | Hold the button | Hold the pad, or a second finger |
| Pause | Esc | Leave the window | Leave the window |

Follow the dots, pass outside the pin that has the arrow, and then cut back. **Show me** lays a
thread for you, and **Gentle** slows the game. A piece earns a star for each third of its crossings
that's as asked, and one that wasn't asked for counts against it. The browser keeps the best stars
that you've earned without help, but not a piece that's half made.

## The rules

**A thread unwraps from pins in exactly the reverse order that it wrapped them.**

- Proved: in a thread's whole history, each unwrap is of the newest wrap that was still on.
- Only tested: that it catches and lets go at the right moments, and never passes through a pin.

**Every crossing records one thread above and one below, permanently.** A crossing may slide while
its thread is swinging, but it can't slide off. If you swing back so that it would, the thread knots
there and may cross a second time. Nothing above a knot moves again. There's no undo, only a fresh
piece.

- Proved: a crossing has two different threads, and the moving one is above just if it was lifted.
  Nothing that's done to a piece changes or removes a crossing. Moving a bobbin moves no laid thread.
- Only tested: that a crossing is recorded for each place where two threads meet and for no other,
  and that it's drawn the right way up.

**Whether a strand holds is decided from the recorded crossings.** A strand is the length of a
thread from one crossing to the next. It holds if it's over at one end and under at the other. A
thread's first and last strands do as their neighbors do. The pattern has no say, so its exact
opposite holds too, though it earns no stars.

- Proved, given a thread's crossings in order: that rule; that nothing holds in a thread that's
  never over, or never under; and that nothing sags in one that goes over and under by turns.
- Only tested: putting the crossings in order along a thread, and the picture of the sag.

It's also proved that the score's counts add up to the crossings asked for and to those made, and
that three stars go to a score with no fault and to no other. Matching a crossing to a request is
only tested. So are the swing, the controls, the doily, and that each pattern can be worked without
a fault. The tests check which notes are chosen, but not how they sound.

## The code

It's all in site/src, with each file's tests beside it.

| Part | Files |
|-|-|
| The three rules | winding, ledger, grip |
| Threads and their motion | point, pillow, course, thread, lace, run, strands |
| Patterns and scores | pattern, sampler, tally, guide, piece |
| Shapes and notes | strokes, sag, rosette, tune |
| State | game, controls, memory, speaker |
| Views | app, board, things, cues, coach, prompt, panel, picker, doily, keepsake |

To add a pattern, give its routes in sampler.stet. Its pins and crossings follow from those.

The page uses Stet's look and widgets/dialog. It leaves out widgets/shortcuts, which hears presses
and not held keys; widgets/tabs, since choosing a pattern starts a new piece and the arrow keys
steer; and widgets/toasts, since what the page has to say should stay in view.
