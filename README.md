# Meant and Typed

A page for someone whose hands shake. It finds the keyboard filter settings that remove their stray presses while sparing their double letters. It needs a keyboard with real keys. There's no server, and the recording stays in the browser's tab, where it outlasts a reload.

1. **Type** a sentence, leaving the mistakes in. Or press "See an example".
2. **Check** the labels that the page gave your presses, and correct any with the large buttons.
3. **Compare** the recommended minimum hold and repeat delay with every other pair, and watch your typing replayed through each.
4. **Set up** your computer with the best of the settings that it offers, after trying them in a practice box.

It's written in Stet, whose pages are experimental. It has only been tried in Chromium, with simulated typing.

    stet run --watch    # serves the page
    stet prove          # proves the claims
    stet test           # runs the tests
    stet release        # writes the site to site/dist

In site/src, rules/ has the plain functions and their claims, state/ has what the page remembers, and views/ has what it draws.

## The rules

**Replaying with every filter off reproduces exactly what was typed.** It's proved that each letter given to the recorder goes on the end of the recording, that no release changes the letters, and that a replay with no filter gives back just those letters, in order. The one exception is the repeats of a key that was down before recording began, which aren't recorded. Passing the browser's events to the recorder, and drawing the text, are only tested.

**The recommendation is never worse on the recorded sample than no filtering.** This is proved for any recording and any labels. So is that none of the filters tried leaves less to fix, and that a filter is only advised if it's strictly better than none. "To fix" is proved to be the fewest letters to delete or type, to turn what reaches the screen into what the labels say was meant.

**Intended letters that it would swallow are always shown.** It's proved that a recommendation lists exactly the intended letters that its replay blocks, and that the replay leaves no more letters to retype than it lists. That each replayed letter gets its own press's label, and that the page draws the whole list, are only tested.

**Nothing requires dragging or double-clicking.** This is only tested: the tests go through every step by single clicks, and from typing to the recommendation by keyboard alone. The page also ignores a second click within 0.4 seconds of the first.

It's also proved that a corrected label always overrides the page's guess. The quality of the guesses, which presses a filter that's on blocks, the plots and the saving are only tested.

## What was decided

- **"Repeat delay" means Bounce Keys:** after a key comes up, it's ignored for that long, even if that press was itself filtered out. "Minimum hold" means Slow Keys.
- **There's a third setting, "held keys type once",** since neither of the pair cures a key that's held too long. It's only advised when it helps.
- **Backspace does nothing.** Replayed after its mistake had been filtered out, it would erase a good letter. Only keys that type a character are recorded, up to 1,500 letters.
- **A letter of the passage that was never typed isn't counted,** since no filter could supply it.
- **A tie** goes to the filter that swallows fewer letters, and then to the one that leaves key repeat on, has the shorter hold, and has the shorter delay.
- **The choices and directions for Windows, Mac and Linux were written from memory,** and haven't been checked on those systems. Their filters may also differ in detail from the one modeled here.

## Stet's parts

The page uses the look, icons, tabs, dialog and extra/data_table. It leaves these:

- extra/diff_view marks words and lines, and the replay has to mark each press with its fate.
- Tooltips need a pointer that rests, and toasts go away by themselves. Neither suits a tremor.
- extra/zoomable is worked mainly by dragging, and shortcuts would be set off by stray presses.
- `dialog.confirm` has its own buttons, which a bouncing click could press, so the one question is an `AlertDialog`.
