# Reviews

## 2027-01-09, at b3a5e19

I drove the built page in Chromium with timed key events and real clicks. I tried the ticket's second case, each computer, the practice box, a seventh recording, stuck keys, 1,400 letters, capitals, Cyrillic, skipped and retyped words, the wrong sentence, and the sentence twice. I also tried two tabs, keys during a question, a phone's width, the print styles, and killing the browser after keeping, correcting, removing and forgetting. Nothing was lost or came back, nothing panicked, and I saw no proved rule fail.

Below, A, B and F are the recordings in TICKET.md, and keys are timed as they are there.

### Bug: a bouncing click on "Find my settings" skips Compare, if Compare is slow to open

- **Input:** in a window 1,400 px wide, type the first sentence 12 times with a space after each, which is 1,404 letters. On Check, click "Find my settings" twice, 150 ms apart, without moving the pointer.
- **Right answer:** Compare. README.md says that once a button has acted, all of them ignore clicks for 0.4 seconds.
- **What it did:** the second click pressed "Set up my computer", and the page ended on Set up, in 5 tries of 5. So the person sees the chosen computer's advice, and not the comparison that they asked for.
- **With ordinary typing:** keep A, B, F, A, B and F, and type A. With Chromium's processor slowed three times, as for an older computer, it happened in 3 tries of 5. At full speed it didn't.

### For the owner to decide

1. **Double letters in extra typing are swallowed without being listed.** README.md names this gap, but it can undo two of the spec's promises, with no warning of a rough guess. Correcting the labels by hand is the only remedy.
   - Type the first sentence twice without a mistake, with a space between. Hold each key for 100 ms, and leave 200 ms between keys, or 160 ms within a double. The page finds 30 strays, and advises a 200 ms delay, or 500 ms on Windows. That swallows all 28 double letters ("al wek the bes…"), and only 12 are listed. No filter would have left nothing to fix.
   - Type A, and then " hello from bill" with 90 ms within each double. The page advises a 100 ms delay and says "Every letter you meant gets through", while its replay ends "helo from bil".
2. **One stray key on Type makes a recording, which counts as much as a whole sentence.** It's in the list, but the advice gives no warning that it's so short.
   - Keep A and B, type F, and turn the switch on. The advice is no hold and a 100 ms delay. Press "Keep this and type another" with Space, and let the Space bounce. The bounce becomes recording 4, and is favored as the newest. The advice is now a 70 ms hold and no delay, which swallows F's b.
   - With the switch off, keep A and B, and touch the a for 40 ms. That one letter rules out the 50 ms hold, so the advice leaves 4 to fix, where it had left nothing.
