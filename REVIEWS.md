# Reviews

## 2027-01-09, at b3a5e19

I drove the built page in Chromium with timed key events and real clicks. I tried the ticket's second case, each computer, the practice box, a seventh recording, stuck keys, 1,400 letters, capitals, Cyrillic, skipped and retyped words, the wrong sentence, and the sentence twice. I also tried two tabs, keys during a question, a phone's width, the print styles, and killing the browser after keeping, correcting, removing and forgetting. Nothing was lost or came back, nothing panicked, and I saw no proved rule fail.

Below, A, B and F are the recordings in TICKET.md, and keys are timed as they are there.

### Bug: a bouncing click on "Find my settings" skips Compare, if Compare is slow to open

- **Input:** in a window 1,400 px wide, type the first sentence 12 times with a space after each, which is 1,404 letters. On Check, click "Find my settings" twice, 150 ms apart, without moving the pointer.
- **Right answer:** Compare. README.md says that once a button has acted, all of them ignore clicks for 0.4 seconds.
- **What it did:** the second click pressed "Set up my computer", and the page ended on Set up, in 5 tries of 5. So the person sees the chosen computer's advice, and not the comparison that they asked for.
- **With ordinary typing:** keep A, B, F, A, B and F, and type A. With Chromium's processor slowed three times, as for an older computer, it happened in 3 tries of 5. At full speed it didn't.

### For the owner to decide

1. **Double letters in extra typing are swallowed without being listed.** README.md names this gap, but it can undo two of the spec's promises, with no warning of a rough guess. Correcting the labels by hand is the only remedy.
   - Type the first sentence twice without a mistake, with a space between. Hold each key for 100 ms, and leave 200 ms between keys, or 160 ms within a double. The page finds 30 strays, and advises a 200 ms delay, or 500 ms on Windows. That swallows all 28 double letters ("al wek the bes…"), and only 12 are listed. No filter would have left nothing to fix.
   - Type A, and then " hello from bill" with 90 ms within each double. The page advises a 100 ms delay and says "Every letter you meant gets through", while its replay ends "helo from bil".
2. **One stray key on Type makes a recording, which counts as much as a whole sentence.** It's in the list, but the advice gives no warning that it's so short.
   - Keep A and B, type F, and turn the switch on. The advice is no hold and a 100 ms delay. Press "Keep this and type another" with Space, and let the Space bounce. The bounce becomes recording 4, and is favored as the newest. The advice is now a 70 ms hold and no delay, which swallows F's b.
   - With the switch off, keep A and B, and touch the a for 40 ms. That one letter rules out the 50 ms hold, so the advice leaves 4 to fix, where it had left nothing.

## 2027-01-09, at 7212b49

I drove the built page in Chromium again, where the review above didn't go. I typed 89 generated shaky copies, with bounces, brushes and held keys, in 30 sets, with corrections, removals and reloads. The page read what was meant in every copy. Its advice, totals, grid, star, trial and counts of swallowed letters all matched a model that I wrote separately, on Compare and for each computer, with the switch on and off.

I also tried the ticket's other five cases, going Back to a page while another tab had changed its recordings, a frozen tab, blocked storage, plain HTTP, what's left in storage after forgetting, windows as small as a 300% zoom leaves, high contrast, printing in dark mode, and 4,700 letters in the practice box. Nothing was lost, nothing panicked, and I saw no proved rule fail. I found no new kind of bug, but the one above can do more than it says.

### Bug: a bouncing click on "Set up my computer" changes the saved computer, if Set up is slow to open

- **Input:** in a window 1,400 px wide, type the first sentence 12 times with a space after each. Choose Linux on Set up, and go to Compare. Click the middle of "Set up my computer", and click again 150 ms later, 10 px to the right.
- **Right answer:** Set up, for Linux. README.md says that once a button or a tab has acted, all of them ignore clicks for 0.4 seconds.
- **What it did:** the second click chose Mac, in 5 tries of 5, and a new tab opened on Mac too. So the person gets another computer's advice until they notice.
- **With ordinary typing:** it didn't happen with seven ordinary recordings, even with the processor slowed six times.
- **To see this bug or the one above,** the second click has to count as a single click, as it does when a shaky pointer has moved. With `clickCount: 1` in Chromium's protocol, each happened in 6 tries of 6, and with `clickCount: 2`, in none of 6. So a real mouse that stays still shouldn't show either, though the input above says not to move it.

### For the owner to decide

1. **A worse burst of slips can take away the filter that cures it.** README.md names this gap: three slips in a run are taken as meant. The advice gives no warning of a rough guess. Below, each x is held for 40 ms, and the rest of the first sentence is typed without a mistake.
   - "all xxweek xxthe xbees xhave…" is advised a 50 ms hold, with nothing to fix instead of 6.
   - "all xxxweek xxxthe xbees xhave…" is told "None of the settings we tried would help", though that hold would remove all eight.
   - "all xxxweek xxxthe bees have…" is told "There were no stray letters, so you need no filter."
2. **The directions for Linux and a Mac never turn key repeat back on.** That matters when the advice changes after it's been followed, as it can by the switch.
   - Keep the first sentence, with its a and its first w each held until they've repeated six times. Type the second with bounces on its first t and h, and type the "ee" of "three" by holding the key for one repeat.
   - Linux is told "Repeat Keys: off", and the e is listed. Turn the switch on, and it's told "Repeat Keys: as it is" and "Every letter you meant gets through". Someone who follows both still has key repeat off, and loses that e. A Mac's directions don't mention key repeat unless it's to be turned off.
