# Meant and Typed

A shaking hand types letters that weren't meant. A key bounces, a neighbor gets brushed, or a key stays down and repeats. A computer's keyboard **filter** can ignore such **strays**, but a filter that's too strong also **swallows** letters that were meant, such as the second l of "will".

This page finds the filter that suits one person's hands. You copy a sentence, and it replays your typing through many filters. It advises the one that leaves the least **to fix**, which is the fewest letters that you'd have to delete or type to get what you meant. It needs a keyboard with real keys. There's no server, and nothing leaves your browser.

A filter has three settings:

- The **minimum hold** is how long a key has to stay down to count. Computers call it Slow Keys.
- The **repeat delay** is how long a key is ignored after it comes up. Computers call it Bounce Keys.
- **Held keys type once** turns key repeat off.

## Try it

You need Stet, and node 22.15 or later. Run this in the project's folder, and open http://127.0.0.1:8080.

    stet run --watch

1. Press "See an example". The page shows a made-up recording of shaky hands, with a label on each press.
2. Press "Find my settings". The page says **"These settings leave 1 letter to fix, instead of 24."** It advises a 50 ms hold, a 100 ms delay and held keys typing once, and shows that this would swallow an l of "will".
3. Press "Set up my computer", and choose Mac. A Mac has no repeat delay, so it's advised a 70 ms hold and held keys typing once, which leave 9 letters to fix.

## Get your own advice

There are four steps. If the example is open, "Type it yourself" takes you to the first.

1. On **Type**, copy the sentence and leave the mistakes in. The page records when each key goes down and up.
2. On **Check**, look at the **label** that the page has guessed for each press, such as "Meant" or "Bounce". Correct any that's wrong, since the advice goes by the labels.
3. On **Compare**, read the advice. A grid shows how every other pair of hold and delay would do, and you can watch your typing replayed through each.
4. On **Set up**, choose your computer. You get the best of the settings that it offers, a practice box to try them in, and directions for turning them on.

A tremor changes from day to day, so press "Keep this and type another", and come back on other days. One advice then covers all your recordings, and two more things appear:

- **The trial** shows how the advice from your earlier recordings would have done on the last one.
- **The switch**, "Favor my newest recording", gives the newest the most say. Turn it on if your hands have changed.

Anything that you type which isn't in the sentence is **extra typing**, and the page can only guess whether you meant it. When it guesses that you did, the recording is **doubtful**, and the advice warns you to look at the labels.

## What's proved, and what's only tested

Stet's prover has shown that each proved statement holds for every input, whenever the page's work finishes. The proofs have three gaps.

- **They go by the labels,** and how well those are guessed is only tested. If a letter that was meant is taken for a stray, the advice may swallow it without listing it, and may really be worse than no filter.
- **They stop short of the screen.** It's only tested that each part of the page draws the right things, from the right recordings, and follows the switch.
- **They cover Set up only where it says "for each computer".** The rest of what's proved about the advice is proved for Compare. Set up chooses in the same way, but that's only tested.

The prover's model of a page is experimental. The page has only been tried in Chromium, with simulated typing, and other keyboard layouts only with made-up events.

**Replaying with every filter off reproduces exactly what was typed.**

- It's proved that a key which types one character adds it to the recording, on any layout, within the rules under [Typing](#typing). A release changes no letter, and nor does a shortcut with Ctrl or Command. A letter's key counts as one press when it goes down, and its repeats and its release add none.
- It's proved that a replay with no filter gives back just the recorded letters, in order. A filter blocks a letter just when one of its settings calls for that, and notes a true cause. A press that's held long enough, and comes late enough after the same key, always types its letter.
- It's only tested that the page hears and times every key, stops when the box is full, tells keys apart when the browser doesn't name them, and saves the typing.

**The advice is never worse on any one recording than no filter.**

- That's proved on Compare and for each computer, with the switch on or off. So is that it spares four fifths of what was meant in each recording, and that each recording's figures are those that it would have alone.
- It's proved that the advice, its ties, the trial and "no setting suits them all" follow the rules under [The advice](#the-advice), given the filters that are tried. It's proved that "to fix" is the fewest, and that a computer is only advised settings that it offers.
- It's only tested that every choice of settings is tried, and that following a computer's directions gives just the advised filter, whichever were followed before.

**Turning the switch on never leaves more to fix on the newest recording.**

- That's proved on Compare and for each computer. It's also proved that the switch never decides whether a filter is advised, only which, and that it has no effect on one recording.

**Intended letters that the advice would swallow are always shown.**

- It's proved, on Compare and for each computer, that the advice lists exactly the intended letters that it blocks in each recording, and leaves no more to retype than it lists.
- It's proved that each letter goes by the label of its own press, that a correction always overrides a guess, and that no run of extra typing is guessed to have three slips.
- It's proved that a recording is doubtful just when the rule under [The labels](#the-labels) says so. In one that isn't, every press that counts as wanted has a place in the sentence, or was labeled by the person. Finding those places is only tested.
- It's only tested that the page draws the whole list, with each letter's word and reason, on a phone, a desktop and paper.

**A kept recording only goes when the person says so.**

- It's proved that keeping only moves on once the browser has said that the recording is stored. Keeping, correcting and starting over never delete a kept recording, and correcting or removing one changes no other.
- It's only tested that what's stored has every press, time and correction, that it's never stored over an older recording, and that a recording only goes by "Remove" or "Forget everything".
- Killing the browser, really filling its storage, and keeping in two tabs at the same instant were each tried once in Chromium, outside the tests.

**Nothing requires dragging or double-clicking.** This is only tested, by going through every step with single clicks, and again by keyboard alone.

Every other rule below is only tested. The tests also compare the replay, the advice and the trial with a slow, plain model, on generated recordings.

## The rules

### Typing

- **A key is recorded if it types exactly one character,** up to 1,500 letters. That leaves out an input method, a key that types two at once, and a shortcut with Ctrl or Command. A letter with Alt, or with Ctrl and Alt, is recorded even where it's a shortcut, since some keyboards type that way.
- **A held key's repeats aren't recorded if its press wasn't,** as when it went down before recording began, or with Ctrl, even once Ctrl has come up.
- **Backspace does nothing.** Replayed after its mistake had been filtered out, it would erase a good letter.
- **A release that isn't reported** is put at the moment that the window or the page was left, Command came up, or the same key went down again, whichever was first. A Mac reports none while Command is down.
- **While any recording is kept, typing of fewer than five presses isn't a recording yet.** A held key is one press, even if other keys come between its repeats. Such typing stays in its box and plays no part in the later steps. Type says that it's too short to count, and offers only "Start over". From the fifth press it all counts, as it does whenever nothing is kept. A kept recording counts however short it is.
- **An empty box is on the sentence after the last kept recording's,** even if another tab kept that. The first letter, or "Another sentence", settles its sentence.
- **"Start over" erases only the current typing,** and stays on its sentence. It asks first, and "Don't erase" declines.

### The labels

- **The intended letters** are all those of a "Meant" press, the first two of one that was "Held for a double", and the first of one that was "Held too long". The other labels are "Bounce", "Brushed neighbor" and "Other slip".
- **Choosing any label corrects a press,** even the label that was guessed, and changes no other press.
- **Holding a key is a way to type a double letter.** If no other press supplies the second letter, the first repeat counts as meant. A key that ran on further was "Held for a double".
- **Capitals don't matter, and a letter that was never typed isn't counted,** since no filter could supply it.
- **Whole words can be skipped,** however many. Once the typing has gone on with seven characters of the sentence, those presses have their places, and the mark on Type follows them. Bounces and held keys may come among the seven. After any other stray there, the sentence is only picked up at a later word, and the presses before that are extra typing.
- **Extra typing can be deliberate.** Take each unbroken run of presses that have no place in the sentence. If three or more of them would be guessed "Other slip", each of those is guessed "Meant", or "Held too long" if it repeated. The run's bounces and brushed neighbors keep their labels.
- **A recording is doubtful** while it has an uncorrected press that has no place in the sentence, and is guessed "Meant" or "Held too long". That changes no guess and no advice.

### The advice

- **Each recording is labeled and replayed by itself.** The repeat delay runs from a key's last release, even if that press was filtered out. The minimum hold makes a held key's repeats come that much later, so its last few are lost.
- **A filter qualifies** if, on every recording, it leaves no more to fix than no filter, and four fifths of what was meant needs no retyping. A recording in which nothing was meant passes that floor.
- **The advice is the qualifying filter with the least to fix in total,** if that beats no filter and something was meant. Otherwise it's to leave the filters off. If filters lower the total of several recordings but none of those qualifies, the page says that no setting suits them all.
- **With the switch on, the least to fix on the newest recording comes first,** and the total second. The older recordings still decide which filters qualify.
- **A tie** goes to the filter that swallows fewer letters in total, and then to the one that leaves key repeat on, has the shorter hold, and has the shorter delay. So held keys only type once where that helps.
- **There's a trial whenever there are two or more recordings.** It takes the filter that would be advised without the last, and gives its fixes and swallowed letters on the last. So with the switch on, it favors the last but one.
- **Each computer is advised from the settings that it offers.** Windows has a hold of 300, 500, 700 or 1,000 ms, or else a delay of 500, 700 or 1,000 ms with neither of the other settings. A Mac has no delay, and Linux has every setting.

### What Compare and Set up show

- **The switch is just above the advice,** and says "On" or "Off". It starts off, and changes no recording and no label. With one recording or the example it's hidden, but keeps its setting. The headline and the grid always give totals, while the grid's star, "Recommended", the practice box and the directions follow the advice.
- **If any recording is doubtful, a warning comes just under the headline,** even when no filter is advised. It says that some typing wasn't in the sentence, that the advice may be wrong and may swallow letters that aren't listed, and to look at the labels on Check. With several recordings, it names the doubtful ones.
- **With the switch on, a line comes next** that names the newest recording, and gives its fixes with and without the advice, even if that's no filter. The warning and this line are printed, and the switch isn't.
- **The advice is called a rough guess** if every recording is under half copied. With one recording of the person's own, it invites another day's typing.
- **The grid never shades a pair as better unless it qualifies.** Dark green leaves at most a quarter of the fixes. Any recording that rules out the chosen pair is marked.
- **The directions give every setting that the computer offers,** and turn key repeat on unless held keys are to type once. When no filter is advised, they turn the filters off, and there's no practice box.
- **What's in the practice box** is filtered afresh when the switch is turned, and goes when another computer is chosen.

### The list of recordings

- **The list is at the foot of every step,** and every step is open while it has a recording. It numbers them in the order that they were kept, with the current typing last. The last is the newest, whichever is on show. Any can be corrected on Check, or replayed and plotted on Compare. The example is shown alone, and can't be kept.
- **Six can be kept,** each with its corrections and the date and time of keeping. A seventh is refused with the reason, and so is one that the browser won't store. Either stays as the current typing. A correction that the browser won't store is refused too, and the page says so.
- **Kept recordings, the computer and the switch** are shared by every tab, and outlast closing the browser. The current typing stays in its own tab, where it outlasts a reload.
- **"Remove" and "Forget everything" both ask first.** Forgetting takes the kept recordings, this tab's current typing and the chosen computer, and turns the switch off. It leaves another tab's current typing.

### The controls

- **One shaky press does one thing.** Every button and tab ignores a click or a key that begins within 0.4 seconds of the end of one that acted. That goes by when they were made, however long the page takes over the first.
- **A held key acts once.** Enter or Space works a button once, and an arrow moves one tab, taking the focus with it.
- **A brushed key or a second click doesn't take the focus from the typing.** In either box, Tab does nothing for 0.4 seconds after a letter, or the next space would press a button.

## Limits

### Guesses that go wrong

Correcting the labels on Check mends each of these.

- **Three real slips in one run are taken as meant.** That brings the warning, and can take away the filter that would cure them.
- **Extra typing can be taken for strays.** One or two deliberate letters are taken for slips, and quickly typed neighbors for brushes. Both presses of a double letter are taken for bounces if they're within half a second, and a held double for a key that was held too long. If all of the extra typing is taken for strays, there's no warning. Otherwise the warning goes once the doubtful presses are corrected, even if a letter beside them is still wrong.
- **Extra typing that shares letters with the sentence can take their places.** Those letters bring no warning, and may break the rest into runs that are too short to count as deliberate.
- **A key that repeats after another has come between** starts a new press, to keep the letters in order. That press is usually guessed to be a bounce.

### Other limits

- **Check doesn't point out the doubtful presses.** The warning only names recordings, and "Next stray" skips a press that's labeled "Meant".
- **The five-press rule only guards against a few strays.** A bounce is a press of its own, and five stray presses make a recording that counts like any other, with no warning that it's short.
- **Strays that are left in the box start the next recording,** unless the person starts over. That includes the bounce of a Space that pressed "Keep this and type another".
- **A click that's made after the 0.4 seconds counts even if the page is still busy,** and lands on whatever is then drawn there.
- **If the browser doesn't name the keys,** one that's released as another character, such as "!" as "1", isn't seen to come up, and gets too long a hold.
- **Recordings are kept in one browser,** and go if its site data is cleared, or a private window is closed.
- **A browser has no lock on its storage.** If two tabs each keep a sixth recording within a few milliseconds, both stay, and no more can be kept until there are five.
- **Long recordings are slow.** Compare opens in about 0.2 seconds with seven ordinary sentences. With all seven at 1,500 letters it takes 5 to 9 seconds, and so does Set up for Linux. Turning the switch takes about a tenth of a second even then.
- **The computers' choices haven't been checked on real machines.** They and their directions were written from memory, and the real filters may differ in detail from the one modeled here. A Mac's slider has no numbers, so its hold can only be set roughly.

## Working on it

    stet prove            # proves the claims
    stet test --scripts   # runs the tests, and the scripts in test/, which need Chromium
    stet release          # writes the site to site/dist

The code is in site/src, and each file's tests are beside it. hands.tests has the helpers that the page tests share.

- **rules/** has the plain functions and their claims. Typing goes from recorder.stet to sample.stet, which labels it, and then to recommend.stet, which gives the advice. choose.stet does the choosing, and advice_spec.stet says what it has to come to. The spec functions, the claim in `Sample.intends` and model.tests repeat the code on purpose, as checks on it, so don't merge them with it.
- **state/** has what the page remembers. current.stet is the current typing, shelf.stet has the kept recordings, and list.stet puts those together. session.stet has the step, and the commands that concern several of them.
- **views/** has what the page draws. Every button and row of tabs comes from controls.stet, which filters their bounces.

The page uses Stet's look, icons, tabs, dialog and extra/data_table. It leaves these parts:

- extra/diff_view marks words and lines, and the replay has to mark each press with its fate.
- Tooltips need a pointer that rests, and toasts go away by themselves. Neither suits a tremor.
- extra/zoomable is worked mainly by dragging, and shortcuts would be set off by stray presses.
- The look's switch is a checkbox, which a bouncing click would turn back, and which Enter doesn't work. So the switch is one of the page's own large buttons.
- `dialog.confirm` has its own buttons, which a bouncing click could press, so each question is an `AlertDialog`.
