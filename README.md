# Meant and Typed

A page for someone whose hands shake. It finds the keyboard filter settings that remove their stray presses while sparing their double letters. It needs a keyboard with real keys. There's no server. Kept recordings, the chosen computer and the switch that favors the newest recording stay in the browser, and outlast closing it. The current typing stays in its tab, where it outlasts a reload.

1. **Type** a sentence, leaving the mistakes in. Or press "See an example".
2. **Check** the labels that the page gave your presses, and correct any with the large buttons.
3. **Compare** the recommended minimum hold and repeat delay with every other pair, and watch your typing replayed through each.
4. **Set up** your computer with the best of the settings that it offers, after trying them in a practice box.

A tremor changes daily, so press "Keep this and type another", and come back on other days. One advice then covers all the recordings. If your hands have changed, turn on "Favor my newest recording".

It's written in Stet, whose pages are experimental. It has only been tried in Chromium, with simulated typing.

    stet run --watch    # serves the page
    stet prove          # proves the claims
    stet test           # runs the tests, and with --scripts those in test/, which need node
    stet release        # writes the site to site/dist

In site/src, rules/ has the plain functions and their claims, state/ has what the page remembers and how it hears the keys, and views/ has what it draws.

## The rules

The proofs cover what the page works out, whenever that work finishes. The rules share three gaps:

- **"Meant", "intended" and "to fix" go by the labels,** which are guesses until they're corrected. How good the guesses are is only tested. If a letter is wrongly taken for a stray, the advice may swallow it without listing it, and may really be worse than no filter. That's likeliest with double letters typed outside the sentence. The advice warns of such typing, within the limits given below.
- **What the page shows is only tested.** That includes the totals in the headline and the grid, and that each part of the page uses the right recordings.
- **On Set up, a rule is only proved where it says "for each computer".** The rest is proved for Compare. Set up chooses its advice and its trial in the same way, but that's only tested.

**Replaying with every filter off reproduces exactly what was typed.**

- Proved: a key that types one character adds that character to the recording, on any layout and with AltGr too. Letting a key go changes no letter, and nor does a shortcut with Ctrl or Command. A replay with no filter gives back just the recorded letters, in order.
- Exceptions: a held key's repeats aren't recorded if its press wasn't, as when it went down before recording began, or with Ctrl. A letter with Alt, or with Ctrl and Alt, is recorded even where it's a shortcut, since some keyboards type that way.
- Only tested: that the page hears every key and times it correctly, the limit of 1,500 letters, telling keys apart when the browser doesn't name them, and the saving. Other layouts were tested with made-up events, and not with real keyboards.

**A kept recording replays as it was typed, and only goes when the person says so.**

- Proved: "Keep this and type another" only moves on once the browser has said that the recording is stored. Keeping, correcting and starting over never delete a kept recording, and correcting or removing one changes no other. These rest on Stet's experimental model of a page.
- Only tested: that what's stored has every press, time and correction, and replays in a later tab. So are the limit of six, the order, and two tabs at once.
- Only tested: that a new recording is never stored over an older one, and that a recording only goes by "Remove" or "Forget everything", after asking.
- Tried once in Chromium, outside the tests: killing the browser, really filling its storage, and two tabs keeping at the same instant.

**While a recording is kept, up to four presses in an empty typing box never change the advice.**

- Proved: a key that types a letter counts as one press when it goes down. Its repeats and its release count for nothing, even if other keys come between.
- Only tested: that the page leaves out typing of fewer than five, which is tried with generated presses and reloads.

**The recommendation is never worse on any one recording than no filtering.**

- Proved, on Compare and for each computer, with the switch on or off: that rule itself, and that at least four fifths of what was meant in each recording needs no retyping. Each recording's figures are those that it would have alone.
- Proved: a filter is only advised if it leaves less to fix in total than no filter, and something was meant.
- Proved: of the filters that are tried and that qualify, the advice leaves the least to fix in total, or with the switch on, on the newest recording. Qualifying, ties and "no setting suits them all" follow the rules below.
- Proved: there's a trial whenever there are two or more recordings, and only then. It takes the filter that would be advised without the last recording, and gives that filter's fixes and swallowed letters on the last.
- Proved: "to fix" is the fewest letters to delete or type, to turn what reaches the screen into what was meant. A corrected label always overrides the page's guess.
- Proved: a computer is only advised settings that it offers, going by the list below.
- Only tested: following the typing past skipped words. That's tried for every stretch of words in each sentence, and on generated shaky copies that skip none, which it mustn't misread more.
- Only tested: that every choice of settings is tried, the grid's shading, the marks on recordings that rule a pair out, the warning of a rough guess, and the plots. The advice and the trial are also compared with a plain model, on generated recordings. It's only tested, too, that following a computer's directions gives just the advised filter, whichever were followed before, which is tried for every pair of filters that can be advised.

**The advice never leaves more to fix on the newest recording with the switch on than with it off.**

- Proved, on Compare and for each computer: that rule itself.
- Proved: the switch never decides whether a filter is advised, only which, and with one recording it has no effect.
- Only tested: that the page puts the newest recording last, that each part of it follows the switch, and the line under the headline. So are remembering and forgetting the switch, sharing it between tabs, and that it changes no recording and no label.

**Intended letters that it would swallow are always shown.**

- Proved, on Compare and for each computer: the advice lists exactly the intended letters that it blocks in each recording, and leaves no more letters to retype than it lists.
- Proved: each replayed letter goes by the label of its own press. The intended letters are all those of a "meant" press, the first two of one that was "held for a double", and the first of one that was "held too long".
- Proved: the replay blocks a letter when one of the three settings calls for it, and only then, and notes a true cause. A press that's held long enough, and comes late enough after the same key, always types its letter.
- Proved: in one run of presses that aren't in the sentence, at most two are guessed to be "other slips". The rest may still be taken for bounces or brushes.
- Only tested: that the page draws the whole list, each letter under its own recording, on a phone, a desktop and paper, and the word and the reason that it gives for each letter. The replay and its list are also compared with a plain filter, on generated recordings.

**The advice has a warning while any recording is doubtful.**

- Proved: a recording is doubtful just when the rule below says so. In one that isn't, every press that counts as wanted has a place in the sentence, or was labeled by the person.
- Only tested: finding each press's place, and that the page shows the warning and names the right recordings, on Compare, for each computer and on paper.

**Nothing requires dragging or double-clicking.** This is only tested: the tests go through every step by single clicks, and again by keyboard alone. That a brushed key or a second click doesn't take the focus from the typing is tested too. So is that one press of an arrow key moves one tab, however long it's held, and that the focus stays with that tab. Stet's pages press a button just once for a held Enter or Space, which is tested too.

**One shaky click does one thing.** Every button and tab ignores a click or a key that begins within 0.4 seconds of the end of one that acted. That goes by when they were made, however long the page takes over the first. It's only tested, with each kind of control on every step, and in Chromium with a page that has fallen behind. A click that's made later than that counts, even if the page is still busy, and lands on whatever is then drawn there.

## Several recordings

- **Six can be kept,** each with its corrections and the date and time of keeping. A seventh is refused with the reason, and so is one that the browser won't store. Either stays as the current typing. The example is shown alone, and can't be kept.
- **While any is kept, current typing of fewer than five presses isn't a recording yet.** A held key is one press. That typing stays in its box, outlasts a reload, and goes by "Start over". It isn't listed, checked, advised on, tried on or favored. Type says that it's too short to count, and offers neither "I'm done typing" nor keeping. From the fifth press, it all counts.
- **That only guards against a few strays.** Five stray presses count as a recording, and a bounce is a press of its own. Strays that are left in the box become the start of the next recording. With none kept, even one press counts, so short typing starts to count when the last kept recording goes. A kept recording counts however short it is.
- **The list** is at the foot of every step. It numbers them in the order that they were kept, with any current typing that counts last. Any can be corrected on Check, or replayed and plotted on Compare. Every step is open while there's any.
- **An empty recording is on the sentence after the last kept one's,** even if another tab kept that. The first letter, or "Another sentence", settles its sentence, and "Start over" stays on it.
- **A kept recording only goes** by "Remove" or "Forget everything", which both ask first. Forgetting also takes this tab's current typing and the chosen computer, and turns the switch off, but leaves another tab's current typing. "Start over" erases only the current typing, and its question is declined by "Don't erase".
- **A filter qualifies** if, on every recording, it leaves no more to fix than no filter, and spares four fifths of what was meant. A recording in which nothing was meant passes that floor. Each is labeled and replayed by itself.
- **The advice** is the qualifying filter with the least to fix in total, if that beats no filter and something was meant. The switch below puts the newest recording first. With several recordings, if filters lower the total but none of those qualifies, the page says that no setting suits them all. It's called a rough guess only if every recording is under half copied.
- **The grid** gives totals, and never shades a pair as better unless it qualifies. Dark green leaves at most a quarter of the fixes. Any recording that rules out the chosen pair is marked.
- **The trial** takes the advice from all but the last recording, and shows how it does on the last. With one recording there's no trial, and the page invites another day's typing.

## Favoring the newest recording

- **The switch** "Favor my newest recording" is just above the advice on Compare and Set up, when there are two or more recordings. It starts off, and says "On" or "Off". Every tab shares it, and it outlasts closing the browser. With one recording or the example it's hidden and has no effect, but keeps its setting. It changes no recording and no label.
- **The newest** is the last in the list, whether it's kept or is the current typing, and whichever is being replayed.
- **While it's on,** the advice is the qualifying filter with the least to fix on the newest recording, on Compare and for each computer. A tie goes to the least in total, and then as any other tie does. So it never leaves more to fix on the newest than with the switch off. The older recordings still decide which filters qualify.
- **The star, "Recommended", the practice box and the directions** follow that advice, while the headline and the grid still give totals. What's already in the practice box is filtered afresh.
- **A line under the headline,** below any warning of doubt, names the favored recording, and gives its fixes with and without the advice, even if the advice is no filter. The line is printed, and the switch isn't.
- **The trial** favors the last recording but one.

## Doubtful recordings

- **A recording is doubtful** while it has an uncorrected press that has no place in the sentence, and is guessed "meant" or "held too long". Choosing any label for a press corrects it, even the label that was guessed.
- **If any is, the advice has a warning** just under its headline, even when no filter is advised. It says that some typing wasn't in the sentence, that the advice may be wrong and may swallow letters that aren't listed, and to look at the labels on Check. With several recordings, it names the doubtful ones. It changes no guess and no advice.
- **There's no warning for extra typing that's all taken for strays,** such as one or two deliberate letters, or a quick double letter by itself. Nor is there for extra letters that happen to find places in the sentence. Either can still make the advice wrong.
- **The warning names recordings, and not presses.** It goes once the doubtful presses are corrected, even if a letter beside them is still wrongly taken for a bounce. It comes for three real slips in a run too.

## What was decided

- **"Repeat delay" means Bounce Keys:** after a key comes up, it's ignored for that long, even if that press was itself filtered out. "Minimum hold" means Slow Keys, which also makes a held key's repeats come that much later, so its last few are lost.
- **There's a third setting, "held keys type once",** since neither of the pair cures a key that's held too long. It's only advised when it helps.
- **Typing that isn't in the sentence can be deliberate.** Take each unbroken run of presses that have no place in the sentence. If three or more of them would be guessed "other slip", each of those is guessed "meant", or "held too long" if it repeated. One or two stay slips, and the run's bounces and brushed neighbors keep their labels. A correction wins, and changes only its own press. The rule guesses wrong in these ways:
  - Three real slips in one run are taken as meant, and one or two deliberate letters as slips.
  - Extra typing that shares letters with the sentence can take their places. That may break it into runs that are too short.
  - In extra typing, both presses of a double letter are taken for bounces if they're within half a second, so a delay may be advised that swallows one unlisted. Quickly typed neighbors are taken for brushes, and a held double for a key that was held too long.
- **Holding a key is a way to type a double letter.** If no other press supplies the second letter, the first repeat counts as meant. A key that ran on further is labeled "held for a double".
- **Backspace does nothing.** Replayed after its mistake had been filtered out, it would erase a good letter. Only keys that type exactly one character are recorded, up to 1,500 letters. That leaves out an input method, and a key that types two at once.
- **A release that isn't reported** is put at the moment that the window or the page was left, Command came up, or the same key went down again, whichever was first. A Mac reports none while Command is down.
- **Tab does nothing for 0.4 seconds after a letter,** in either box. It was probably brushed, and the next space would press a button.
- **Enter or Space works a button once,** however long it's held.
- **Whole words can be skipped,** however many. Once the typing has gone on with seven characters of the sentence, those presses have their places, and the mark follows them. Bounces and held keys may come among the seven. After any other stray there, the sentence is only picked up at a later word, and the presses before that count as typing that isn't in it.
- **A letter of the passage that was never typed isn't counted,** since no filter could supply it.
- **A tie** goes to the filter that swallows fewer letters in total, and then to the one that leaves key repeat on, has the shorter hold, and has the shorter delay.
- **Each computer's directions give every setting that it offers,** and turn key repeat on unless held keys are to type once. When no filter is advised, Set up gives directions to turn the filters off, with key repeat on, and has no practice box.
- **Windows offers** a hold of 300, 500, 700 or 1,000 ms, or else a delay of 500, 700 or 1,000 ms with neither of the other settings. A Mac has no delay, and Linux has every setting.

## Limits

- **Recordings are kept in one browser,** and go if its site data is cleared, or a private window is closed. A correction that the browser won't store is refused, and the page says so.
- **A browser has no lock on its storage.** If two tabs each keep a sixth recording within a few milliseconds, both stay, and no more can be kept until there are five.
- **Compare opens in about 0.2 seconds** with seven ordinary sentences. With all seven at the limit of 1,500 letters, it takes 6 to 9, and so does Set up for Linux. Turning the switch takes about a tenth of a second even then.
- **The computers' choices haven't been checked on real machines.** They and their directions were written from memory, and the real filters may differ in detail from the one modeled here. A Mac's slider has no numbers, so its hold can only be set roughly.
- **The repeats of a key that went down with Ctrl** aren't recorded, even once Ctrl has come up.
- **A key that repeats after another has come between** starts a new press, to keep the letters in order. That press is usually guessed to be a bounce, and doesn't count toward the five.
- **If the browser doesn't name the keys,** one that's released as another character, such as "!" as "1", isn't seen to come up, and gets too long a hold.

## Stet's parts

The page uses the look, icons, tabs, dialog and extra/data_table. It leaves these:

- extra/diff_view marks words and lines, and the replay has to mark each press with its fate.
- Tooltips need a pointer that rests, and toasts go away by themselves. Neither suits a tremor.
- extra/zoomable is worked mainly by dragging, and shortcuts would be set off by stray presses.
- The look's switch is a checkbox, which a bouncing click would turn back, and which Enter doesn't work. So the switch is one of the page's own large buttons.
- `dialog.confirm` has its own buttons, which a bouncing click could press, so each question is an `AlertDialog`.
