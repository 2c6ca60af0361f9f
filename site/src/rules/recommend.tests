import ./choices { all_filters, pairs }
import ./computers { Computer }
import ./filter { output }
import ./helpers { long_press, tap }
import ./label { Label }
import ./model
import ./press { Press, text_of }
import ./script { perform }

fn best_for(sample: Sample, filters: [Filter]) -> Outcome {
  recommend([sample], filters).best(:everything).outcomes[0]
}

fn advice(passage: Str, script: Str) -> Filter {
  best_for(Sample(passage, perform(script)), all_filters).filter
}

expect advice("good tea", "") == no_filter
expect advice("good tea", "good tea") == no_filter
expect advice("good tea", "g+o+od+ t+ea+") == Filter { delay_ms: 100 }
expect advice("good tea", "g[h]o[p]od[s] t[r]ea[s]") == Filter { hold_ms: 50 }
expect advice("good tea", "good te*a") == Filter { stops_repeats: true }

test "bounces are left alone when the double letters are quicker still" {
  presses = [tap('o', 0), tap('o', 130), tap('h', 500), tap('h', 680)]
  expect best_for(Sample("ooh", presses), all_filters).filter == no_filter
}

test "one light letter is given up for several brushes, and it's listed" {
  presses = [
    tap('t', 0), tap('r', 50, hold_ms: 40), tap('e', 400, hold_ms: 35),
    tap('a', 800), tap('s', 850, hold_ms: 40), tap('c', 1200), tap('h', 1600),
  ]
  best = best_for(Sample("teach", presses), all_filters)
  expect best.filter == Filter { hold_ms: 50 }
  expect text_of(output(best.strokes)) == "tach"
  expect best.swallowed.map(stroke => stroke.letter) == ['e']
}

test "a filter is only advised if four fifths of the text gets through" {
  four: List<Press> = [
    tap('t', 0),
    tap('r', 50, hold_ms: 40),
    tap('y', 90, hold_ms: 40),
    tap('e', 400, hold_ms: 35),
    tap('a', 800),
    tap('c', 1200),
  ]
  expect Outcome(Sample("teach", four), Filter { hold_ms: 50 }).fixes() == 1
  expect best_for(Sample("teach", four), all_filters).filter == no_filter
  expect best_for(Sample("teach", four + [tap('h', 1600)]), all_filters).filter
    == Filter { hold_ms: 50 }
}

test "when nothing was meant, blocking all of it isn't advised" {
  expect advice("tea", "mx") == no_filter
}

test "a bounce that stands in for its letter counts as getting through" {
  sample = Sample("a", [tap('a', 0, hold_ms: 20), tap('a', 50)])
  expect Computer.mac.advice([sample]).best(:everything).filter == Filter { hold_ms: 30 }
}

test "on Windows too, a tie leaves key repeat on, and then goes to the shorter hold" {
  bounce = [tap('a', 0, hold_ms: 400), tap('a', 450)]
  with_repeat = Sample("ab", bounce + [long_press('b', 1500, [500])])
  choices = [Filter { stops_repeats: true }, Filter { delay_ms: 500 }]
  expect choices.map(filter => Outcome(with_repeat, filter).fixes()) == [1, 1]
  expect best_for(with_repeat, choices).filter == Filter { delay_ms: 500 }
  expect best_for(Sample("a", bounce), Computer.windows.filters()).filter
    == Filter { delay_ms: 500 }
}

test "a tie goes first to the filter that swallows less" {
  // The hold loses the meant a, and lets its bounce stand in for it.
  sample = Sample("a", [tap('a', 0, hold_ms: 20), tap('a', 50)])
  choices = [Filter { hold_ms: 30 }, Filter { delay_ms: 50, stops_repeats: true }]
  expect best_for(sample, choices).filter == choices[1]
}

// Its times are in ms, so they fall between the settings, where the model's land on them.
data FineTouch { finger: model.Key, wait: u8, hold: u8, is_long: Bool, label: Label }

test "the advice never leaves more fixes than there were stray letters" (touches: List<FineTouch>) {
  var presses = List<Press>(), labels = Map<Size, Label>(), now = 0, strays = 0
  for at, touch in touches {
    now += touch.wait
    letter = Char(touch.finger.name[0])
    press = if touch.is_long {
      long_press(letter, now, [500, 550])
    } else {
      tap(letter, now, hold_ms: touch.hold)
    }

    strays += match touch.label {
      :meant => 0
      :double => max(0, press.repeats.size - 1)
      :held => press.repeats.size
      else => press.repeats.size + 1
    }

    presses.push(press)
    labels[at] = touch.label
  }

  sample = Sample("sad", presses, labels)
  expect Outcome(sample, no_filter).fixes() == strays
  expect best_for(sample, all_filters).fixes() <= strays
}

fn samples_of(passage: Str, scripts: [Str]) -> List<Sample> {
  scripts.map(script => Sample(passage, perform(script)))
}

// The advice for several copies of "good tea", and whether it says that none suits them all.
fn for_all(scripts: [Str]) -> (Filter, Bool) {
  found = recommend(samples_of("good tea", scripts), all_filters)
  (found.best(:everything).filter, found.none_suits_all)
}

expect for_all([]) == (no_filter, false)
expect for_all(["good tea", "good tea"]) == (no_filter, false)

expect for_all(["g+o+od+ t+ea+", "g[h]o[p]od[s] t[r]ea[s]"])
  == (Filter { hold_ms: 50, delay_ms: 100 }, false)

test "a filter that would cost a good day even one letter isn't advised" {
  expect for_all(["g[h]o[p]od[s] t[r]ea[s]", "good te'a"]).0.hold_ms < 50
  samples = samples_of("good tea", ["g[h]o[p]od[s] t[r]ea[s]", "good te'a"])
  found = recommend(samples, [Filter { hold_ms: 50 }])
  expect found.totals[0].outcomes.map(it => (it.fixes(), it.unfiltered)) == [(0, 5), (1, 0)]
  expect found.best(:everything).filter == no_filter and found.none_suits_all
}

test "a recording in which nothing was meant counts, unless nothing was meant in any" {
  expect for_all(["m'x'", "good tea"]) == (Filter { hold_ms: 50 }, false)
  expect for_all(["m'x'", "m'x'"]) == (no_filter, false)
}

// The advice for several copies of "good tea", going by them all and then favoring the newest.
fn either_way(scripts: [Str]) -> (Filter, Filter) {
  found = recommend(samples_of("good tea", scripts), all_filters)
  (found.best(:everything).filter, found.best(:newest).filter)
}

// The two slips and the light e are each down for 36 ms, so a hold of 50 ms blocks them all.
const slipped = "gx'ood tm'ea"
const light = "g+ood te'a"
const hold = Filter { hold_ms: 50 }

expect either_way([]) == (no_filter, no_filter)
expect either_way([slipped]) == (hold, hold)

test "the newest recording outweighs several older ones, and only the last is the newest" {
  both = Filter { hold_ms: 50, delay_ms: 100 }
  expect either_way([slipped, slipped, light]) == (both, Filter { delay_ms: 100 })
  expect either_way([light, slipped, slipped]) == (both, both)
}

test "of the filters that tie on the newest, the one with the least in total is advised" {
  expect either_way([slipped, "good tea"]) == (hold, hold)
}

test "an older recording still rules out the filter that would cure the newest" {
  expect either_way(["good te'a", slipped]) == (no_filter, no_filter)
}

type Day = List<model.Touch> where 1 <= it.size <= 8
type Days = List<Day> where 1 <= it.size <= 4

test "the advice is what the plain model picks, for any recordings" (days: Days) {
  set_time_limit(120s)
  samples = days.map(day => Sample("sad", model.presses_of(day), model.labels_of(day)))
  filters = Computer.windows.filters() + pairs([0, 50, 100], [0, 50, 150])
  found = recommend(samples, filters)
  expect (found.best(:everything).filter, found.none_suits_all) == model.advise(days, filters)
  expect (found.best(:newest).filter, found.none_suits_all)
    == model.advise(days, filters, favors_newest: true)
}

test "the trial is the plain model's advice for all but the last, marked on the last" (days: Days) {
  set_time_limit(120s)
  samples = days.map(day => Sample("sad", model.presses_of(day), model.labels_of(day)))
  filters = pairs([0, 50, 100], [0, 50, 150])
  advised = recommend(samples, filters)
  last = days.size - 1
  for favor in Favor.all {
    found = advised.trial(favor).map(it => (it.filter, it.fixes(), it.unfiltered))
    (filter, _) = model.advise(days[..last], filters, favors_newest: favor == :newest)
    marks = (filter, model.mark(days[last], filter).fixes, model.mark(days[last], no_filter).fixes)
    expect found == if last == 0 { none } else { some(marks) }
  }
}
