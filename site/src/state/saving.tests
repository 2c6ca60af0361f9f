// Work that was saved in today's JSON has to go on opening, whatever its fields are called here.
import test_tabs { BrowserTab, open_blank_tab, open_tab }
import ../hands { choose, read_all, tally }

with test_tabs

const one_press = `"presses":[{"code":"KeyA","letter":"a","down_ms":0,"hold_ms":120}]`

fn open_saved(fields: Str) -> BrowserTab {
  tab = open_blank_tab()
  tab.store(:tab, "session", `{"step":"checking",` + fields + "}")
  tab.visit("/")
  tab
}

test "the recording that was on show is shown again" {
  other = open_tab("/")
  kept = `"kept_at":"2026-01-01T00:00:00Z","passage":"garden","corrections":[],` + one_press
  other.store(:unsent, "kept/a", `{"turn":1,` + kept + "}")
  other.store(:unsent, "kept/b", `{"turn":2,` + kept + "}")
  tab = open_saved(`"chosen_id":"kept/a"`)
  expect read_all(tab, "[aria-selected=true]") == ["2. Check", "Recording 1"]
}

test "the corrections go to the example if that was open, and otherwise to the typing" {
  corrections = `"corrections":[[0,"slip"]],`
  expect tally(open_saved(corrections + `"is_example":true`)) == "113 0 9 7 2 1"
  expect tally(open_saved(corrections + one_press)) == "0 0 0 0 0 1"
}

test "opening saved work leaves no second copy of the typing" {
  tab = open_blank_tab()
  saved = `{"step":"checking","passage":"garden","is_passage_settled":true,"presses":[`
    + `{"code":"KeyA","letter":"a","down_ms":0,"hold_ms":120,"repeats":[]}],"resumed":0,`
    + `"corrections":[],"is_example":false,"computer":"windows","chosen_id":"current"}`
  tab.store(:tab, "session", saved)
  tab.visit("/")
  choose(tab, "1. Type")
  expect read_all(tab, ".typed-text") == ["a"] and tab.stored_keys(:tab) == ["session"]
}
