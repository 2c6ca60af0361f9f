import ./press { gap_before, letters_of, text_of }

fn holds(recorder: Recorder) -> List<Int> { recorder.presses.map(press => Int(press.hold_ms)) }

test "keys that overlap each keep their own times" {
  var recorder = Recorder()
  recorder.key_down("KeyA", 'a', 100)
  recorder.key_down("KeyS", 's', 130)
  recorder.key_up("KeyS", 150)
  recorder.key_up("KeyA", 220)
  recorder.key_down("KeyA", 'a', 255)
  recorder.key_up("KeyA", 300)
  expect text_of(letters_of(recorder.presses)) == "asa"
  expect holds(recorder) == [120, 20, 45]
  expect gap_before(recorder.presses, 1) is none
  expect gap_before(recorder.presses, 2) == 35
}

test "a held key is one press, even if Shift is let go partway" {
  var recorder = Recorder()
  recorder.key_down("KeyT", 'T', 0)
  recorder.key_repeat("KeyT", 'T', 500)
  recorder.key_repeat("KeyT", 't', 530)
  recorder.key_up("KeyT", 540)
  expect text_of(letters_of(recorder.presses)) == "TTt"
  expect holds(recorder) == [540]
}

test "a key that repeats after another has come between stays in order" {
  var recorder = Recorder()
  recorder.key_down("KeyA", 'a', 0)
  recorder.key_down("KeyS", 's', 20)
  recorder.key_repeat("KeyA", 'a', 500)
  expect text_of(letters_of(recorder.presses)) == "asa"
}

test "a key that was down before the recording is ignored" {
  var recorder = Recorder()
  recorder.key_repeat("Space", ' ', 10)
  recorder.key_up("Space", 20)
  expect recorder.presses.is_empty()
}

test "a press ends once, even if its release is lost or late" {
  var recorder = Recorder()
  recorder.key_down("KeyA", 'a', 0)
  recorder.key_down("KeyA", 'a', 300)
  recorder.key_down("KeyB", 'b', 350)
  recorder.release_all(400)
  recorder.key_up("KeyB", 9000)
  expect holds(recorder) == [300, 100, 50]
}
