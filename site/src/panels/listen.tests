import test_tabs { becomes_true, css, open_tab }

with test_tabs

test "noise plays on while the filters change, until it's stopped" {
  tab = open_tab("/")
  tab.click("Pink noise")
  tab.click("Add this filter")
  tab.click("With filters")
  expect tab.is_visible("Playing pink noise.")
  tab.click("Stop")
  expect not tab.is_visible("Playing pink noise.")
}

// A WAV file with a tenth of a second of silence.
fn silence() -> List<u8> {
  var bytes = List<u8>()
  bytes.extend("RIFF")
  bytes.put_le32(36 + 9600)
  bytes.extend("WAVEfmt ")
  for word in [u32(16), 0x0001_0001, 48000, 96000, 0x0010_0002] { bytes.put_le32(word) }
  bytes.extend("data")
  bytes.put_le32(9600)
  bytes.grow_by(9600, 0)
  bytes
}

test "a song plays, and a file that isn't sound is turned down" {
  tab = open_tab("/")
  tab.add_file("song.wav", "audio/wav", silence())
  tab.add_file("notes.mp3", "audio/mpeg", "not sound".bytes)
  tab.type(css("input[type=file]"), "song.wav")
  expect becomes_true(10s, () => tab.is_visible("Playing song.wav."))
  tab.type(css("input[type=file]"), "notes.mp3")
  expect becomes_true(10s, () => tab.is_visible("This browser can't play notes.mp3."))
}
