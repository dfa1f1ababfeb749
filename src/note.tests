import server/scenarios
import ./journey { Journey }
import ./players/knowledge { Entry }
import ./testing/fixtures { carry_on, sample }
import ./testing/machine { play_sitting, players_diary, with_sample }

test "a note is one trimmed line of up to 500 characters, in any language" {
  character = each("a", "森", "e\u{301}", "👩\u{200d}🌾")
  expect is_valid(character) and is_valid(character.repeat(500))
  expect not is_valid(character.repeat(501))
  expect not is_valid(each("", " ", " a", "a\u{3000}", "a\nb", "a\x1b[2J"))
}

test "each line break becomes one space, and marks that a language needs are kept" {
  expect one_line("a{each("\n", "\r", "\r\n", "\t", "\u{85}", "\u{2028}")}b\n") == "a b "
  expect one_line("می\u{200c}رویم\u{200f}") == "می\u{200c}رویم\u{200f}"
}

test "notes go to their own readers, and leave a veer and an interrupted march as they were" {
  stopped = carry_on(Journey.new(sample(), 3), "dxdee")
  expect stopped.world.hour == 18 and stopped.world.interrupted is not none

  var journey = copy stopped
  journey.give(:secret_note("The rest follow."))
  journey.give(:players_note("Two wolves fell, said Zoë."))
  expect journey.diary[stopped.diary.size..]
    == [Entry { hour: 18, at: stopped.knowledge.at, text: "Note: Two wolves fell, said Zoë." }]
  expect journey.log[stopped.log.size..].map(entry => (entry.text, entry.is_secret))
    == [("Note: The rest follow.", true), ("Note: Two wolves fell, said Zoë.", false)]

  arrived = carry_on(journey, "e")
  expect (arrived.world.hour, arrived.world.at.grid_name(), arrived.believed().grid_name())
    == (20, "8,8", "8,7")
  expect carry_on(arrived, "ddc").log.filter(entry => not entry.text.starts_with("Note"))
    == carry_on(stopped, "eddc").log
}

test "notes are in the same diaries in the next sitting, and can be undone there" with scenarios {
  with_sample(() => {
    before = play_sitting("trip --map map.txt --tables tables.txt --seed 3", "dxdee")
    hers = play_sitting("trip", "nThe rest follow.\rpn  Two wolves fell, said Zoë.  \reoG")
    theirs = players_diary() else ""
    expect theirs.contains("\n- 18:00 (3E) Note: Two wolves fell, said Zoë.\n")
    expect not theirs.contains("The rest follow.")
    expect hers is some(text)
      and text.contains(") **Secret:** Note: The rest follow.\n")
      and text.contains(") Note: Two wolves fell, said Zoë.\n")
      and text.contains("Day 1, 20:00. ")
      and text.contains("the party, at 8,8, believing 8,7")

    expect play_sitting("trip", "poG") == hers and players_diary() == theirs
    expect play_sitting("trip", "uuu") == before
  })
}
