// These run the whole program, since what counts as Alt depends on when each byte comes.
import server/scenarios
import ./testing/machine {
  new_journey, players_diary, press, press_slowly, saved_orders, screen, start, with_sample,
}

test "Alt in a note neither drops it nor shows the players the truth" with scenarios {
  with_sample(() => {
    program = start(new_journey)
    press(program, "pnWe owe the ferryman", "We owe the ferryman")
    for keys in ["\x1b\x7f", "\x1bf", "\x1bd", "\x1b\r", "\x1b\x1b", " Greywatch", "\r", "o"] {
      press_slowly(program, keys)
      expect screen(program).contains("PLAYERS' VIEW")
    }

    expect saved_orders() == [:players_note("We owe the ferryman Greywatch")]
    expect players_diary() is some(theirs)
      and theirs.ends_with("- 06:00 (start) Note: We owe the ferryman Greywatch\n")
  })
}

test "Alt-F leaves a list open, Esc closes it, and Alt-D is no march" with scenarios {
  (key, title) = each(("l", "Give a lead"), ("i", "Change supplies"), ("g", "Groups"))
  with_sample(() => {
    program = start(new_journey)
    press(program, key, title)
    press_slowly(program, "\x1bf")
    expect screen(program).contains(title)
    press_slowly(program, "\x1b")
    expect not screen(program).contains(title)
    press_slowly(program, "\x1bd")
    press(program, "u", "nothing to undo")
    expect screen(program).contains("Day 1, 06:00")
  })
}

// What terminals send for each key that's pressed with Alt: Esc and then the key, or for a key that
// has a sequence, either that or a number in the sequence.
fn keys_with_alt() -> List<Text> {
  characters = List.filled_by(128, code => "{Char(u8(code))}") + ["é", "森"]
  sequences = ["A", "B", "C", "D", "H", "F", "Z", "3~", "5~", "6~"].map(end => "\x1b[{end}")
  (characters + sequences).map(key => "\x1b{key}")
    + ["1;3A", "1;3B", "1;3C", "1;3D", "1;7D", "3;3~", "5;3~", "13;3u"].map(end => "\x1b[{end}")
}

test "no key does anything with Alt, whatever is on the screen" with scenarios {
  before = each("du", "dxdeecp", "?", "p?", "l", "i+", "g", "nA trap\x1b[D", "pnWe owe\x1b[D")
  with_sample(() => {
    program = start(new_journey)
    press(program, "", "At 4,8")
    press_slowly(program, before)
    (drawn, orders) = (program.terminal_output().size, saved_orders())
    for key in keys_with_alt() {
      press_slowly(program, key)
      expect (key, program.terminal_output().size, program.exit_code()) == (key, drawn, none)
    }

    expect saved_orders() == orders
  })
}

test "Esc alone cancels, but not with a second key that comes at once" with scenarios {
  with_sample(() => {
    program = start(new_journey)
    press(program, "pnWe owe", "We owe")
    press_slowly(program, each("\x1bG", "\x1b\x1bG", "\x1b\x1b\x1b\x1b", "\x1b\x1b\x1b\x7f"))
    expect screen(program).contains("We owe") and screen(program).contains("6 of 500")
    press_slowly(program, "\x1b")
    expect not screen(program).contains("We owe") and screen(program).contains("PLAYERS' VIEW")
    press(program, "u", "nothing to undo")
  })
}

test "presses of Esc that come at once pair off as Alt-Esc, and one that's left over cancels"
    with scenarios {
  presses = each(1..=5)
  with_sample(() => {
    program = start(new_journey)
    press(program, "nWe owe", "We owe")
    press_slowly(program, "\x1b".repeat(presses))
    expect screen(program).contains("We owe") == (presses % 2 == 0)
  })
}
