// These tests run the real main on a simulated machine, where waiting takes no time.
import colors
import json
import extra/tui
import server/scenarios { CommandResult, HostProcess, run_command }
import ./common/board { Tint }
import ./testing/fixtures { sample_map, sample_tables }
import ./testing/machine {
  frame, meets_wolves, new_journey, play_sitting, players_diary, press, press_slowly, quit, reopen,
  save_path, saved_orders, screen, start, the_save, with_sample, with_sample_on,
}

test "q quits, and Ctrl-C isn't a success" with scenarios {
  (key, exit_code) = each(("q", 0), ("\x03", 130), ("nq\x03", 130))
  with_sample(() => {
    program = start(new_journey)
    press(program, "d", "At 5,8")
    program.type_text(key)
    expect program.wait_for_exit(1s) == exit_code
  })
}

test "a mistake is reported with its file and line" with scenarios {
  with_sample(() => {
    scenarios.write_file("map.txt", "[map]\n. . %")
    expect run_command(new_journey) == CommandResult {
      exit_code: 1,
      stderr: "travel-log: map.txt:2: no terrain has the symbol %\n",
    }

    expect scenarios.read_file(save_path) is none
    expect run_command("trip --tables tables.txt").exit_code == 2
    expect run_command("trip --map none --tables tables.txt").stderr.contains("no such file")
  })
}

test "it says so if there's no terminal" with scenarios {
  with_sample(() => {
    result = run_command(new_journey)
    expect result.exit_code == 1 and result.stderr.contains("can't use the terminal")
  })
}

test "each journey that's given no seed has dice of its own" with scenarios {
  with_sample(() => {
    seeds = ["one", "two"].map(name => {
      press(start("{name} --map map.txt --tables tables.txt"), "", "At 4,8")
      json.decode_saved<Saved>(scenarios.read_file("{name}/journey.json") else "").seed
    })

    expect seeds[0] != seeds[1]
  })
}

test "a journey is never saved over, by a new one or by a second terminal" with scenarios {
  with_sample(() => {
    expect run_command("trip").stderr.contains("trip: it has no journey")
    first = start(new_journey)
    press(first, "d", "At 5,8")
    expect run_command("trip").stderr.contains("open in another terminal")
    press(first, "d", "At 6,8")
    expect quit(first) == 0
    expect run_command(new_journey).stderr.contains("it already has a journey")

    scenarios.write_file("map.txt", "The journey has its own copy of this.")
    press(start("trip"), "", "At 6,8")
  })
}

test "Alt in a note neither drops it nor shows the players the truth" with scenarios {
  with_sample(() => {
    program = start(new_journey)
    press(program, "pnWe owe the ferryman", "We owe the ferryman")
    for keys in ["\x1b\x7f", "\x1bf", "\x1bd", "\x1b\r", "\x1b\x1b", " Greywatch", "\r", "o"] {
      press_slowly(program, keys)
      expect screen(program).contains("PLAYERS' VIEW")
    }

    expect saved_orders() == [:players_note("We owe the ferryman Greywatch")]
    expect players_diary() is some(theirs)
      and theirs.ends_with("- 06:00 (start) Note: We owe the ferryman Greywatch\n")
  })
}

test "Alt-F leaves a list open, Esc closes it, and Alt-D is no march" with scenarios {
  (key, title) = each(("l", "Give a lead"), ("i", "Change supplies"), ("g", "Groups"))
  with_sample(() => {
    program = start(new_journey)
    press(program, key, title)
    press_slowly(program, "\x1bf")
    expect screen(program).contains(title)
    press_slowly(program, "\x1b")
    expect not screen(program).contains(title)
    press_slowly(program, "\x1bd")
    press(program, "u", "nothing to undo")
    expect screen(program).contains("Day 1, 06:00")
  })
}

// What terminals send for each key that's pressed with Alt: Esc and then the key, or for a key that
// has a sequence, either that or a number in the sequence.
fn keys_with_alt() -> List<Text> {
  characters = List.filled_by(128, code => "{Char(u8(code))}") + ["é", "森"]
  sequences = ["A", "B", "C", "D", "H", "F", "Z", "3~", "5~", "6~"].map(end => "\x1b[{end}")
  (characters + sequences).map(key => "\x1b{key}")
    + ["1;3A", "1;3B", "1;3C", "1;3D", "1;7D", "3;3~", "5;3~", "13;3u"].map(end => "\x1b[{end}")
}

test "no key does anything with Alt, whatever is on the screen" with scenarios {
  before = each("du", "dxdeecp", "?", "p?", "l", "i+", "g", "nA trap\x1b[D", "pnWe owe\x1b[D")
  with_sample(() => {
    program = start(new_journey)
    press(program, "", "At 4,8")
    press_slowly(program, before)
    (drawn, orders) = (program.terminal_output().size, saved_orders())
    for key in keys_with_alt() {
      press_slowly(program, key)
      expect (key, program.terminal_output().size, program.exit_code()) == (key, drawn, none)
    }

    expect saved_orders() == orders
  })
}

test "Esc alone cancels, but not with a second key that comes at once" with scenarios {
  with_sample(() => {
    program = start(new_journey)
    press(program, "pnWe owe", "We owe")
    press_slowly(program, each("\x1bG", "\x1b\x1bG", "\x1b\x1b\x1b\x1b", "\x1b\x1b\x1b\x7f"))
    expect screen(program).contains("We owe") and screen(program).contains("6 of 500")
    press_slowly(program, "\x1b")
    expect not screen(program).contains("We owe") and screen(program).contains("PLAYERS' VIEW")
    press(program, "u", "nothing to undo")
  })
}

// Each symbol and mark in the map's panel, as the terminal was told to draw it.
fn map_symbols(program: HostProcess) -> List<(Char, tui.Style)> {
  frame(program).runs()[3..22].flat_map(row => {
    drawn = row.flat_map(run => run.text.char_list().map(symbol => (symbol, run.style)))
    drawn[1..41].filter(((symbol, _)) => symbol != ' ')
  })
}

test "with 16 colors, no symbol has the color of its own background" with scenarios {
  has_all_colors = each(false, true)
  with_sample_on("TERM={each("xterm", "screen", "linux")}", () => {
    if has_all_colors {
      more = "lava | L | red | 2\nheath | P | purple | 2\npeaks "
      scenarios.write_file("tables.txt", sample_tables().replace("peaks ", more))
      row = "~ . . . . f f f f f f f"
      scenarios.write_file("map.txt", sample_map().replace(row, "~ A ^ L P f f f f f f f"))
    }

    program = start(new_journey)
    press(program, "", "At 4,8")
    for keys in ["", "m", "dxdp", "m"] {
      press_slowly(program, keys)
      expect not map_symbols(program).is_empty()
      expect map_symbols(program).filter(((_, style)) => style.color == style.background).size == 0
    }
  })
}

// How a terminal shows its 16 colors, and how many of them it has as backgrounds.
data Scheme { shades: [u32; 16], backgrounds: Int }

const xterm = Scheme {
  shades: [
    0x000000, 0xcd0000, 0x00cd00, 0xcdcd00, 0x0000ee, 0xcd00cd, 0x00cdcd, 0xe5e5e5,
    0x7f7f7f, 0xff0000, 0x00ff00, 0xffff00, 0x5c5cff, 0xff00ff, 0x00ffff, 0xffffff,
  ],
  backgrounds: 16,
}

const linux_console = Scheme {
  shades: [
    0x000000, 0xaa0000, 0x00aa00, 0xaa5500, 0x0000aa, 0xaa00aa, 0x00aaaa, 0xaaaaaa,
    0x555555, 0xff5555, 0x55ff55, 0xffff55, 0x5555ff, 0xff55ff, 0x55ffff, 0xffffff,
  ],
  backgrounds: 8,
}

// A terminal's usual colors may be dark or light, so a map can't rely on them.
table number_of(color: tui.Color) -> Int {
  :black            => 0
  :red              => 1
  :green            => 2
  :yellow           => 3
  :blue             => 4
  :magenta          => 5
  :cyan             => 6
  :white            => 7
  :numbered(number) => Int(number)
  else              => panic("it isn't one of the 16 colors")
}

fn luminance(shade: u32) -> F64 {
  light = shade.be_bytes().map(level => colors.srgb_to_linear(F64(level) / 255.0))
  0.2126 * light[1] + 0.7152 * light[2] + 0.0722 * light[3]
}

// As WCAG measures it, from 1 to 21. Bold text is often shown in a brighter color.
fn Scheme.contrast(self, style: tui.Style) -> F64 {
  ink = luminance(@shades[number_of(style.color) | (if style.bold { 8 } else { 0 })])
  paper = luminance(@shades[number_of(style.background) % @backgrounds])
  (max(ink, paper) + 0.05) / (min(ink, paper) + 0.05)
}

fn tables_all_in(tint: Tint) -> Text {
  var tables = sample_tables()
  for other in Tint.all { tables = tables.replace("| {other.name} ", "| {tint.name} ") }
  tables
}

test "with 16 colors, every symbol and mark stands out, on terrain of any color" with scenarios {
  tint = each(Tint.all)
  with_sample(() => {
    scenarios.write_file("tables.txt", tables_all_in(tint))
    program = start("trip --map map.txt --tables tables.txt --seed 3")
    press(program, "", "At 4,8")
    var seen = Set<Char>()
    for keys in ["", "l\x1b[B\rdxdeeeccaa", "m", "p", "m"] {
      press_slowly(program, keys)
      for (symbol, style) in map_symbols(program) {
        seen.add(symbol)
        expect min(xterm.contrast(style), linux_console.contrast(style)) >= 2.5
      }
    }

    expect "@•?≠GTwf".char_list().filter(symbol => not seen.has(symbol)) == []
  })
}

// It begins and ends in the game master's view.
fn expect_reminder(program: HostProcess, reminder: Str?) {
  for (key, title) in [("p", "PLAYERS' VIEW"), ("G", "GAME MASTER ONLY")] {
    press(program, key, title)
    shown = screen(program).lines().first_where(line => line.contains("carry on"))
    expect shown == reminder.map(text => "Interrupted! {text}")
  }
}

test "both views name an interrupted march and its key, until it's finished or dropped"
    with scenarios {
  reminder = "Press e to carry on with the march northeast."
  with_sample(() => {
    first = start(meets_wolves)
    press(first, "dxdee", "Day 1, 18:00")
    expect_reminder(first, reminder)
    press(first, "??nWolves.\r", "Note: Wolves.")
    expect_reminder(first, reminder)

    next = reopen(first)
    expect_reminder(next, reminder)
    for (key, outcome) in [("e", "Day 1, 20:00"), ("s", "Day 1, 19:00"), ("r", "We learn where")] {
      press(next, key, outcome)
      expect_reminder(next, none)
      press(next, "u", "Undone.")
      expect_reminder(next, reminder)
    }
  })
}

test "both views name an interrupted camp, forage or search, and its key" with scenarios {
  (key, order, end) = each(
    ("c", "camp", "Day 2, 06:00"),
    ("f", "forage", "Day 1, 20:00"),
    ("h", "search", "Day 1, 20:00"),
  )
  with_sample(() => {
    program = start(meets_wolves)
    press(program, "dxde{key}", "Day 1, 18:00")
    expect_reminder(program, "Press {key} to carry on with the {order}.")
    press(program, key, end)
    expect_reminder(program, none)
  })
}

test "presses of Esc that come at once pair off as Alt-Esc, and one that's left over cancels"
    with scenarios {
  presses = each(1..=5)
  with_sample(() => {
    program = start(new_journey)
    press(program, "nWe owe", "We owe")
    press_slowly(program, "\x1b".repeat(presses))
    expect screen(program).contains("We owe") == (presses % 2 == 0)
  })
}

test "a seed is refused for a journey that has begun" with scenarios {
  with_sample(() => {
    _ = play_sitting(new_journey, "dgk")
    before = the_save()
    expect run_command("trip --seed 3") == CommandResult {
      exit_code: 2,
      stderr: "travel-log: a new journey needs both --map and --tables (see --help)\n",
    }

    expect the_save() == before
  })
}
