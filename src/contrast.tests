// Whether the maps can be read on a terminal that has only 16 colors.
import colors
import extra/tui
import server/scenarios { HostProcess }
import ./common/board { Tint }
import ./testing/fixtures { sample_map, sample_tables }
import ./testing/machine {
  frame, new_journey, press, press_slowly, start, with_sample, with_sample_on,
}

// How a terminal shows its 16 colors, and how many of them it has as backgrounds.
data Scheme { shades: [u32; 16], backgrounds: Int }

const xterm = Scheme {
  shades: [
    0x000000, 0xcd0000, 0x00cd00, 0xcdcd00, 0x0000ee, 0xcd00cd, 0x00cdcd, 0xe5e5e5,
    0x7f7f7f, 0xff0000, 0x00ff00, 0xffff00, 0x5c5cff, 0xff00ff, 0x00ffff, 0xffffff,
  ],
  backgrounds: 16,
}

const linux_console = Scheme {
  shades: [
    0x000000, 0xaa0000, 0x00aa00, 0xaa5500, 0x0000aa, 0xaa00aa, 0x00aaaa, 0xaaaaaa,
    0x555555, 0xff5555, 0x55ff55, 0xffff55, 0x5555ff, 0xff55ff, 0x55ffff, 0xffffff,
  ],
  backgrounds: 8,
}

// A terminal's usual colors may be dark or light, so a map can't rely on them.
table number_of(color: tui.Color) -> Int {
  :black            => 0
  :red              => 1
  :green            => 2
  :yellow           => 3
  :blue             => 4
  :magenta          => 5
  :cyan             => 6
  :white            => 7
  :numbered(number) => Int(number)
  else              => panic("it isn't one of the 16 colors")
}

fn luminance(shade: u32) -> F64 {
  light = shade.be_bytes().map(level => colors.srgb_to_linear(F64(level) / 255.0))
  0.2126 * light[1] + 0.7152 * light[2] + 0.0722 * light[3]
}

// As WCAG measures it, from 1 to 21. Bold text is often shown in a brighter color.
fn Scheme.contrast(self, style: tui.Style) -> F64 {
  ink = luminance(@shades[number_of(style.color) | (if style.bold { 8 } else { 0 })])
  paper = luminance(@shades[number_of(style.background) % @backgrounds])
  (max(ink, paper) + 0.05) / (min(ink, paper) + 0.05)
}

// Each symbol and mark in the map's panel, as the terminal was told to draw it.
fn map_symbols(program: HostProcess) -> List<(Char, tui.Style)> {
  frame(program).runs()[3..22].flat_map(row => {
    drawn = row.flat_map(run => run.text.char_list().map(symbol => (symbol, run.style)))
    drawn[1..41].filter(((symbol, _)) => symbol != ' ')
  })
}

fn tables_all_in(tint: Tint) -> Text {
  var tables = sample_tables()
  for other in Tint.all { tables = tables.replace("| {other.name} ", "| {tint.name} ") }
  tables
}

test "with 16 colors, no symbol has the color of its own background" with scenarios {
  has_all_colors = each(false, true)
  with_sample_on("TERM={each("xterm", "screen", "linux")}", () => {
    if has_all_colors {
      more = "lava | L | red | 2\nheath | P | purple | 2\npeaks "
      scenarios.write_file("tables.txt", sample_tables().replace("peaks ", more))
      row = "~ . . . . f f f f f f f"
      scenarios.write_file("map.txt", sample_map().replace(row, "~ A ^ L P f f f f f f f"))
    }

    program = start(new_journey)
    press(program, "", "At 4,8")
    for keys in ["", "m", "dxdp", "m"] {
      press_slowly(program, keys)
      expect not map_symbols(program).is_empty()
      expect map_symbols(program).filter(((_, style)) => style.color == style.background).size == 0
    }
  })
}

test "with 16 colors, every symbol and mark stands out, on terrain of any color" with scenarios {
  tint = each(Tint.all)
  with_sample(() => {
    scenarios.write_file("tables.txt", tables_all_in(tint))
    program = start("trip --map map.txt --tables tables.txt --seed 3")
    press(program, "", "At 4,8")
    var seen = Set<Char>()
    for keys in ["", "l\x1b[B\rdxdeeeccaa", "m", "p", "m"] {
      press_slowly(program, keys)
      for (symbol, style) in map_symbols(program) {
        seen.add(symbol)
        expect min(xterm.contrast(style), linux_console.contrast(style)) >= 2.5
      }
    }

    expect "@•?≠GTwf".char_list().filter(symbol => not seen.has(symbol)) == []
  })
}
