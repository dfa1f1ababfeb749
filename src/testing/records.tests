// Reads back what a journey has recorded. Lines are picked out of the log or the diary by a chain
// of calls, as in `log_of(journey).secret().at(6).texts()`.
import ../common/hex { Hex }
import ../journey { Journey }

data Line { hour: Int, text: Text, is_secret: Bool }

pub type Lines { lines: List<Line> }

// The game master's log.
pub fn log_of(journey: Journey) -> Lines {
  lines = journey.log.map(entry => Line {
    hour: entry.hour,
    text: entry.text,
    is_secret: entry.is_secret,
  })

  Lines { lines }
}

// The party's diary.
pub fn diary_of(journey: Journey) -> Lines {
  lines = journey.diary.map(entry => Line { hour: entry.hour, text: entry.text, is_secret: false })
  Lines { lines }
}

// All but the first so many.
pub fn Lines.skip(self, count: Size) -> Lines { Lines { lines: @lines[count..] } }

pub fn Lines.at(self, hour: Int) -> Lines { @filter(line => line.hour == hour) }

pub fn Lines.secret(self) -> Lines { @filter(line => line.is_secret) }

// Those that have these words, with or without capitals.
pub fn Lines.about(self, words: Str) -> Lines {
  @filter(line => line.text.lower_ascii().contains(words.lower_ascii()))
}

fn Lines.filter(self, is_wanted: fn(Line) -> Bool) -> Lines {
  Lines { lines: @lines.filter(is_wanted) }
}

pub fn Lines.texts(self) -> List<Text> { @lines.map(line => line.text) }

// Each line's hour and text.
pub fn Lines.timed(self) -> List<(Int, Text)> { @lines.map(line => (line.hour, line.text)) }

// Each line's hour and text, and whether it's secret.
pub fn Lines.in_full(self) -> List<(Int, Text, Bool)> {
  @lines.map(line => (line.hour, line.text, line.is_secret))
}

// The cell of their chart in which the party has drawn a place that it has seen.
pub fn pinned(journey: Journey, name: Str) -> Hex? { journey.knowledge.pins.value.get(name)?.at }
