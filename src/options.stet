// The command line. The comments in Options are its --help.
import cli
import ./grid { Direction, Shape, Side }
import ./words { Accents }

// Makes a word search from a spelling list, and prints it.
pub data Options {
  words: cli.File?,  // the list, one word to a line or with commas (default: standard input)
  // any of right, down, left, up, down-right, up-right, down-left and up-left, with commas, or all
  directions: Directions = Directions { allowed: [:right, :down, :down_right] },
  banned: List<cli.File>,  // a list of words that must not read in any direction
  message: Text = "",  // for the leftover letters to spell, from the top left
  size: GridSize?,  // such as 15, or 15x10 for 15 across and 10 down (default: to suit the words)
  split: Bool,  // share the words among several grids if one won't do
  no_accents: Bool,  // put plain A to Z in the grid, and keep the accents in the word list
  key: cli.File?,  // save the answer key here, as SVG
  sheet: cli.File?,  // save the pupils' sheet here, as SVG
  seed: Int = 1,  // another number gives another puzzle from the same words
}

pub Options is cli.Cli {
  words as "WORDS",
  directions as "-d --directions LIST",
  banned as "-b --banned FILE",
  message as "-m --message TEXT",
  size as "-s --size SIZE",
  key as "-k --key FILE",
  sheet as "-o --sheet FILE"
}

pub fn Options.accents(self) -> Accents {
  if @no_accents { :dropped } else { :kept }
}

pub data Directions { allowed: List<Direction> }

pub Directions is Shown {
  fn text(self) -> Text { @allowed.map(direction => direction.label()).join(",") }
}

pub Directions is FromText {
  misfit = "must be all, or a list such as right,down,up-left"

  fn read(text: Str) -> Directions? {
    names = text.lower_ascii().replace("-", "_")
    if names == "all" { return Directions { allowed: Direction.all } }

    var allowed = List<Direction>()
    for name in names.split(',') { allowed.push_unique(try Direction.from_name(name.trim())) }
    Directions { allowed }
  }
}

pub data GridSize { shape: Shape }

pub GridSize is Shown {
  fn text(self) -> Text { @shape.text() }
}

pub GridSize is FromText {
  misfit = "must be a size such as 15 or 15x10"

  fn read(text: Str) -> GridSize? {
    lowered = text.lower_ascii()
    (across, down) = lowered.cut('x')
    width = try Side.of(try across.to_int())
    height = try Side.of(try (down else across).to_int())
    _ = try Size.of(try width.checked_mul(height))  // The squares have to be countable.
    GridSize { shape: Shape { width, height } }
  }
}
