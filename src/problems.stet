// What can stand in the way of a puzzle, and how each thing is worded.
import ./conflicts { Nesting }
import ./grid { Shape }
import ./words { Word }

pub type Problem =
  | nested_word(Nesting)
  | nested_ban(Nesting)
  | too_long(Word, Shape)
  | crowded_out(Word, Shape)
  | message_too_long(lacking_squares: Int, Shape)
  | message_spells(Word)
  | message_unplaced
  | unfillable

pub data Impossible { problems: List<Problem> }

pub fn Problem.text(self) -> Text {
  match self {
    :nested_word(nesting) if nesting.inner == nesting.outer =>
      "{nesting.inner.spelling} is how two different words on the list are written in capitals"
    :nested_word(nesting) => nesting.text()
    :nested_ban(nesting) => "the banned word {nesting.text()}"
    :too_long(word, shape) => "{word.spelling} won't fit: it's too long for the {shape.text()} grid"
    :crowded_out(word, shape) =>
      "{word.spelling} won't fit: no room was found for it in the {shape.text()} grid"
    :message_too_long(lacking_squares, shape) => "the message won't fit: the {shape.text()} grid is {lacking_squares.with_noun("square", "squares")} short"
    :message_spells(word) =>
      "the message spells {word.spelling} in every arrangement that was tried"
    :message_unplaced => "the message couldn't be placed in any arrangement that was tried"
    :unfillable => "no way was found to fill the gaps without spelling a listed or banned word"
  }
}

// Whether the message had room, but always made a listed or a banned word read.
pub fn Problem.is_message_clash(self) -> Bool { self is :message_spells(_) | :message_unplaced }
