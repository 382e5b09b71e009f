// What the edit and the tracker say about an episode.
import ./frames { Span }

pub type Department = layout | animation | color
pub type Status = finished | ongoing | planned | retake

// Some frames of one shot. An edit is a list of these, in running order.
pub data Piece {
  name: Text,   // what its file calls the shot
  shot: Text,   // the shot whose drawings it shows
  span: Span,   // in that shot's numbers
  offset: Int,  // what was added to its file's numbers to get those
}

// Returns a piece as its file gives it, before any link is followed.
pub fn Piece.new(name: Str, span: Span) -> Piece { Piece { name, shot: name, span, offset: 0 } }

pub fn Piece.is_linked(self) -> Bool { @name != @shot or @offset != 0 }

// Converts some of the shot's frames to the numbers that this piece's file uses.
pub fn Piece.as_written(self, span: Span) -> Span { span.shifted(-@offset) }

// One row of the tracker. The artist is empty if nobody is assigned.
pub data Work { piece: Piece, department: Department, artist: Text, status: Status }

// The report lists a row's frames under its artist and its name for the shot. Two rows of a
// department that share those look alike there.
pub data Label { artist: Text, name: Text }

pub fn Work.label(self) -> Label { Label { artist: @artist, name: @piece.name } }
