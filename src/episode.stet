// What the edit and the tracker say about an episode.
import ./frames { Span }

pub type Department = layout | animation | color
pub type Status = finished | ongoing | planned

// Some frames of one shot. An edit is a list of these, in running order.
pub data Piece { shot: Text, span: Span }

// One row of the tracker. The artist is empty if nobody is assigned.
pub data Work { piece: Piece, department: Department, artist: Text, status: Status }
