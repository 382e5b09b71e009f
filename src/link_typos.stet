// Finds the names in the links that nothing else has. Such a link may be an old one that lingers,
// but if it's mistyped, the wrong shot can be canceled.
import ./episode { Piece, Work }
import ./pairing { Link }
import ./sheet { Problem }

// `edits` has the pieces of both edits.
pub fn list(links: [Link], edits: [Piece], tracker: [Work]) -> List<Problem> {
  var known = Set<Text>(), linked = Set<Text>()
  for piece in edits { known.add(piece.name) }
  for row in tracker { known.add(row.piece.name) }
  for link in links {
    for name in names_in(link) {
      if not linked.add(name) { known.add(name) }
    }
  }

  links.flat_map(link => {
    // Any other source may be an unused name on purpose, as a brand-new shot's is.
    checked = if link.elsewhere == :same { names_in(link) } else { [link.shot] }
    checked.filter(name => not known.has(name)).map(name => Problem {
      line: link.line,
      message: "{name} is in no edit and not in the tracker: is it spelled right?",
    })
  })
}

fn names_in(link: Link) -> List<Text> {
  if link.source == link.shot { [link.shot] } else { [link.shot, link.source] }
}
