// Address patterns, such as {given}.{family}{n}.
import ./address
import ./speller

pub type Subject = person | list

// The parts of a name that a pattern can ask for.
pub type NamePart = given | middle | family | list | company

type Piece = literal(Text) | whole(NamePart) | initial(NamePart) | number

pub type Pattern { pieces: List<Piece> }

// A pattern with a name filled in. The number of a numbered one goes between its two texts.
pub type Choice = exact(Text) | numbered(before: Text, after: Text)

pub data BadPattern { reason: Text }

table placeholder(subject: Subject, name: Str) -> Piece? {
  :person | "given"   => :whole(:given)
  :person | "middle"  => :whole(:middle)
  :person | "family"  => :whole(:family)
  :person | "g"       => :initial(:given)
  :person | "m"       => :initial(:middle)
  :person | "f"       => :initial(:family)
  :list   | "list"    => :whole(:list)
  _       | "company" => :whole(:company)
  _       | "n"       => :number
  _       | _         => none
}

fn read_pieces(source: Str, subject: Subject) -> List<Piece> {
  var pieces = List<Piece>(), rest = source
  loop {
    (literal, opened) = rest.cut('{')
    if not speller.is_plain(literal.lower_ascii()) {
      fail BadPattern { reason: "may only have placeholders, a to z, 0 to 9, and . _ -" }
    }

    pieces.push(:literal(literal.lower_ascii()))
    inside = opened else return pieces
    (name, some(after)) = inside.cut('}') else fail BadPattern { reason: "has a \{ with no }" }
    piece = placeholder(subject, name)
      else fail BadPattern { reason: "has \{{name}}, which isn't a placeholder for a {subject}" }
    pieces.push(piece)
    rest = after
  }
}

pub fn Pattern.read(source: Str, subject: Subject) -> Pattern {
  pieces = read_pieces(source, subject)
  if pieces.count(piece => piece is :number) > 1 {
    fail BadPattern { reason: "has more than one \{n}" }
  }

  shortest = pieces.map(piece => if piece is :literal(text) { copy text } else { "x" }).join("")
  if not address.is_local_part(shortest) {
    fail BadPattern { reason: "can't make a valid address" }
  }

  Pattern { pieces }
}

pub fn Pattern.needs(self, wanted: NamePart) -> Bool {
  @pieces.has(:whole(wanted)) or @pieces.has(:initial(wanted))
}

// `name` holds the spelled parts. Returns none if the pattern needs one that's missing or empty.
pub fn Pattern.fill(self, name: Map<NamePart, Text>) -> Choice? {
  var text = "", before_number: Text? = none
  for piece in @pieces {
    match piece {
      :literal(literal) => text.add(literal)
      :whole(wanted) | :initial(wanted) => {
        spelled = try name.get(wanted)
        if spelled == "" { return none }
        text.add(if piece is :initial(_) { spelled.first_bytes(1) } else { spelled })
      }
      :number => before_number = replace(edit text, "")
    }
  }

  if before_number is some(before) { :numbered(before, text) } else { :exact(text) }
}
