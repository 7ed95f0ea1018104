// The eight edges of figure skating. Inside or outside is never stored. It's always worked out
// from the foot, the direction and the curve, so it can't disagree with them.

pub table Foot | letter: Str | label: Str {
  left         | "L"         | "Left"
  right        | "R"         | "Right"
}

pub table Direction | letter: Str | label: Str {
  forward           | "F"         | "Forward"
  backward          | "B"         | "Backward"
}

// The way that a lobe bends as it's skated, seen from above the ice.
pub table Curve    | label: Str {
  counterclockwise | "Counterclockwise"
  clockwise        | "Clockwise"
}

// The side of the blade that's on the ice.
pub table Side | letter: Str {
  outside      | "O"
  inside       | "I"
}

pub fn Foot.other(self) -> Foot {
  if self == :left { :right } else { :left }
}

pub fn Direction.other(self) -> Direction {
  if self == :forward { :backward } else { :forward }
}

pub fn Curve.other(self) -> Curve {
  if self == :clockwise { :counterclockwise } else { :clockwise }
}

pub data Edge { foot: Foot, direction: Direction, curve: Curve }

// A skater leans into the curve, and is on an outside edge when that's toward the skating foot.
pub fn Edge.side(self) -> Side {
  leans_left = (@curve == :counterclockwise) == (@direction == :forward)
  if leans_left == (@foot == :left) { :outside } else { :inside }
}

// The circle that each edge draws, as a skating manual lists them. Only the claim below uses it.
table circle_of(foot: Foot, direction: Direction, side: Side) -> Curve {
  :left  | :forward  | :outside => :counterclockwise
  :left  | :forward  | :inside  => :clockwise
  :left  | :backward | :outside => :clockwise
  :left  | :backward | :inside  => :counterclockwise
  :right | :forward  | :outside => :clockwise
  :right | :forward  | :inside  => :counterclockwise
  :right | :backward | :outside => :counterclockwise
  :right | :backward | :inside  => :clockwise
}

pub proof fn side_agrees_with_curve(edge: Edge) {
  claim circle_of(edge.foot, edge.direction, edge.side()) == edge.curve
}

// The label that skaters use, such as "LFO".
pub fn Edge.code(self) -> Text {
  claim result == match (@foot, @direction, @curve) {
    (:left, :forward, :counterclockwise) => "LFO"
    (:left, :forward, :clockwise) => "LFI"
    (:left, :backward, :clockwise) => "LBO"
    (:left, :backward, :counterclockwise) => "LBI"
    (:right, :forward, :clockwise) => "RFO"
    (:right, :forward, :counterclockwise) => "RFI"
    (:right, :backward, :counterclockwise) => "RBO"
    (:right, :backward, :clockwise) => "RBI"
  }

  "{@foot.letter}{@direction.letter}{@side().letter}"
}

pub fn Edge.in_words(self) -> Text { "{@foot.label} {@direction.name} {@side().name}" }

pub fn Edge.mirrored(self) -> Edge {
  claim result.foot != @foot and result.curve != @curve
  claim result.direction == @direction and result.side() == @side()

  Edge { ..self, foot: @foot.other(), curve: @curve.other() }
}
