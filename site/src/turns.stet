// The turns and steps that join one lobe to the next, and which edges each can join.
import ./edges { Curve, Edge }

// What a turn does to the foot, the direction or the curve.
pub type Effect = keeps | changes | either

pub table Turn | label: Str    | short: Str | foot: Effect | direction: Effect | curve: Effect {
  step         | "Step"        | "step"     | :changes     | :keeps            | :either
  crossover    | "Crossover"   | "cross"    | :changes     | :keeps            | :keeps
  chasse       | "Chassé"      | "chassé"   | :changes     | :keeps            | :keeps
  cross_roll   | "Cross roll"  | "x-roll"   | :changes     | :keeps            | :changes
  mohawk       | "Mohawk"      | "mohawk"   | :changes     | :changes          | :keeps
  choctaw      | "Choctaw"     | "choctaw"  | :changes     | :changes          | :changes
  edge_change  | "Edge change" | "change"   | :keeps       | :keeps            | :changes
  three        | "Three turn"  | "three"    | :keeps       | :changes          | :keeps
  bracket      | "Bracket"     | "bracket"  | :keeps       | :changes          | :keeps
  rocker       | "Rocker"      | "rocker"   | :keeps       | :changes          | :changes
  counter      | "Counter"     | "counter"  | :keeps       | :changes          | :changes
  loop_turn    | "Loop"        | "loop"     | :keeps       | :keeps            | :keeps
  twizzle      | "Twizzle"     | "twizzle"  | :keeps       | :either           | :keeps
}

fn Effect.allows(self, is_changed: Bool) -> Bool {
  self == :either or is_changed == (self == :changes)
}

pub fn Turn.joins(self, entry: Edge, exit: Edge) -> Bool {
  @foot.allows(entry.foot != exit.foot)
    and @direction.allows(entry.direction != exit.direction)
    and @curve.allows(entry.curve != exit.curve)
    and (self != :cross_roll or entry.side() == :outside)
}

// The table above speaks of curves. Manuals define the turns by edges, and the two have to agree.
pub proof fn turns_match_the_manual(turn: Turn, entry: Edge, exit: Edge) {
  spec one_foot = entry.foot == exit.foot
  spec turns_round = entry.direction != exit.direction
  spec same_side = entry.side() == exit.side()
  claim turn.joins(entry, exit) == match turn {
    :step => not one_foot and not turns_round
    :crossover | :chasse => not one_foot and not turns_round and not same_side
    :cross_roll => not one_foot and not turns_round and same_side and exit.side() == :outside
    :mohawk => not one_foot and turns_round and same_side
    :choctaw => not one_foot and turns_round and not same_side
    :edge_change => one_foot and not turns_round and not same_side
    :three | :bracket => one_foot and turns_round and not same_side
    :rocker | :counter => one_foot and turns_round and same_side
    :loop_turn => one_foot and not turns_round and same_side
    :twizzle => one_foot and turns_round != same_side
  }
}

// The edge that this turn comes out on. `free_curve` is used if the turn may curve either way.
pub fn Turn.exit(self, entry: Edge, free_curve: Curve) -> Edge {
  claim every other: Edge {
    if @joins(entry, other) { @joins(entry, result) }
  }

  Edge {
    foot: if @foot == :changes { entry.foot.other() } else { entry.foot },
    direction: if @direction == :changes { entry.direction.other() } else { entry.direction },
    curve: match @curve {
      :keeps => entry.curve
      :changes => entry.curve.other()
      :either => free_curve
    },
  }
}

// The turns that could join two edges. There's always one, so a marked turn can always be mended.
pub fn joining(entry: Edge, exit: Edge) -> List<Turn> {
  claim every turn: Turn { result.has(turn) == turn.joins(entry, exit) }

  Turn.all.filter(turn => turn.joins(entry, exit))
}

pub proof fn some_turn_always_joins(entry: Edge, exit: Edge) {
  claim any turn: Turn { turn.joins(entry, exit) }
}

// Tells a coach why this turn can't join two edges.
pub fn Turn.objection(self, entry: Edge, exit: Edge) -> Text {
  proper = @exit(entry, exit.curve)
  if not @joins(entry, proper) {
    return "{@label} needs an outside edge to start from, not {entry.code()}."
  }

  "{@label} from {entry.code()} comes out on {proper.code()}, not {exit.code()}."
}
