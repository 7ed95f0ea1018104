// A tracing is a chain of curved lobes, each joined to the one before it by a turn.
import json { Json }
import ./edges { Edge }
import ./rink { Spot }
import ./turns { Turn }
import ./words { Words }

// A lobe's ends are at least this many decimeters apart. Without length, it would have no curve.
pub const shortest_lobe = 20

// A longer tracing would stall the page. This isn't a rule of the type, since longer ones that a
// browser already holds still have to open.
pub const most_steps_per_sequence = 200

// How many degrees of a circle a lobe covers.
pub const least_sweep = 30
pub const most_sweep = 240
pub type Sweep = Int where least_sweep <= it <= most_sweep

pub const most_counts = 8
pub type Counts = Int where 1 <= it <= most_counts

pub data Lobe {
  // This is the turn that leads into the lobe. The first lobe's isn't used.
  turn: Turn,
  edge: Edge,
  end: Spot,
  sweep: Sweep,
  counts: Counts = 2,
  reminder: Words = Words {},
  // The first lobe begins a phrase, whatever this says.
  begins_phrase: Bool = false,
  phrase_name: Words = Words {},
}

// What a coach can write on a step.
pub table Writing | label: Str {
  phrase_name     | "phrase name"
  reminder        | "reminder"
}

pub fn Lobe.words(self, writing: Writing) -> edit Words {
  match writing {
    :phrase_name => @phrase_name
    :reminder => @reminder
  }
}

pub fn Lobe.mirrored(self) -> Lobe {
  Lobe {
    ..self,
    edge: @edge.mirrored(),
    end: @end.mirrored(),
    reminder: @reminder.mirrored(),
    phrase_name: @phrase_name.mirrored(),
  }
}

pub fn are_apart(a: Spot, b: Spot) -> Bool {
  claim result == ((a.x - b.x) * (a.x - b.x) + (a.y - b.y) * (a.y - b.y) >= 20 * 20)

  a.squared_distance(b) >= shortest_lobe * shortest_lobe
}

fn start_of(start: Spot, lobes: [Lobe], index: Int) -> Spot {
  if index == 0 { start } else { lobes[index - 1].end }
}

pub type Tracing { pub readonly start: Spot, pub readonly lobes: List<Lobe> }
  claim every i in 0..@lobes.size { are_apart(start_of(@start, @lobes, i), @lobes[i].end) }

pub Tracing is Json

pub fn Tracing.new(start: Spot) -> Tracing { Tracing { start, lobes: [] } }

// Returns none if a lobe would be too short. So does each of the changes below.
pub fn Tracing.of(start: Spot, take lobes: List<Lobe>) -> Tracing? {
  claim match result {
    some(made) => made.start == start and made.lobes == old lobes
    none => any i, lobe in old lobes { not are_apart(start_of(start, old lobes, i), lobe.end) }
  }

  for i, lobe in lobes {
    if not are_apart(start_of(start, lobes, i), lobe.end) { return none }
  }

  Tracing { start, lobes }
}

// Joint 0 is the start, and joint n is the end of the nth lobe. So a lobe starts at its own index.
pub fn Tracing.joint(self, index: Int) -> Spot { start_of(@start, @lobes, index) }

pub fn Tracing.is_full(self) -> Bool { @lobes.size >= most_steps_per_sequence }

pub fn Tracing.with_added(self, lobe: Lobe) -> Tracing? {
  claim (result is not none) == (@lobes.size < 200 and are_apart(@joint(@lobes.size), lobe.end))
  claim if result is some(made) { made.start == @start and made.lobes == @lobes + [lobe] }

  if @is_full() { return none }
  Tracing.of(@start, @lobes + [lobe])
}

pub fn Tracing.with_lobe(self, index: Int, lobe: Lobe) -> Tracing? {
  claim if result is some(made) {
    made.start == @start and made.lobes == @lobes[..index] + [lobe] + @lobes[index + 1..]
  }

  var lobes = @lobes
  lobes[index] = lobe
  Tracing.of(@start, lobes)
}

pub fn Tracing.with_joint(self, index: Int, spot: Spot) -> Tracing? {
  claim if result is some(made) {
    made.start == (if index == 0 { spot } else { @start })
      and made.lobes.size == @lobes.size
      and every i, lobe in @lobes {
        made.lobes[i] == if i + 1 == index { Lobe { ..lobe, end: spot } } else { lobe }
      }
  }

  if index == 0 { return Tracing.of(spot, @lobes) }
  @with_lobe(index - 1, Lobe { ..@lobes[index - 1], end: spot })
}

// The next lobe stretches back to close the gap, unless it's now the first. If the two were in one
// phrase, that phrase keeps its name.
pub fn Tracing.without(self, index: Int) -> Tracing? {
  // Every other step is kept, and only the next may change, by taking over the phrase.
  claim if result is some(made) {
    made.lobes.size == @lobes.size - 1 and every i, now in made.lobes {
      was = @lobes[if i < index { i } else { i + 1 }]
      now
        == if i == index and @begins_phrase_at(index) and not was.begins_phrase {
          Lobe { ..was, begins_phrase: true, phrase_name: @lobes[index].phrase_name }
        } else {
          was
        }
    }
  }

  var lobes = @lobes
  removed = lobes.remove(index)
  if @begins_phrase_at(index) and index < lobes.size and not lobes[index].begins_phrase {
    lobes[index].begins_phrase = true
    lobes[index].phrase_name = removed.phrase_name
  }

  Tracing.of(if index == 0 { removed.end } else { @start }, lobes)
}

pub fn Tracing.begins_phrase_at(self, index: Int) -> Bool {
  index == 0 or @lobes[index].begins_phrase
}

// Whether the turn into this lobe can't join it to the lobe before.
pub fn Tracing.is_broken_at(self, index: Int) -> Bool {
  index > 0 and not @lobes[index].turn.joins(@lobes[index - 1].edge, @lobes[index].edge)
}

// What a drawing calls the turn into this lobe. A plain step goes without saying, unless it's
// wrong.
pub fn Tracing.turn_name_at(self, index: Int) -> Text? {
  turn = @lobes[index].turn
  if @is_broken_at(index) { return "✗ {turn.short}" }
  if index == 0 or turn == :step { return none }
  turn.short
}

// The index of the lobe that follows each turn that can't join its neighbors.
pub fn Tracing.broken_turns(self) -> List<Int> {
  claim every i in result { 1 <= i < @lobes.size }
  claim every i in 1..@lobes.size {
    result.has(i) == not @lobes[i].turn.joins(@lobes[i - 1].edge, @lobes[i].edge)
  }

  var broken = List<Int>()
  for index in 0..@lobes.size {
    if @is_broken_at(index) { broken.push(index) }
  }

  broken
}

// Changes feet and directions, from this lobe on, for as long as that keeps each turn as it was
// chosen. It leaves the curves as they're drawn.
pub fn Tracing.followed_from(self, first: Int) -> Tracing? {
  claim result is some(made)
    and made.start == @start
    and made.lobes.size == @lobes.size
    and every i, lobe in @lobes {
      if i < first { made.lobes[i] == lobe } else { is_turn_kept(@lobes, made.lobes, i) }
    }

  var lobes = @lobes
  for index in max(first, 1)..lobes.size {
    invariant every i, lobe in @lobes {
      if max(first, 1) <= i < index { is_turn_kept(@lobes, lobes, i) } else { lobes[i] == lobe }
    }

    (turn, entry, edge) = (lobes[index].turn, lobes[index - 1].edge, lobes[index].edge)
    var followed = Edge { ..turn.exit(entry, edge.curve), curve: edge.curve }
    if turn.direction == :either and edge.direction != @lobes[index - 1].edge.direction {
      followed.direction = entry.direction.other()
    }

    if followed == edge or not turn.joins(entry, followed) { break }
    lobes[index].edge = followed
  }

  Tracing.of(@start, lobes)
}

// A lobe only changes its foot or direction, and then its turn joins. A twizzle that joins hasn't
// gained or lost half a revolution.
spec fn is_turn_kept(was: [Lobe], now: [Lobe], i: Int) -> Bool {
  is_sound = i > 0 and was[i].turn.joins(now[i - 1].edge, now[i].edge)
  now[i] == Lobe { ..was[i], edge: Edge { ..now[i].edge, curve: was[i].edge.curve } }
    and (now[i].edge == was[i].edge or is_sound)
    and if is_sound and was[i].turn == :twizzle { turns_round(now, i) == turns_round(was, i) }
}

spec fn turns_round(lobes: [Lobe], index: Int) -> Bool {
  lobes[index].edge.direction != lobes[index - 1].edge.direction
}

pub fn Tracing.mirrored(self) -> Tracing {
  claim result.lobes.size == @lobes.size

  // Feet are swapped, and edges are kept.
  claim every i, lobe in @lobes {
    result.lobes[i].edge.foot != lobe.edge.foot
      and result.lobes[i].edge.direction == lobe.edge.direction
      and result.lobes[i].edge.side() == lobe.edge.side()
  }

  // The shape is reflected from end to end, with the same turns and counts.
  claim result.start.x == -@start.x and result.start.y == @start.y
  claim every i, lobe in @lobes {
    result.lobes[i].end.x == -lobe.end.x
      and result.lobes[i].end.y == lobe.end.y
      and result.lobes[i].edge.curve != lobe.edge.curve
      and result.lobes[i].sweep == lobe.sweep
      and result.lobes[i].turn == lobe.turn
      and result.lobes[i].counts == lobe.counts
  }

  // Phrases begin at the same steps, and what's written on each step is mirrored with it.
  claim every i, lobe in @lobes {
    result.lobes[i].begins_phrase == lobe.begins_phrase
      and result.lobes[i].phrase_name == lobe.phrase_name.mirrored()
      and result.lobes[i].reminder == lobe.reminder.mirrored()
  }

  // A pupil who turns the other way is never given a turn that can't be skated.
  claim every i in 0..@lobes.size { result.is_broken_at(i) == @is_broken_at(i) }

  Tracing { start: @start.mirrored(), lobes: @lobes.map(lobe => lobe.mirrored()) }
}
