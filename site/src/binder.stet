// All of a coach's sequences, one of which is open.
import json { Json }
import ./sequence { Sequence }
import ./tracing { most_steps_per_sequence }

pub type Binder { pub readonly sequences: List<Sequence>, pub readonly open_at: Int }
  claim 0 <= @open_at < @sequences.size

pub Binder is Json

pub fn Binder.new(take first: Sequence) -> Binder { Binder { sequences: [first], open_at: 0 } }

pub fn Binder.current(self) -> Sequence { @sequences[@open_at] }

// An open sequence that's already over the limit can be changed or copied, but can't grow.
fn Binder.has_room_for(self, sequence: Sequence) -> Bool {
  sequence.tracing.lobes.size
    <= max(most_steps_per_sequence, @sequences[@open_at].tracing.lobes.size)
}

pub fn Binder.set_current(edit self, take changed: Sequence) {
  require @has_room_for(changed)
  claim @open_at == old @open_at and @sequences.size == old @sequences.size
  claim every at, was in old @sequences {
    @sequences[at] == if at == @open_at { old changed } else { was }
  }

  @sequences[@open_at] = changed
}

pub fn Binder.open(edit self, index: Int) {
  require 0 <= index < @sequences.size
  claim @open_at == index and @sequences == old @sequences

  @open_at = index
}

pub fn Binder.add(edit self, take added: Sequence) {
  require @has_room_for(added)
  claim @sequences == old @sequences + [old added] and @open_at == old @sequences.size

  @sequences.push(added)
  @open_at = @sequences.size - 1
}

// Removing the only sequence leaves a blank one.
pub fn Binder.remove(edit self, index: Int) {
  require 0 <= index < @sequences.size
  spec others = (old @sequences)[..index] + (old @sequences)[index + 1..]
  claim if others.is_empty() { @sequences == [Sequence.blank()] } else { @sequences == others }
  claim if index != old @open_at { @current() == old @current() }

  _ = @sequences.remove(index)
  if @sequences.is_empty() { @sequences.push(Sequence.blank()) }
  if index <= @open_at { @open_at = max(@open_at - 1, 0) }
}

// Finds the sequence that was open in `earlier`, by its contents and its place. This is none if it
// has since been changed or deleted, or might be mistaken for an exact copy.
pub fn Binder.find_again(self, earlier: Binder) -> Int? {
  claim if result is some(at) { @sequences.get(at) == earlier.current() }

  // Opening or adding other sequences doesn't lose it.
  claim if every at, was in earlier.sequences { @sequences.get(at) == was } {
    result == earlier.open_at
  }

  sought = earlier.current()
  copies = @sequences.count(other => other == sought)
  if copies < earlier.sequences.count(other => other == sought) { return none }
  if @sequences.get(earlier.open_at) == sought { return earlier.open_at }
  if copies == 1 { @sequences.find(sought) } else { none }
}
