// Counts how many of a part's members happen, once those are independent of each other.
//
// As in several.stet, entry j of a tally is the chance that more than j of the members that have
// been counted happen. So when they all have been, the part's chance is entry `needed - 1`.
part of probability

// How far a part has got with counting its members. Those are `first..first + size` of the
// system's, and the part has the same slots to itself in `Plan.entries` and `Plan.uncounted`.
type Tally { first: Size, size: Size, needed: Size, counted: Size = 0 }
  claim 1 <= @needed <= @size and @counted <= @size

fn Tally.end(self) -> Int { @first + @size }

fn Tally.spare(self) -> Size { @size - @needed }

// Some counting to be done for the tally whose slots start at `first`. It counts the members at the
// positions `from..to`, and only works out the entries `bottom..top`.
type Batch { first: Size, from: Size, to: Size, bottom: Size, top: Size }
  claim @from <= @to and @bottom < @top <= @to

// The batch that counts all the members that are left, for the one entry that's the part's chance.
fn Tally.rest(self) -> Batch {
  Batch { first: @first, from: @counted, to: @size, bottom: @needed - 1, top: @needed }
}

// What's taken to happen: a whole combination, or just whether the one source in question does.
type Case = combination(Bits) | supposing(Bool)

// Returns the chance of a part whose members are independent, which takes no links.
fn Plan.count_independent(edit self, system: System, id: Size, tally: Tally) -> Bounds {
  proved require system.fits(id, @size()), tally.end() <= @size()

  claim @size() == (old self).size()
  claim never panics

  (needed, spare) = (tally.needed, tally.spare())
  @reached[..needed].fill(impossible())
  for at, member in system.members_of(id) {
    chance = @known_chance(system, member)
    count_member(edit @reached[..needed], chance, at, spare)
  }

  @reached[needed - 1]
}

// Counts the members whose chance is the same in every combination, and lists the others as left.
inline fn Plan.count_fixed(edit self, tally: Tally, members: [Size]) -> Tally {
  proved require tally.end() <= @size(), members.size == tally.size
  proved require every member in members { member < @size() }

  claim @size() == (old self).size() and result.end() <= @size()
  claim @step_count == old @step_count and @shared_count == old @shared_count
  claim never panics

  edit entries = @entries[tally.first..tally.first + tally.needed]
  entries.fill(impossible())

  // A member that's left goes in the slot for the position at which it will be counted. Those
  // follow the fixed members, whose number isn't known yet, so they're filled from the last one
  // down.
  var counted = 0, slot = tally.end()
  for member in members {
    link = @links[member]
    if link.source is :nothing {
      count_member(edit entries, link.if_so, counted, tally.spare())
      counted += 1
    } else {
      slot -= 1
      @uncounted[slot] = member
    }
  }

  Tally { ..tally, counted }
}

inline fn Plan.members_left(self, tally: Tally) -> [Size] {
  proved require tally.end() <= @size()

  @uncounted[tally.first + tally.counted..tally.end()]
}

// The chance of a part whose members have all been counted.
fn Plan.counted_chance(self, tally: Tally) -> Bounds {
  proved require tally.end() <= @size()

  @entries[tally.first + tally.needed - 1]
}

// Returns a part's chance in one case, and leaves its tally as it was for the next.
fn Plan.count_rest(edit self, tally: Tally, case: Case) -> Bounds {
  proved require tally.end() <= @size()

  claim @size() == (old self).size()
  claim never panics

  @count_batch(tally.rest(), case)
  @reached[tally.needed - 1]
}

// Counts a batch in one case, and leaves its entries in `reached[batch.bottom..batch.top]`.
inline fn Plan.count_batch(edit self, batch: Batch, case: Case) {
  proved require batch.first + batch.to <= @size()

  claim @size() == (old self).size()
  claim never panics

  spare = batch.to - batch.bottom - 1
  entries = @entries[batch.first..batch.first + batch.top]
  edit reached = @reached[..batch.top]
  for j in max(batch.from - spare - 1, 0)..batch.top { reached[j] = entries[j] }
  for at in batch.from..batch.to {
    chance = @link_chance(@links[@uncounted[batch.first + at]], case)
    count_member(edit @reached[..batch.top], chance, at, spare)

    // In most combinations, so many shared events happen that a wide part is soon decided.
    if @reached[batch.top - 1].is_certain() { return }
    if at >= spare and @reached[at - spare].is_impossible() { return }
  }
}

fn Plan.link_chance(self, link: Link, case: Case) -> Bounds {
  proved require link.source.fits(@size())

  happens = match (case, link.source) {
    (_, :nothing) => true
    (:supposing(happens), _) => happens
    (:combination(combination), :shared(bit)) => has_bit(combination, bit)
    (:combination(_), :step(index)) => return @steps[index].chance.blend(link.if_so, link.if_not)
  }

  if happens { link.if_so } else { link.if_not }
}

// Counts the member at this position, for a part that needs `entries.size` of its members, and has
// `spare` more than that.
fn count_member(edit entries: [Bounds], chance: Bounds, at: Size, spare: Size) {
  // A lower count can't catch up with the members that are left, and a higher one is still 0.
  for j in reverse max(at - spare, 0)..min(at + 1, entries.size) {
    one_fewer = if j == 0 { certain() } else { entries[j - 1] }
    entries[j] = chance.blend(one_fewer, entries[j])
  }
}
