// Works out the chance of a self-contained part, from those of the ones inside it.
//
// Once it's decided whether each shared node of a tied part happens, the members of every part are
// independent. So groups.stet counts them for each combination of those, and blends the tallies.
// There can be a million combinations, so this links each node inside the part to what it depends
// on, and works out beforehand whatever is the same in all of them.
part of probability

// A combination has a bit for each shared node, which is set if it happens. A later node has a
// higher bit, and its chance may depend on lower ones.
type Bit = Int where 0 <= it < max_shared

// A set of shared nodes, such as those that happen in a combination.
type Bits = u32

fn only(bit: Bit) -> Bits { 1 << bit }

fn has_bit(bits: Bits, bit: Bit) -> Bool { (bits & only(bit)) != 0 }

type Shared {
  link: Link,        // Its own chance. Its users' links lead to its bit.
  ways: Ways,        // How the tied part reaches it.
  depends_on: Bits,  // Itself, and whatever its chance depends on.
  work: F64,         // About how many blends it takes to redo the steps that depend on it.
}

// A node's chance, as far as it's known before a combination is chosen. It's `if_so` when its
// source happens, and `if_not` when it doesn't. A chain of parts of any length comes down to one of
// these.
type Link { source: Source, if_so: Bounds, if_not: Bounds }

type Source = nothing | shared(Bit) | step(Size)

// A part whose members have different sources, so that they have to be counted in each combination.
type Step {
  tally: Tally,      // The members without a source are counted already.
  depends_on: Bits,  // Its chance stays the same while only other bits change.
  chance: Bounds,    // In the combination that's being tried.
}

// Each list is as long as the workspace's size, and a question uses the start of it.
type Plan {
  chances: List<Bounds>,  // For each self-contained part that's been worked out.
  links: List<Link>,      // For each node.
  shared: [Shared; max_shared],
  shared_count: Size,
  steps: List<Step>,  // A step comes after the ones that it depends on.
  step_count: Size,
  entries: List<Bounds>,  // In each tally's slots, its entries so far.
  uncounted: List<Size>,  // In each tally's slots, from `counted` on, the members that are left.
  reached: List<Bounds>,  // The entries of the batch that's being counted.

  // The entries that wait to be blended. It's longer by `max_shared`, so each bit has room.
  waiting: List<Bounds>,
}
  claim @steps.size == @links.size and @uncounted.size == @links.size
  claim @entries.size == @links.size and @reached.size == @links.size
  claim @chances.size == @links.size and @waiting.size == @links.size + max_shared
  claim @step_count <= @links.size and @shared_count <= max_shared
  claim every link in @links { link.source.fits(@links.size) }
  claim every node in @shared { node.link.source.fits(@links.size) }
  claim every step in @steps { step.tally.end() <= @links.size }
  claim every id in @uncounted { id < @links.size }

spec fn Source.fits(self, size: Int) -> Bool {
  if self is :step(index) { index < size } else { true }
}

fn Link.fixed(chance: Bounds) -> Link { Link { source: :nothing, if_so: chance, if_not: chance } }

fn Link.to(source: Source) -> Link { Link { source, if_so: certain(), if_not: impossible() } }

fn Link.complement(self) -> Link {
  Link { source: @source, if_so: @if_so.complement(), if_not: @if_not.complement() }
}

fn Plan.new(size: Size) -> Plan {
  claim result.size() == size

  node = Shared { link: Link.to(:nothing), ways: Ways {}, depends_on: 0, work: 0.0 }
  step = Step { tally: Tally { first: 0, size: 1, needed: 1 }, depends_on: 0, chance: impossible() }
  Plan {
    chances: List.filled(size, impossible()),
    links: List.filled(size, Link.to(:nothing)),
    shared: [node; max_shared],
    shared_count: 0,
    steps: List.filled(size, step),
    step_count: 0,
    uncounted: List.filled(size, 0),
    entries: List.filled(size, impossible()),
    reached: List.filled(size, impossible()),
    waiting: List.filled(size + max_shared, impossible()),
  }
}

fn Plan.size(self) -> Size { @links.size }

// How a node's chance is found.
type Formula = known(Bounds) | complement(Size) | count(Tally)

// A part that needs none of its members, or more than it has, is as well known as an event.
inline fn System.formula_of(self, id: Size) -> Formula {
  proved require id < @nodes.size

  members = @members_of(id)
  match @nodes[id].rule {
    :event(chance) => :known(chance)
    :complement => :complement(members[0])
    :at_least(0) => :known(certain())
    :at_least(needed) if needed > members.size => :known(impossible())
    :at_least(needed) => :count(Tally { first: @nodes[id].first, size: members.size, needed })
  }
}

spec fn System.is_tally_of(self, id: Int, tally: Tally) -> Bool {
  0 <= id < @nodes.size and tally.first == @nodes[id].first and tally.end() == @nodes[id].end
}

// The chance of an event, or of a self-contained part that's been worked out.
inline fn Plan.known_chance(self, system: System, id: Size) -> Bounds {
  proved require system.fits(id, @size())

  if system.nodes[id].rule is :event(chance) { chance } else { @chances[id] }
}

// Works out a self-contained part, once `chances` has those that are beneath it.
fn Plan.work_out(edit self, system: System, reach: Reach, id: Size) {
  proved require reach.size() == @size(), reach.can_plan(system, id)

  claim @size() == (old self).size()
  claim never panics

  // A complement is never tied, since it has only one member.
  is_tied = reach.findings[id].kind is :tied
  @chances[id] = match system.formula_of(id) {
    :known(chance) => chance
    :complement(member) => @known_chance(system, member).complement()
    :count(tally) if is_tied => @extremes_of_part(system, reach, id, tally)
    :count(tally) => @count_independent(system, id, tally)
  }
}

// Links the nodes inside a tied part, for one outcome of its held ranges.
fn Plan.link_inside(
  edit self,
  system: System,
  reach: Reach,
  id: Size,
  held: Held,
  outcome: HeldSet,
) {
  proved require reach.size() == @size(), reach.can_plan(system, id)

  claim @size() == (old self).size()
  claim never panics

  (@step_count, @shared_count) = (0, 0)
  inside = reach.inside(id)
  for at, inner in inside {
    invariant @size() == (old self).size() and @step_count <= at
    invariant @shared_count + inside[at..].count(later => reach.findings[later].role is :shared)
      <= max_shared

    finding = reach.findings[inner]
    link = match held.supposed_chance(inner, outcome) {
      some(chance) => Link.fixed(chance)
      none => @link_node(system, inner, finding)
    }

    // A shared node that's sure, as a held range is, has no second case to try.
    is_sure = link.source is :nothing and link.if_so.is_sure()
    @links[inner] = if finding.role is :shared and not is_sure {
      @share(link, finding.ways)
    } else {
      link
    }
  }
}

// Returns the link for a node's own chance, once its members have theirs.
fn Plan.link_node(edit self, system: System, id: Size, finding: Finding) -> Link {
  proved require system.fits(id, @size()), @step_count < @size()

  claim @size() == (old self).size() and @step_count <= old @step_count + 1
  claim @shared_count == old @shared_count and result.source.fits(@size())
  claim never panics

  match system.formula_of(id) {
    :known(chance) => Link.fixed(chance)
    _ if finding.is_self_contained() => Link.fixed(@chances[id])
    :complement(member) => @links[member].complement()
    :count(tally) => @link_tally(@count_fixed(tally, system.members_of(id)))
  }
}

// Returns the link for a part whose fixed members have been counted. It only takes a step if the
// others have different sources.
fn Plan.link_tally(edit self, tally: Tally) -> Link {
  proved require tally.end() <= @size(), @step_count < @size()

  claim @size() == (old self).size() and @step_count <= old @step_count + 1
  claim @shared_count == old @shared_count and result.source.fits(@size())
  claim never panics

  if tally.counted == tally.size { return Link.fixed(@counted_chance(tally)) }

  source = @links[@members_left(tally)[0]].source
  if @members_left(tally).any(member => @links[member].source != source) { return @add_step(tally) }

  if_so = @count_rest(tally, :supposing(true))
  Link { source, if_so, if_not: @count_rest(tally, :supposing(false)) }
}

// Has a part counted again in each combination, and returns the link for its users.
fn Plan.add_step(edit self, tally: Tally) -> Link {
  proved require tally.end() <= @size(), @step_count < @size()

  claim @size() == (old self).size() and @step_count == old @step_count + 1
  claim @shared_count == old @shared_count and result.source.fits(@size())

  var depends_on: Bits = 0
  for member in @members_left(tally) { depends_on |= @depends_on(@links[member]) }

  work = F64(tally.size - tally.counted) * F64(min(tally.needed, tally.spare() + 1))
  for bit in 0..@shared_count {
    if has_bit(depends_on, bit) { @shared[bit].work += work }
  }

  @steps[@step_count] = Step { tally, depends_on, chance: impossible() }
  @step_count += 1
  Link.to(:step(@step_count - 1))
}

// Gives a shared node a bit, and returns the link for its users.
fn Plan.share(edit self, link: Link, ways: Ways) -> Link {
  proved require link.source.fits(@size()), @shared_count < max_shared

  bit = @shared_count
  @shared[bit] = Shared { link, ways, depends_on: @depends_on(link) | only(bit), work: 0.0 }
  @shared_count += 1
  Link.to(:shared(bit))
}

fn Plan.depends_on(self, link: Link) -> Bits {
  proved require link.source.fits(@size())

  match link.source {
    :nothing => 0
    :shared(bit) => @shared[bit].depends_on
    :step(index) => @steps[index].depends_on
  }
}
