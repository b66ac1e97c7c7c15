// Works out the chance of a self-contained part, from those of the ones inside it.
//
// Once it's decided whether each shared node happens, the members of every part are independent. So
// groups.stet counts them for each combination of those, and blends the tallies. There can be a
// million combinations, so whatever is the same in all of them is worked out beforehand.
part of probability

// A combination has a bit for each shared node, which is set if it happens. A later node has a
// higher bit, and its chance may depend on lower ones.
type Bit = Int where 0 <= it < max_shared

// A set of shared nodes, such as those that happen in a combination.
type Bits = u32

type Shared {
  link: Link,        // Its own chance. Its users' links lead to its bit.
  ways: Ways,        // How the tied part reaches it.
  depends_on: Bits,  // Itself, and whatever its chance depends on.
  work: F64,         // About how many blends it takes to redo the steps that depend on it.
}

// A node's chance, as far as it's known before a combination is chosen. It's `if_so` when its
// source happens, and `if_not` when it doesn't. A chain of parts of any length comes down to one of
// these.
type Link { source: Source, if_so: Bounds, if_not: Bounds }

type Source = nothing | shared(Bit) | step(Size)

// A part whose members have different sources, so that they have to be counted in each combination.
type Step {
  tally: Tally,      // The members without a source are counted already.
  depends_on: Bits,  // Its chance stays the same while only other bits change.
  chance: Bounds,    // In the combination that's being tried.
}

// Each list is as long as the workspace's size, and a question uses the start of it.
type Plan {
  chances: List<Bounds>,  // For each self-contained part that's been worked out.
  links: List<Link>,      // For each node.
  shared: [Shared; max_shared],
  shared_count: Size,
  steps: List<Step>,  // A step comes after the ones that it depends on.
  step_count: Size,
  entries: List<Bounds>,  // In each tally's slots, its entries so far.
  uncounted: List<Size>,  // In each tally's slots, from `counted` on, the members that are left.
  reached: List<Bounds>,  // The entries of the batch that's being counted.

  // The entries that wait to be blended. It's longer by `max_shared`, so each bit has room.
  waiting: List<Bounds>,
}
  claim @steps.size == @links.size and @uncounted.size == @links.size
  claim @entries.size == @links.size and @reached.size == @links.size
  claim @chances.size == @links.size and @waiting.size == @links.size + max_shared
  claim @step_count <= @links.size and @shared_count <= max_shared
  claim every link in @links { link.source.fits(@links.size) }
  claim every node in @shared { node.link.source.fits(@links.size) }
  claim every step in @steps { step.tally.end() <= @links.size }
  claim every id in @uncounted { id < @links.size }

spec fn Source.fits(self, size: Int) -> Bool {
  if self is :step(index) { index < size } else { true }
}

fn Link.fixed(chance: Bounds) -> Link { Link { source: :nothing, if_so: chance, if_not: chance } }

fn Link.to(source: Source) -> Link { Link { source, if_so: certain(), if_not: impossible() } }

fn Link.complement(self) -> Link {
  Link { source: @source, if_so: @if_so.complement(), if_not: @if_not.complement() }
}

fn Plan.new(size: Size) -> Plan {
  claim result.size() == size

  step = Step { tally: Tally { first: 0, size: 1, needed: 1 }, depends_on: 0, chance: impossible() }
  Plan {
    chances: List.filled(size, impossible()),
    links: List.filled(size, Link.to(:nothing)),
    shared: [Shared {
      link: Link.to(:nothing),
      ways: Ways {},
      depends_on: 0,
      work: 0.0,
    }; max_shared],
    shared_count: 0,
    steps: List.filled(size, step),
    step_count: 0,
    uncounted: List.filled(size, 0),
    entries: List.filled(size, impossible()),
    reached: List.filled(size, impossible()),
    waiting: List.filled(size + max_shared, impossible()),
  }
}

fn Plan.size(self) -> Size { @links.size }

// The chance of an event, or of a self-contained part that's been worked out.
inline fn Plan.known_chance(self, system: System, id: Size) -> Bounds {
  proved require system.fits(id, @size())

  if system.nodes[id].rule is :event(chance) { chance } else { @chances[id] }
}

// Works out a part whose members are independent, which takes no plan.
fn Plan.combine_independent(edit self, system: System, id: Size) -> Bounds {
  proved require system.fits(id, @size())

  claim @size() == (old self).size()
  claim never panics

  members = system.members_of(id)
  match system.nodes[id].rule {
    :event(chance) => chance
    :complement => @known_chance(system, members[0]).complement()
    :at_least(0) => certain()
    :at_least(needed) if needed > members.size => impossible()
    :at_least(needed) => {
      @reached[..needed].fill(impossible())
      for at, member in members {
        chance = @known_chance(system, member)
        count_member(edit @reached[..needed], chance, at, members.size - needed)
      }

      @reached[needed - 1]
    }
  }
}

// Works out a tied part for one outcome of its held ranges, once `chances` has the self-contained
// parts inside it.
fn Plan.chance_of_part(
  edit self,
  system: System,
  reach: Reach,
  id: Size,
  held: Held,
  outcome: HeldSet,
) -> Bounds {
  proved require reach.size() == @size(), reach.can_plan(system, id)

  claim @size() == (old self).size()
  claim never panics

  (@step_count, @shared_count) = (0, 0)
  inside = reach.inside(id)
  for at, inner in inside {
    invariant @size() == (old self).size() and @step_count <= at
    invariant @shared_count + inside[at..].count(later => reach.findings[later].role is :shared)
      <= max_shared

    finding = reach.findings[inner]
    link = if finding.is_self_contained() {
      Link.fixed(held.supposed_chance(inner, outcome) else @known_chance(system, inner))
    } else {
      @link_node(system, inner, is_top: false)
    }

    // A shared node that's sure, as a held range is, has no second case to try.
    is_sure = link.source is :nothing and link.if_so.is_sure()
    @links[inner] = if finding.role is :shared and not is_sure {
      @share(link, finding.ways)
    } else {
      link
    }
  }

  @link_node(system, id, is_top: true).if_so
}

// Gives a shared node a bit, and returns the link for its users.
fn Plan.share(edit self, link: Link, ways: Ways) -> Link {
  proved require link.source.fits(@size()), @shared_count < max_shared

  bit = @shared_count
  @shared[bit] = Shared { link, ways, depends_on: @depends_on(link) | only(bit), work: 0.0 }
  @shared_count += 1
  Link.to(:shared(bit))
}

fn Plan.add_work(edit self, bits: Bits, work: F64) {
  claim @size() == (old self).size()

  for bit in 0..@shared_count {
    if has_bit(bits, bit) { @shared[bit].work += work }
  }
}

// The top node is the self-contained part itself. Its link has no source, since nothing else uses
// the shared nodes.
fn Plan.link_node(edit self, system: System, id: Size, is_top: Bool) -> Link {
  proved require system.fits(id, @size()), is_top or @step_count < @size()

  claim @size() == (old self).size() and @step_count <= old @step_count + 1
  claim @shared_count == old @shared_count and result.source.fits(@size())
  claim never panics

  match system.nodes[id].rule {
    :event(chance) => Link.fixed(chance)
    :complement => @links[system.members_of(id)[0]].complement()
    :at_least(needed) => @link_part(needed, system.members_of(id), system.nodes[id].first, is_top)
  }
}

// Returns the link for at least `needed` of these members, and adds a step if it takes one.
fn Plan.link_part(edit self, needed: Count, members: [Size], first: Size, is_top: Bool) -> Link {
  proved require first + members.size <= @size(), is_top or @step_count < @size()
  proved require every member in members { member < @size() }

  claim @size() == (old self).size() and @step_count <= old @step_count + 1
  claim @shared_count == old @shared_count and result.source.fits(@size())
  claim never panics

  if needed == 0 { return Link.fixed(certain()) }
  if needed > members.size { return Link.fixed(impossible()) }

  @entries[first..first + needed].fill(impossible())
  var counted = 0, depends_on: Bits = 0
  var source = Source.nothing, has_one_source = true
  for at, member in members {
    link = @links[member]
    if link.source is :nothing {
      count_member(edit @entries[first..first + needed], link.if_so, counted, members.size - needed)
      counted += 1
    } else {
      @uncounted[first + members.size - 1 - (at - counted)] = member
      depends_on |= @depends_on(link)
      if source is not :nothing and source != link.source { has_one_source = false }
      source = link.source
    }
  }

  tally = Tally { first, size: members.size, needed, counted }
  if source is :nothing { return Link.fixed(@counted_chance(tally)) }
  if is_top {
    return Link.fixed(@count_groups(tally, change_least: @unheld_ranges()))
  }

  if has_one_source {
    if_so = @count_rest(tally, :supposing(true))
    return Link { source, if_so, if_not: @count_rest(tally, :supposing(false)) }
  }

  @add_work(depends_on, F64(members.size - counted) * F64(min(needed, tally.spare() + 1)))
  @steps[@step_count] = Step { tally, depends_on, chance: impossible() }
  @step_count += 1
  Link.to(:step(@step_count - 1))
}

fn Plan.depends_on(self, link: Link) -> Bits {
  proved require link.source.fits(@size())

  match link.source {
    :nothing => 0
    :shared(bit) => @shared[bit].depends_on
    :step(index) => @steps[index].depends_on
  }
}

fn only(bit: Bit) -> Bits { 1 << bit }

fn has_bit(bits: Bits, bit: Bit) -> Bool { (bits & only(bit)) != 0 }
