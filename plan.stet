// Works out the chance of a self-contained part, from those of the ones inside it.
//
// Once it's decided whether each shared node happens, the members of every part are independent. So
// the answer is worked out for each combination of them, and those answers are blended. There can
// be a million combinations, so whatever is the same in all of them is worked out beforehand.
part of probability

// A combination has a bit for each shared node, which is set if it happens. An earlier node has a
// higher bit, since a later one's chance may depend on it.
type Bit = Int where 0 <= it < max_shared

// A node's chance, as far as it's known before a combination is chosen. It's `if_so` when its
// source happens, and `if_not` when it doesn't. A chain of parts of any length comes down to one of
// these.
type Link { source: Source, if_so: Bounds, if_not: Bounds }

type Source = nothing | shared(Bit) | step(Size)

// A part whose members have different sources, so that they have to be counted in each combination.
// Its members are `first..end` of the system's, and those without a source are counted already.
type Step {
  first: Size,
  end: Size,
  needed: Size,
  counted: Size,
  lowest_bit: Int,  // Its chance stays the same while only lower bits change.
  chance: Bounds,
}
  claim 1 <= @needed <= @end - @first and @counted <= @end - @first

// Each list is as long as the workspace's size, and a question uses the start of it.
type Plan {
  chances: List<Bounds>,       // For each self-contained node that's been worked out.
  links: List<Link>,           // For each node.
  shared: [Link; max_shared],  // Each shared node's own chance. Its users' links lead to its bit.
  steps: List<Step>,           // A step comes after the ones that it depends on.
  step_count: Size,
  uncounted: List<Size>,  // From a step's `first`, the ids of the members that have a source.
  tallies: List<Bounds>,  // From a step's `first`, the tally of its other members.
  reached: List<Bounds>,  // The tally that's being finished.
}
  claim @steps.size == @links.size and @uncounted.size == @links.size
  claim @tallies.size == @links.size and @reached.size == @links.size
  claim @step_count <= @links.size
  claim every link in @links { link.source.fits(@links.size) }
  claim every link in @shared { link.source.fits(@links.size) }
  claim every step in @steps { step.end <= @links.size }
  claim every id in @uncounted { id < @links.size }

spec fn Source.fits(self, size: Int) -> Bool {
  if self is :step(index) { index < size } else { true }
}

fn Link.fixed(chance: Bounds) -> Link { Link { source: :nothing, if_so: chance, if_not: chance } }

fn Link.to(source: Source) -> Link { Link { source, if_so: certain(), if_not: impossible() } }

fn Link.complement(self) -> Link {
  Link { source: @source, if_so: @if_so.complement(), if_not: @if_not.complement() }
}

fn Plan.new(size: Size) -> Plan {
  claim result.size() == size

  step = Step { first: 0, end: 1, needed: 1, counted: 0, lowest_bit: 0, chance: impossible() }
  Plan {
    chances: List.filled(size, impossible()),
    links: List.filled(size, Link.to(:nothing)),
    shared: [Link.to(:nothing); max_shared],
    steps: List.filled(size, step),
    step_count: 0,
    uncounted: List.filled(size, 0),
    tallies: List.filled(size, impossible()),
    reached: List.filled(size, impossible()),
  }
}

fn Plan.size(self) -> Size { @links.size }

fn Plan.chance_of_part(edit self, system: System, reach: Reach, id: Size) -> Bounds {
  shared_count = reach.shared_count(id)
  @step_count = 0
  var bit = shared_count
  for inner in reach.inside(id) {
    @links[inner] = if reach.visits[inner].is_self_contained {
      Link.fixed(@chances[inner])
    } else {
      @link_node(system, inner)
    }

    if reach.visits[inner].role is :shared {
      bit -= 1
      @shared[bit] = @links[inner]
      @links[inner] = Link.to(:shared(bit))
    }
  }

  @links[id] = @link_node(system, id)
  @run(id, shared_count)
}

fn Plan.link_node(edit self, system: System, id: Size) -> Link {
  match system.nodes[id].rule {
    :event(chance) => Link.fixed(chance)
    :complement => @links[system.members_of(id)[0]].complement()
    :at_least(needed) => @link_part(needed, system.members_of(id), system.nodes[id].first)
  }
}

// Returns the link for at least `needed` of these members, and adds a step if it takes one.
fn Plan.link_part(edit self, needed: Count, members: [Size], first: Size) -> Link {
  proved require first + members.size <= @size(), @step_count < @size()
  proved require every member in members { member < @size() }

  claim @size() == (old self).size() and @step_count <= old @step_count + 1
  claim result.source.fits(@size())
  claim never panics

  if needed == 0 { return Link.fixed(certain()) }
  if needed > members.size { return Link.fixed(impossible()) }

  @tallies[first..first + needed].fill(impossible())
  var counted = 0, lowest_bit = max_shared
  var source = Source.nothing, has_one_source = true
  for at, member in members {
    link = @links[member]
    if link.source is :nothing {
      count_member(edit @tallies[first..first + needed], link.if_so, counted, members.size - needed)
      counted += 1
    } else {
      @uncounted[first + at - counted] = member
      lowest_bit = min(lowest_bit, @lowest_bit_of(link.source))
      if source is not :nothing and source != link.source { has_one_source = false }
      source = link.source
    }
  }

  step = Step {
    first,
    end: first + members.size,
    needed,
    counted,
    lowest_bit,
    chance: impossible(),
  }

  if has_one_source {
    if_so = @finish(step, :supposing(true))
    return Link { source, if_so, if_not: @finish(step, :supposing(false)) }
  }

  @steps[@step_count] = step
  @step_count += 1
  Link.to(:step(@step_count - 1))
}

fn Plan.lowest_bit_of(self, source: Source) -> Int {
  proved require source.fits(@size())

  match source {
    :nothing => max_shared
    :shared(bit) => bit
    :step(index) => @steps[index].lowest_bit
  }
}

// What's taken to happen: a whole combination, or just whether the one source in question does.
type Case = combination(Int) | supposing(Bool)

// Blends the answers that all the combinations give.
fn Plan.run(edit self, asked: Size, shared_count: Size) -> Bounds {
  proved require asked < @size(), shared_count <= max_shared

  claim @size() == (old self).size()
  claim never panics

  var answer = impossible(), if_not = [impossible(); max_shared]
  for combination in 0..1 << shared_count {
    case = Case.combination(combination)
    highest_changed_bit = u64(combination).trailing_zeros()
    for index in 0..@step_count {
      if @steps[index].lowest_bit > highest_changed_bit { continue }
      @steps[index].chance = @finish(@steps[index], case)
    }

    // An answer waits in `if_not` for the one that differs from it by just that bit.
    answer = @chance_of(@links[asked], case)
    for bit in 0..shared_count {
      if not has_bit(combination, bit) {
        if_not[bit] = answer
        break
      }

      answer = @chance_of(@shared[bit], case).blend(answer, if_not[bit])
    }
  }

  answer
}

// Counts the members that a step has left, and returns its chance.
fn Plan.finish(edit self, step: Step, case: Case) -> Bounds {
  proved require step.end <= @size()

  claim @size() == (old self).size()
  claim never panics

  size = step.end - step.first
  spare = size - step.needed
  for j in max(step.counted - spare - 1, 0)..step.needed { @reached[j] = @tallies[step.first + j] }
  for at in step.counted..size {
    chance = @chance_of(@links[@uncounted[step.first + at - step.counted]], case)
    count_member(edit @reached[..step.needed], chance, at, spare)

    // In most combinations, so many shared events happen that a wide part is soon decided.
    if @reached[step.needed - 1].is_certain() { return certain() }
    if at >= spare and @reached[at - spare].is_impossible() { return impossible() }
  }

  @reached[step.needed - 1]
}

fn Plan.chance_of(self, link: Link, case: Case) -> Bounds {
  proved require link.source.fits(@size())

  happens = match (case, link.source) {
    (_, :nothing) => true
    (:supposing(happens), _) => happens
    (:combination(combination), :shared(bit)) => has_bit(combination, bit)
    (:combination(_), :step(index)) => return @steps[index].chance.blend(link.if_so, link.if_not)
  }

  if happens { link.if_so } else { link.if_not }
}

fn has_bit(combination: Int, bit: Bit) -> Bool { ((combination >> bit) & 1) == 1 }

// Counts one more member of a part that needs `reached.size` of them, and has `spare` more than
// that. As in `tally`, reached[j] is the chance that more than j of those so far have happened.
fn count_member(edit reached: [Bounds], chance: Bounds, at: Size, spare: Size) {
  // A lower count can't catch up with the members that are left, and a higher one is still 0.
  for j in reverse max(at - spare, 0)..min(at + 1, reached.size) {
    one_fewer = if j == 0 { certain() } else { reached[j - 1] }
    reached[j] = chance.blend(one_fewer, reached[j])
  }
}
