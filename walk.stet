// Walks over what a question reaches, without looking at the rest of the system. The times at which
// it meets each node show which ones are self-contained.
//
// A node is self-contained if the question reaches everything beneath it only through it, as is so
// of any event. It's independent of all the rest, so the part above can take it as a single event.
part of probability

// A list of ids that has all its room from the start, so that adding one never allocates.
type IdList { slots: List<Size>, size: Size }
  claim @size <= @slots.size
  claim every id in @slots { id < @slots.size }

fn IdList.new(room: Size) -> IdList { IdList { slots: List.filled(room, 0), size: 0 } }

fn IdList.room(self) -> Size { @slots.size }

inline fn IdList.items(self) -> [Size] { @slots[..@size] }

inline fn IdList.push(edit self, id: Size) {
  proved require id < @room(), @size < @room()

  @slots[@size] = id
  @size += 1
}

// When the walk was at a node. The time is how many nodes the walk has finished, so the time at
// which it finishes one is that node's position in `Walk.finished`.
type Visit {
  started: Size = 0,
  finished: Size = 0,
  walked: Size = 0,  // How many of its members the walk has come to.

  // The first and last times at which the walk met this node or anything beneath it.
  first_met: Size = 0,
  last_met: Size = 0,
}

// Clearing `visits` would take as long as the system is large, so it holds whatever earlier
// questions left, and a node's visit is reset when it's first met.
type Walk {
  visits: List<Visit>,  // For each node.
  finished: IdList,     // The nodes that are reached, each after its members.
  parts: IdList,        // The same, without the events.
  path: IdList,         // The parts that the walk is in, from the one that's asked about down.
}
  claim @finished.room() == @visits.size and @parts.room() == @visits.size
  claim @path.room() == @visits.size

fn Walk.new(size: Size) -> Walk {
  claim result.size() == size

  Walk {
    visits: List.filled(size, Visit {}),
    finished: IdList(size),
    parts: IdList(size),
    path: IdList(size),
  }
}

fn Walk.size(self) -> Size { @visits.size }

// Whether these nodes are declared, and a workspace of this size is enough for them.
spec fn IdList.fits(self, system: System) -> Bool {
  every at in 0..@size { system.fits(@slots[at], @room()) }
}

// Whether these nodes have nothing listed inside them yet.
spec fn IdList.are_unclosed(self, findings: [Finding]) -> Bool {
  @room() == findings.size and every at in 0..@size { findings[@slots[at]].end == 0 }
}

// Gives each node that's reached a new finding, with what the walk shows: whether it's shared, and
// whether it's open.
fn Walk.run(edit self, system: System, asked: Size, edit findings: [Finding]) {
  proved require system.fits(asked, @size()), are_sized_for(findings, @size())

  claim @size() == (old self).size() and @parts.fits(system)
  claim are_sized_for(findings, @size()) and @parts.are_unclosed(findings)
  claim never panics

  @go_depth_first(system, asked, edit findings)
  @find_open_parts(system, edit findings)
}

// This is a loop, since a chain of parts can be deeper than the stack.
fn Walk.go_depth_first(edit self, system: System, asked: Size, edit findings: [Finding]) {
  proved require system.fits(asked, @size()), are_sized_for(findings, @size())

  claim @size() == (old self).size() and @parts.fits(system)
  claim are_sized_for(findings, @size()) and @parts.are_unclosed(findings)
  claim never panics

  (@finished.size, @parts.size, @path.size) = (0, 0, 0)
  @meet(system, asked, edit findings)
  while @path.size > 0 {
    invariant @size() == (old self).size() and @is_walking(system, findings)

    // Each pass finishes a node, goes down to an earlier one, or passes a member.
    decreases (@size() - @finished.size, @deepest(), @left_to_walk(system))

    id = @path.slots[@path.size - 1]
    members = system.members_of(id)
    walked = @visits[id].walked
    if walked < members.size {
      @visits[id].walked = walked + 1
      @meet(system, members[walked], edit findings)
    } else {
      @path.size -= 1
      @finish(id)
      @parts.push(id)
    }
  }
}

// The path leads down from the node that's asked about, and no node is finished twice.
spec fn Walk.is_walking(self, system: System, findings: [Finding]) -> Bool {
  are_sized_for(findings, @size())
    and @parts.are_unclosed(findings)
    and @path.are_unclosed(findings)
    and @parts.size <= @finished.size
    and @parts.fits(system)
    and (every at in 0..@finished.size { @visits[@finished.slots[at]].finished == at })
    and (every at in 0..@path.size {
      id = @path.slots[at]
      system.fits(id, @size())
        and id + at < @size()
        and (every above in 0..at { id < @path.slots[above] })
        and (every done in 0..@finished.size { @finished.slots[done] != id })
    })
}

spec fn Walk.deepest(self) -> Int {
  if @path.size > 0 { @path.slots[@path.size - 1] } else { 0 }
}

spec fn Walk.left_to_walk(self, system: System) -> Int {
  require @deepest() < system.nodes.size, @deepest() < @size()

  node = system.nodes[@deepest()]
  max(node.end - node.first - @visits[@deepest()].walked, 0)
}

inline fn Walk.meet(edit self, system: System, id: Size, edit findings: [Finding]) {
  proved require @is_walking(system, findings), system.fits(id, @size())
  proved require if @path.size > 0 { id < @deepest() }

  claim @size() == (old self).size() and @is_walking(system, findings)

  now = @finished.size
  if @has_finished(id) {
    @visits[id].last_met = now
    if findings[id].role is :used_once { findings[id].role = :shared }
    return
  }

  @visits[id] = Visit { started: now, first_met: now }
  if system.nodes[id].rule is :event(chance) {
    findings[id] = Finding { role: if chance.is_sure() { :decided } else { :used_once } }
    @finish(id)
  } else {
    findings[id] = Finding {}
    @path.push(id)
  }
}

inline fn Walk.finish(edit self, id: Size) {
  proved require id < @size()
  proved require every at in 0..@finished.size {
    @finished.slots[at] != id and @visits[@finished.slots[at]].finished == at
  }

  proof pigeonhole_in_range(@finished.items() + [id], listed => listed, 0, @size())
  @visits[id].finished = @finished.size
  @finished.push(id)
}

// An earlier question's position can't pass for this one's, since `finished` has to agree with it.
fn Walk.has_finished(self, id: Size) -> Bool {
  proved require id < @size()

  position = @visits[id].finished
  position < @finished.size and @finished.slots[position] == id
}

// Marks the parts that aren't self-contained. A part comes after its members, so their times
// already cover whatever is beneath them.
fn Walk.find_open_parts(edit self, system: System, edit findings: [Finding]) {
  proved require @parts.fits(system), findings.size == @size()

  claim every id, finding in findings { finding.end == (old findings)[id].end }

  for id in @parts.items() {
    visit = @visits[id]
    var first_beneath = visit.started, last_beneath = 0
    for member in system.members_of(id) {
      first_beneath = min(first_beneath, @visits[member].first_met)
      last_beneath = max(last_beneath, @visits[member].last_met)
    }

    // Between starting a part and finishing it, the walk only takes routes through that part, and
    // it takes none of them at any other time. So there's another route to something beneath the
    // part exactly if the walk met that before the start, or after the finish.
    if first_beneath < visit.started or last_beneath > visit.finished { findings[id].kind = :open }

    @visits[id].first_met = first_beneath
    @visits[id].last_met = max(visit.last_met, last_beneath)
  }
}
