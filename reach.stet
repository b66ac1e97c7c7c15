// Cuts what a question reaches into self-contained parts, and finds what's shared inside each.
part of probability

// How a node's chance can be worked out.
type Kind =
  | independent  // It's self-contained, and any members that it has are independent of each other.
  | tied         // It's self-contained, but its members depend on shared nodes.
  | open         // It isn't self-contained, so it's worked out with the tied part that it's inside.

// What a node is to the tied part that it's inside.
type Role =
  | used_once
  | shared   // It's used more than once, so it's supposed to happen, and then not to.
  | decided  // The shared nodes leave nothing about it to chance, so it can be used freely.

// Whether the tied part that a node is inside reaches it through an even number of complements, and
// through an odd number.
type Ways { even: Bool = false, odd: Bool = false }

fn Ways.are_both(self) -> Bool { @even and @odd }

// What's been found out about a node that the question reaches.
type Finding {
  kind: Kind = :independent,
  role: Role = :used_once,
  ways: Ways = Ways {},
  is_placed: Bool = false,  // Whether it's in `Reach.pending` or `Reach.insides`.

  // If it's tied, the nodes inside it are `first..end` of `Reach.insides`.
  first: Size = 0,
  end: Size = 0,
}
  claim @first <= @end

fn Finding.is_self_contained(self) -> Bool { @kind is not :open }

type Reach {
  walk: Walk,
  findings: List<Finding>,  // For each node. Those that aren't reached are from earlier questions.

  // The nodes inside each tied part, each after its members. A self-contained part further down is
  // among them, but the nodes inside that one aren't.
  insides: IdList,

  pending: IdList,  // A stack of the nodes that are inside a tied part which is still to come.
}
  claim @walk.size() == @findings.size and are_sized_for(@findings, @findings.size)
  claim @insides.room() == @findings.size and @pending.room() == @findings.size

// Whether there's a finding for each node of a workspace, and none of them points past its lists.
spec fn are_sized_for(findings: [Finding], size: Int) -> Bool {
  findings.size == size and every finding in findings { finding.end <= size }
}

fn Reach.new(size: Size) -> Reach {
  claim result.size() == size

  Reach {
    walk: Walk(size),
    findings: List.filled(size, Finding {}),
    insides: IdList(size),
    pending: IdList(size),
  }
}

fn Reach.size(self) -> Size { @findings.size }

// The parts that are reached, each after its members.
fn Reach.parts(self) -> [Size] { @walk.parts.items() }

// The nodes inside a tied part. No other node has any.
fn Reach.inside(self, id: Size) -> [Size] {
  proved require id < @size()

  @insides.slots[@findings[id].first..@findings[id].end]
}

// What's shared is the node at which routes meet. So a shared part counts once, and an event that's
// only used by that part doesn't count at all.
fn Reach.shared_count(self, id: Size) -> Size {
  proved require id < @size()

  @inside(id).count(inner => @findings[inner].role is :shared)
}

// The most shared nodes that are inside any one tied part.
fn Reach.most_shared(self) -> Size {
  claim every id in @parts() { @shared_count(id) <= result }

  var most = 0
  for id in @parts() { most = max(most, @shared_count(id)) }
  most
}

spec fn Reach.can_plan(self, system: System, id: Int) -> Bool {
  system.fits(id, @size())
    and (every inner in @inside(id) { system.fits(inner, @size()) })
    and @shared_count(id) <= max_shared
}

// Whether what's listed is from this question, and so is in the system and within the workspace.
spec fn Reach.is_about(self, system: System) -> Bool {
  @walk.parts.fits(system)
    and @insides.fits(system)
    and @pending.fits(system)
    and (every id in @parts() { @findings[id].end <= @insides.size })
}

// Whether there's room to list each node that hasn't been placed.
spec fn Reach.has_room(self) -> Bool {
  @insides.size + @pending.size + @findings.count(finding => not finding.is_placed) <= @size()
}

fn Reach.find(edit self, system: System, asked: Size) {
  proved require system.fits(asked, @size())

  claim @size() == (old self).size() and @is_about(system)
  claim never panics

  @walk.run(system, asked, edit @findings)
  (@insides.size, @pending.size) = (0, 0)
  for at in 0..@walk.parts.size {
    id = @walk.parts.slots[at]
    members = system.members_of(id)
    @place_members(system, id, members)
    if @is_decided(id, members) { @findings[id].role = :decided }
  }
}

// Puts a part's members inside the nearest tied part, which is this one or one above it. Members
// that are independent aren't put anywhere.
fn Reach.place_members(edit self, system: System, id: Size, members: [Size]) {
  proved require @is_about(system), @has_room(), system.fits(id, @size())
  proved require every member in members { system.fits(member, @size()) }

  claim @size() == (old self).size() and identical(@walk, old @walk)
  claim @is_about(system) and @has_room()
  claim never panics

  is_open = @findings[id].kind is :open
  if not is_open and @are_independent(members) { return }
  for member in members {
    invariant @size() == (old self).size() and @is_about(system) and @has_room()

    @place(member)
  }

  if is_open {
    @place(id)
  } else {
    @close(system, id)
    @find_ways(system, id)
  }
}

// Whether the members of a self-contained part are independent. If one is open, then something
// beneath it is also beneath another.
fn Reach.are_independent(self, members: [Size]) -> Bool {
  proved require every member in members { member < @size() }

  not members.any(member => @findings[member].kind is :open or @findings[member].role is :shared)
}

// What's shared inside a tied part isn't decided for the part above.
fn Reach.is_decided(self, id: Size, members: [Size]) -> Bool {
  proved require id < @size(), every member in members { member < @size() }

  members.all(member => @findings[member].role is not :used_once) and @shared_count(id) == 0
}

// Has a node wait for the tied part that it's inside.
fn Reach.place(edit self, id: Size) {
  proved require id < @size(), @has_room()

  claim @has_room()

  if @findings[id].is_placed { return }
  @findings[id].is_placed = true
  @pending.push(id)
}

// Marks a part as tied, and gives it the nodes that have been waiting for it. Those are the ones
// that the walk finished after it started the part.
fn Reach.close(edit self, system: System, id: Size) {
  proved require @is_about(system), @has_room(), system.fits(id, @size())

  claim @size() == (old self).size() and identical(@walk, old @walk)
  claim @is_about(system) and @has_room() and @findings[id].end <= @insides.size
  claim never panics

  started = @walk.visits[id].started
  var bottom = @pending.size
  while bottom > 0 and @walk.visits[@pending.slots[bottom - 1]].finished >= started { bottom -= 1 }

  (first, end) = (@insides.size, @insides.size + @pending.size - bottom)
  @insides.slots[first..end].copy_from(@pending.slots[bottom..@pending.size])
  @findings[id] = Finding { ..@findings[id], kind: :tied, first, end }
  (@insides.size, @pending.size) = (end, bottom)
}

// Finds the ways in which a tied part reaches each node inside it, from the top down.
fn Reach.find_ways(edit self, system: System, id: Size) {
  proved require @is_about(system), @has_room(), system.fits(id, @size())
  proved require @findings[id].end <= @insides.size

  claim @size() == (old self).size() and identical(@walk, old @walk)
  claim @is_about(system) and @has_room()
  claim never panics

  @pass_down(system, id, Ways { even: true })
  for at in reverse @findings[id].first..@findings[id].end {
    inner = @insides.slots[at]
    if @findings[inner].kind is :open { @pass_down(system, inner, @findings[inner].ways) }
  }
}

fn Reach.pass_down(edit self, system: System, id: Size, ways: Ways) {
  proved require @is_about(system), @has_room(), system.fits(id, @size())

  claim @size() == (old self).size() and @is_about(system) and @has_room()

  is_complement = system.nodes[id].rule is :complement
  (even, odd) = if is_complement { (ways.odd, ways.even) } else { (ways.even, ways.odd) }
  for member in system.members_of(id) {
    known = @findings[member].ways
    @findings[member].ways = Ways { even: known.even or even, odd: known.odd or odd }
  }
}
