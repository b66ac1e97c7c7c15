// Finds what a question reaches, without looking at the rest of the system, and cuts that into
// self-contained parts.
//
// A node is self-contained if the question reaches everything beneath it only through it, as is so
// of any event. It's independent of all the rest, so the part above can take it as a single event.
part of probability

// What a node is to the question that's being asked.
type Role =
  | used_once
  | shared   // It's used more than once, so it's supposed to happen, and then not to.
  | decided  // The shared nodes leave nothing about it to chance, so it can be used freely.

// Whether the self-contained part that a node is in reaches it through an even number of
// complements, and through an odd number.
type Ways { even: Bool = false, odd: Bool = false }

fn Ways.are_both(self) -> Bool { @even and @odd }

// What's known of a node that the question reaches. The walk's time is how many nodes it has
// finished, so the time at which it finishes one is that node's position.
type Visit {
  role: Role = :used_once,
  ways: Ways = Ways {},
  walked: Size = 0,  // How many of its members the walk has come to.
  started: Size = 0,
  finished: Size = 0,

  // The first and last times at which the walk met this node or anything beneath it.
  first_met: Size = 0,
  last_met: Size = 0,

  is_self_contained: Bool = false,
  is_placed: Bool = false,  // Whether it's been put among the nodes inside some part.

  // If it's self-contained, `ids[first..end]` are the nodes inside it, each after its members. A
  // self-contained part further down is among those, but the nodes inside that one aren't. None are
  // listed if its members are independent, which is the usual case.
  first: Size = 0,
  end: Size = 0,
}
  claim @first <= @end

// Each list is as long as the workspace's size. Clearing one would take as long as the system is
// large, so they hold whatever earlier questions left, and a visit is reset when it's first met.
type Reach {
  visits: List<Visit>,  // For each node.
  parts: List<Size>,    // The parts that are reached, each after its members.
  part_count: Size,

  // The walk lists here the nodes that it has finished. Then they give way to each part's inside.
  ids: List<Size>,
  id_count: Size,

  // A stack of the parts that the walk is in, and then of the nodes that wait for their part.
  stack: List<Size>,
  depth: Size,
}
  claim @parts.size == @visits.size and @ids.size == @visits.size and @stack.size == @visits.size
  claim @part_count <= @visits.size and @id_count <= @visits.size and @depth <= @visits.size
  claim every visit in @visits { visit.end <= @visits.size }
  claim every id in @parts { id < @visits.size }
  claim every id in @ids { id < @visits.size }
  claim every id in @stack { id < @visits.size }

// Whether what's listed is from this question, and so is in the system and within the workspace.
spec fn Reach.is_about(self, system: System) -> Bool {
  (every at in 0..@part_count {
    system.fits(@parts[at], @size()) and @visits[@parts[at]].end <= @id_count
  })
    and (every at in 0..@id_count { system.fits(@ids[at], @size()) })
    and (every at in 0..@depth { system.fits(@stack[at], @size()) })
}

// Whether there's room to list each node that hasn't been placed.
spec fn Reach.has_room(self) -> Bool {
  @id_count + @depth + @visits.count(visit => not visit.is_placed) <= @size()
}

fn Reach.new(size: Size) -> Reach {
  claim result.size() == size

  Reach {
    visits: List.filled(size, Visit {}),
    parts: List.filled(size, 0),
    part_count: 0,
    ids: List.filled(size, 0),
    id_count: 0,
    stack: List.filled(size, 0),
    depth: 0,
  }
}

fn Reach.size(self) -> Size { @visits.size }

fn Reach.find(edit self, system: System, asked: Size) {
  proved require system.fits(asked, @size())

  claim @size() == (old self).size() and @is_about(system)
  claim never panics

  @walk(system, asked)
  (@id_count, @depth) = (0, 0)
  for at in 0..@part_count { @sort_out(system, @parts[at]) }
}

// Goes depth first, in a loop since a chain of parts can be deeper than the stack.
fn Reach.walk(edit self, system: System, asked: Size) {
  proved require system.fits(asked, @size())

  claim @size() == (old self).size()
  claim every at in 0..@part_count {
    system.fits(@parts[at], @size()) and @visits[@parts[at]].end == 0
  }

  claim never panics

  (@part_count, @id_count, @depth) = (0, 0, 0)
  @meet(system, asked)
  while @depth > 0 {
    invariant @size() == (old self).size() and @is_walking(system)

    // Each pass finishes a node, goes down to an earlier one, or passes a member.
    decreases (@size() - @id_count, @deepest(), @left_to_walk(system))

    id = @stack[@depth - 1]
    members = system.members_of(id)
    walked = @visits[id].walked
    if walked < members.size {
      @visits[id].walked = walked + 1
      @meet(system, members[walked])
    } else {
      @depth -= 1
      @finish(id)
      @parts[@part_count] = id
      @part_count += 1
    }
  }
}

// The stack leads down from the node that's asked about, and no node is finished twice.
spec fn Reach.is_walking(self, system: System) -> Bool {
  @part_count <= @id_count
    and (every at in 0..@id_count { @visits[@ids[at]].finished == at })
    and (every at in 0..@part_count {
      system.fits(@parts[at], @size()) and @visits[@parts[at]].end == 0
    })
    and (every at in 0..@depth {
      id = @stack[at]
      system.fits(id, @size())
        and id + at < @size()
        and @visits[id].end == 0
        and (every above in 0..at { id < @stack[above] })
        and (every done in 0..@id_count { @ids[done] != id })
    })
}

spec fn Reach.deepest(self) -> Int {
  if @depth > 0 { @stack[@depth - 1] } else { 0 }
}

spec fn Reach.left_to_walk(self, system: System) -> Int {
  require @deepest() < system.nodes.size, @deepest() < @size()

  node = system.nodes[@deepest()]
  max(node.end - node.first - @visits[@deepest()].walked, 0)
}

inline fn Reach.meet(edit self, system: System, id: Size) {
  proved require @is_walking(system), system.fits(id, @size())
  proved require if @depth > 0 { id < @stack[@depth - 1] }

  claim @size() == (old self).size() and @is_walking(system)

  now = @id_count
  if @has_finished(id) {
    if @visits[id].role is :used_once { @visits[id].role = :shared }
    @visits[id].last_met = now
  } else if system.nodes[id].rule is :event(chance) {
    role: Role = if chance.is_sure() { :decided } else { :used_once }
    @visits[id] = Visit { role, first_met: now, is_self_contained: true }
    @finish(id)
  } else {
    @visits[id] = Visit { started: now, first_met: now }
    @stack[@depth] = id
    @depth += 1
  }
}

inline fn Reach.finish(edit self, id: Size) {
  proved require id < @size()
  proved require every at in 0..@id_count { @ids[at] != id and @visits[@ids[at]].finished == at }

  proof pigeonhole_in_range(@ids[..@id_count] + [id], listed => listed, 0, @size())
  @visits[id].finished = @id_count
  @ids[@id_count] = id
  @id_count += 1
}

// An earlier question's position can't pass for this one's, since `ids` has to agree with it.
fn Reach.has_finished(self, id: Size) -> Bool {
  proved require id < @size()

  position = @visits[id].finished
  position < @id_count and @ids[position] == id
}

// Finds what a part is to the question, once that's known of its members.
fn Reach.sort_out(edit self, system: System, id: Size) {
  proved require @is_about(system), @has_room(), system.fits(id, @size())

  claim @size() == (old self).size() and @part_count == old @part_count
  claim @is_about(system) and @has_room()
  claim never panics

  var visit = @visits[id], last_met_beneath = 0, is_decided = true, are_independent = true
  for member in system.members_of(id) {
    beneath = @visits[member]
    visit.first_met = min(visit.first_met, beneath.first_met)
    last_met_beneath = max(last_met_beneath, beneath.last_met)
    if beneath.role is :used_once { is_decided = false }
    if beneath.role is :shared or not beneath.is_self_contained { are_independent = false }
  }

  visit.last_met = max(visit.last_met, last_met_beneath)
  visit.is_self_contained = visit.started <= visit.first_met and last_met_beneath <= visit.finished
  @visits[id] = visit
  if not (visit.is_self_contained and are_independent) {
    for member in system.members_of(id) {
      invariant @size() == (old self).size() and @is_about(system) and @has_room()

      @place(member)
    }

    if visit.is_self_contained { @close(system, id) } else { @place(id) }
  }

  // What's shared inside a self-contained part isn't decided for the part above.
  if is_decided and @shared_count(id) == 0 { @visits[id].role = :decided }
}

// Has a node wait for the self-contained part that it's inside.
fn Reach.place(edit self, id: Size) {
  proved require id < @size(), @has_room()

  claim @has_room()

  if @visits[id].is_placed { return }
  @visits[id].is_placed = true
  @stack[@depth] = id
  @depth += 1
}

// Gives a self-contained part the nodes that have been waiting for it, and finds their ways.
fn Reach.close(edit self, system: System, id: Size) {
  proved require @is_about(system), @has_room(), system.fits(id, @size())

  claim @size() == (old self).size() and @part_count == old @part_count
  claim @is_about(system) and @has_room()
  claim never panics

  var bottom = @depth
  while bottom > 0 and @visits[@stack[bottom - 1]].finished >= @visits[id].started { bottom -= 1 }

  (first, end) = (@id_count, @id_count + @depth - bottom)
  @ids[first..end].copy_from(@stack[bottom..@depth])
  (@visits[id].first, @visits[id].end) = (first, end)
  (@id_count, @depth) = (end, bottom)

  @pass_down(system, id, Ways { even: true })
  for at in reverse first..end {
    inner = @ids[at]
    if not @visits[inner].is_self_contained { @pass_down(system, inner, @visits[inner].ways) }
  }
}

fn Reach.pass_down(edit self, system: System, id: Size, ways: Ways) {
  proved require @is_about(system), @has_room(), system.fits(id, @size())

  claim @size() == (old self).size() and @is_about(system) and @has_room()

  is_complement = system.nodes[id].rule is :complement
  (even, odd) = if is_complement { (ways.odd, ways.even) } else { (ways.even, ways.odd) }
  for member in system.members_of(id) {
    known = @visits[member].ways
    @visits[member].ways = Ways { even: known.even or even, odd: known.odd or odd }
  }
}

fn Reach.inside(self, id: Size) -> [Size] {
  proved require id < @size()

  @ids[@visits[id].first..@visits[id].end]
}

// What's shared is the node at which routes meet. So a shared part counts once, and an event that's
// only used by that part doesn't count at all.
fn Reach.shared_count(self, id: Size) -> Size {
  proved require id < @size()

  @inside(id).count(inner => @visits[inner].role is :shared)
}

// The most shared nodes that are inside any one self-contained part.
fn Reach.most_shared(self) -> Size {
  claim every id in @parts[..@part_count] { @shared_count(id) <= result }

  var most = 0
  for id in @parts[..@part_count] { most = max(most, @shared_count(id)) }
  most
}

fn Bounds.is_sure(self) -> Bool { @is_impossible() or @is_certain() }
