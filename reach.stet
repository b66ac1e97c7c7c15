// Finds what a question reaches and what it shares, without looking at the rest of the system.
part of probability

// What a node is to the question that's being asked.
type Role =
  | used_once
  | shared   // It's used more than once, so it's supposed to happen, and then not to.
  | decided  // The shared nodes leave nothing about it to chance, so it can be used freely.

// What's known of a node that the question reaches.
type Visit {
  role: Role = :used_once,
  walked: Size = 0,    // How many of its members the walk has come to.
  position: Size = 0,  // How many nodes the walk finished before it.
}

// Each list is as long as the workspace's size. Clearing one would take as long as the system is
// large, so they hold whatever earlier questions left, and a visit is reset when it's first
// reached.
type Reach {
  ids: List<Size>,  // The first `count` are the nodes that are reached, each after its members.
  count: Size,
  visits: List<Visit>,  // For each node.
  path: List<Size>,     // The nodes that the walk has started and not finished.
}

fn Reach.new(size: Size) -> Reach {
  Reach {
    ids: List.filled(size, 0),
    count: 0,
    visits: List.filled(size, Visit {}),
    path: List.filled(size, 0),
  }
}

fn Reach.size(self) -> Size { @ids.size }

// Lists what a question about this node reaches, and gives each its role.
//
// What's shared is the node at which routes meet. So a shared part counts once, and an event that's
// only used by that part doesn't count at all.
fn Reach.find(edit self, system: System, asked: Size) {
  @walk(system, asked)
  for position in 0..@count {
    id = @ids[position]
    is_decided = if system.nodes[id].rule is :event(chance) {
      chance.is_impossible() or chance.is_certain()
    } else {
      system.members_of(id).all(member => @visits[member].role is :shared | :decided)
    }

    if is_decided { @visits[id].role = :decided }
  }
}

// Goes depth first, in a loop since a chain of parts can be deeper than the stack.
fn Reach.walk(edit self, system: System, asked: Size) {
  @count = 0
  @visits[asked] = Visit {}
  @path[0] = asked
  var depth = 1
  while depth > 0 {
    id = @path[depth - 1]
    members = system.members_of(id)
    if @visits[id].walked >= members.size {
      @visits[id].position = @count
      @ids[@count] = id
      @count += 1
      depth -= 1
      continue
    }

    member = members[@visits[id].walked]
    @visits[id].walked += 1
    if @has_finished(member) {
      @visits[member].role = :shared
    } else {
      @visits[member] = Visit {}
      @path[depth] = member
      depth += 1
    }
  }
}

// An earlier question's position can't pass for this one's, since `ids` has to agree with it.
fn Reach.has_finished(self, id: Size) -> Bool {
  position = @visits[id].position
  position < @count and @ids[position] == id
}

fn Reach.shared_count(self) -> Size { @ids[..@count].count(id => @visits[id].role is :shared) }
