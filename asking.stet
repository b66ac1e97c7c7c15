// The chance of an event or a part of a system.
//
// Once it's decided whether each shared event happens, the members of every part are independent.
// So the answer is worked out for each combination of them, and those answers are blended.
part of probability

// Each shared event doubles the time that a question takes.
pub const max_shared = 20

// Why a system didn't give a chance. There's no name in it, since copying one would allocate.
pub type Unanswered = undeclared | needs_workspace(Size) | too_many_shared(Size)

pub Unanswered is Shown {
  fn text(self) -> Text {
    match self {
      :undeclared => "the name that was asked about isn't declared"
      :needs_workspace(size) => "this needs a workspace of size {size}"
      :too_many_shared(count) => "this has {count} shared events, and the limit is {max_shared}"
    }
  }
}

// The space that a question borrows. One can serve for any number of questions and systems.
pub type Workspace { roles: List<Role>, chances: List<Bounds>, reached: List<Bounds> }
  claim @chances.size == @roles.size and @reached.size == @roles.size

// What a node is to the question that's being asked.
type Role =
  | unreached
  | used_once
  | shared   // It's used more than once, so it's supposed to happen, and then not to.
  | decided  // The shared nodes leave nothing about it to chance, so it can be used freely.

pub fn Workspace.new(size: Size) -> Workspace {
  claim result.size() == size

  Workspace {
    roles: List.filled(size, :unreached),
    chances: List.filled(size, impossible()),
    reached: List.filled(size, impossible()),
  }
}

pub fn Workspace.size(self) -> Size { @roles.size }

// Makes enough space to ask about anything that's been declared so far.
pub fn System.workspace(self) -> Workspace {
  claim every id in 0..@nodes.size { result.size() >= @workspace_size(id) }

  Workspace(max(@nodes.size, @members.size))
}

// The chance of an event or a part, in which an event is the same one however often it's used.
pub fn System.chance_of(self, name: Str, edit workspace: Workspace) -> Bounds fails Unanswered {
  claim never allocates
  claim never panics
  claim terminates

  asked = @ids.get(name) else fail :undeclared
  size = @workspace_size(asked)
  if workspace.size() < size { fail :needs_workspace(size) }

  shared_count = @find_roles(edit workspace.roles[..asked + 1])
  if shared_count > max_shared { fail :too_many_shared(shared_count) }

  // Each bit of a combination says whether one shared node happens. An earlier node has a higher
  // bit, since a later one's chance may depend on it.
  var answer = impossible(), if_not = [impossible(); max_shared]
  var shared_chances = [impossible(); max_shared]
  for combination in 0..1 << shared_count {
    var bit = shared_count
    for id in 0..=asked {
      if workspace.roles[id] is :unreached { continue }
      workspace.chances[id] = @work_out(@nodes[id], workspace.chances, edit workspace.reached)
      if workspace.roles[id] is :shared and bit > 0 {
        bit -= 1
        shared_chances[bit] = workspace.chances[id]
        workspace.chances[id] = if ((combination >> bit) & 1) == 1 {
          certain()
        } else {
          impossible()
        }
      }
    }

    // An answer waits in `if_not` for the one that differs from it by just that bit.
    answer = workspace.chances[asked]
    for low_bit in 0..shared_count {
      if ((combination >> low_bit) & 1) == 0 {
        if_not[low_bit] = answer
        break
      }

      answer = shared_chances[low_bit].blend(answer, if_not[low_bit])
    }
  }

  answer
}

fn System.workspace_size(self, asked: Size) -> Size {
  proved require asked < @nodes.size

  max(asked + 1, @nodes[asked].end)
}

// Gives each node its role in a question about the last of them, and counts the shared ones.
//
// What's shared is the node at which routes meet. So a shared part counts once, and an event that's
// only used by that part doesn't count at all.
fn System.find_roles(self, edit roles: [Role]) -> Size {
  proved require 0 < roles.size <= @nodes.size

  claim result <= roles.size

  roles.fill(:unreached)
  roles[roles.size - 1] = :used_once
  for id in reverse 0..roles.size {
    if roles[id] is :unreached { continue }
    for member in @members_of(id) {
      roles[member] = if roles[member] is :unreached { :used_once } else { :shared }
    }
  }

  for id in 0..roles.size {
    if roles[id] is :unreached { continue }
    is_decided = if @nodes[id].rule is :event(chance) {
      chance.is_impossible() or chance.is_certain()
    } else {
      @members_of(id).all(member => roles[member] is :shared | :decided)
    }

    if is_decided { roles[id] = :decided }
  }

  roles.count(role => role is :shared)
}

fn System.members_of(self, id: Size) -> [Size] {
  proved require id < @nodes.size

  claim every member in result { member < id }

  @members[@nodes[id].first..@nodes[id].end]
}

fn System.work_out(self, node: Node, chances: [Bounds], edit reached: [Bounds]) -> Bounds {
  members = @members[node.first..node.end]
  match node.rule {
    :event(chance) => chance
    :complement => chances[members[0]].complement()
    :at_least(needed) => {
      if needed == 0 { return certain() }
      if needed > members.size { return impossible() }

      reached[..needed].fill(impossible())
      for at, member in members {
        count_member(edit reached[..needed], chances[member], at, spare: members.size - needed)
      }

      reached[needed - 1]
    }
  }
}

// Counts one more member of a part that needs `reached.size` of them, and has `spare` more than
// that. As in `tally`, reached[j] is the chance that more than j of those so far have happened.
fn count_member(edit reached: [Bounds], chance: Bounds, at: Size, spare: Size) {
  // A lower count can't catch up with the members that are left, and a higher one is still 0.
  for j in reverse max(at - spare, 0)..min(at + 1, reached.size) {
    one_fewer = if j == 0 { certain() } else { reached[j - 1] }
    reached[j] = chance.blend(one_fewer, reached[j])
  }
}
