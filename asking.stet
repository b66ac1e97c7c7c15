// Asking a system for the chance of an event or a part, and finding what that question shares.
part of probability

// Each shared event doubles the time that a question takes.
pub const max_shared = 20

// Why a system didn't give a chance. There's no name in it, since copying one would allocate.
pub type Unanswered = undeclared | needs_workspace(Size) | too_many_shared(Size)

pub Unanswered is Shown {
  fn text(self) -> Text {
    match self {
      :undeclared => "the name that was asked about isn't declared"
      :needs_workspace(size) => "this needs a workspace of size {size}"
      :too_many_shared(count) => "this has {count} shared events, and the limit is {max_shared}"
    }
  }
}

// The space that a question borrows. One can serve for any number of questions and systems.
pub type Workspace { roles: List<Role>, plan: Plan }
  claim @plan.size() == @roles.size

// What a node is to the question that's being asked.
type Role =
  | unreached
  | used_once
  | shared   // It's used more than once, so it's supposed to happen, and then not to.
  | decided  // The shared nodes leave nothing about it to chance, so it can be used freely.

pub fn Workspace.new(size: Size) -> Workspace {
  claim result.size() == size

  Workspace { roles: List.filled(size, :unreached), plan: Plan(size) }
}

pub fn Workspace.size(self) -> Size { @roles.size }

// Makes enough space to ask about anything that's been declared so far.
pub fn System.workspace(self) -> Workspace {
  claim every id in 0..@nodes.size { result.size() >= @workspace_size(id) }

  Workspace(max(@nodes.size, @members.size))
}

// The chance of an event or a part, in which an event is the same one however often it's used.
pub fn System.chance_of(self, name: Str, edit workspace: Workspace) -> Bounds fails Unanswered {
  // A question is only refused for the reason that's given, and the space that it asks for is
  // enough.
  spec id = @ids.get(name)
  claim match id {
    none => fails :undeclared
    some(known) if (old workspace).size() < @workspace_size(known) => {
      fails :needs_workspace(needed) and needed == @workspace_size(known)
    }
    else => succeeds or (fails :too_many_shared(count) and count > 20)
  }

  claim workspace.size() == (old workspace).size()
  claim never allocates
  claim never panics
  claim terminates

  asked = @ids.get(name) else fail :undeclared
  size = @workspace_size(asked)
  if workspace.size() < size { fail :needs_workspace(size) }

  shared_count = @find_roles(edit workspace.roles[..asked + 1])
  if shared_count > max_shared { fail :too_many_shared(shared_count) }

  workspace.plan.prepare(self, workspace.roles[..asked + 1], shared_count)
  workspace.plan.run(asked, shared_count)
}

fn System.workspace_size(self, asked: Size) -> Size {
  proved require asked < @nodes.size

  max(asked + 1, @nodes[asked].end)
}

// Gives each node its role in a question about the last of them, and counts the shared ones.
//
// What's shared is the node at which routes meet. So a shared part counts once, and an event that's
// only used by that part doesn't count at all.
fn System.find_roles(self, edit roles: [Role]) -> Size {
  proved require 0 < roles.size <= @nodes.size

  claim result == roles.count(role => role is :shared)

  roles.fill(:unreached)
  roles[roles.size - 1] = :used_once
  for id in reverse 0..roles.size {
    if roles[id] is :unreached { continue }
    for member in @members_of(id) {
      roles[member] = if roles[member] is :unreached { :used_once } else { :shared }
    }
  }

  for id in 0..roles.size {
    if roles[id] is :unreached { continue }
    is_decided = if @nodes[id].rule is :event(chance) {
      chance.is_impossible() or chance.is_certain()
    } else {
      @members_of(id).all(member => roles[member] is :shared | :decided)
    }

    if is_decided { roles[id] = :decided }
  }

  roles.count(role => role is :shared)
}

fn System.members_of(self, id: Size) -> [Size] {
  proved require id < @nodes.size

  claim every member in result { member < id }

  @members[@nodes[id].first..@nodes[id].end]
}
