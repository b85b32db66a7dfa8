// The changes that are waiting for a commit (R2, R3).
import ./claims { Claim, Name }

type Addition { turn: Int, content: Claim }

pub type Batch {
  additions: Map<Text, Addition> = Map(),
  next_turn: Int = 0,
  // The IDs whose committed documents are to be made dead. They may be among the additions too.
  pub readonly retracted: Set<Text> = Set(),
}
  claim every id, addition in @additions { addition.content.id == id }

// The claim that's queued under this ID.
pub spec fn Batch.addition(self, id: Str) -> Claim? { (try @additions.get(id)).content }

pub fn Batch.new() -> Batch { Batch {} }

pub fn Batch.is_empty(self) -> Bool { @additions.is_empty() and @retracted.is_empty() }

pub fn Batch.addition_count(self) -> Size { @additions.size }

// Returns the additions that survive, in queue order.
pub fn Batch.added(self) -> List<Claim> {
  claim result.size == @addition_count() and result.all_distinct(content => content.id)
  claim every content: Claim { result.has(content) == (@addition(content.id) == content) }

  var additions = @additions.values()
  additions.sort_by_int(addition => addition.turn)
  var added = List<Claim>()
  spec ordered = additions
  for at, addition in take additions {
    invariant added == ordered[..at].map(each => each.content)

    added.push(addition.content)
  }

  added
}

// Says whether the ID is present once the batch is applied. Here and below, `is_committed` says
// whether it's visible in the committed state.
pub fn Batch.has(self, id: Str, is_committed: Bool) -> Bool {
  @additions.has(id) or (is_committed and not @retracted.has(id))
}

// Returns false if the ID is present.
pub fn Batch.add(edit self, take content: Claim, is_committed: Bool) -> Bool {
  claim result == not (old self).has((old content).id, is_committed)
  claim @has((old content).id, is_committed)
  claim if not result { identical(self, old self) }

  // Adding an ID again doesn't undo the retraction of its old document.
  claim identical(@retracted, old @retracted)

  if @has(content.id, is_committed) { return false }
  id = copy content.id
  @additions[id] = Addition { turn: @next_turn, content }
  @next_turn += 1
  true
}

// Returns false if the ID is absent.
pub fn Batch.retract(edit self, id: Name, is_committed: Bool) -> Bool {
  claim result == (old self).has(id, is_committed)
  claim if not result { identical(self, old self) }
  claim every other in old @retracted { @retracted.has(other) }

  if not @has(id, is_committed) { return false }
  if @additions.swap_remove(id) is none { @retracted.add(id) }
  true
}
