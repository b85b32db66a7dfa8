// The engine. This is the module that a user of the library calls.
//
// A call that fails with a `Refusal` has changed nothing. After one that fails with an `io.Error`,
// every later write fails too, and the folder has to be opened again.
import ./batch { Batch }
import ./catalog { Catalog, SegmentSummary }
import ./claims { Claim, Name }
import ./folder { Folder }
import ./query { Query }

pub type Refusal = exists | unknown | full

pub type Index { folder: Folder, catalog: Catalog, batch: Batch = Batch() }

// Fails with a `folder.Damage` if the files break R16.
pub fn Index.open(path: Path) -> Index {
  (opened, catalog) = folder.open(path)
  Index { folder: opened, catalog }
}

pub fn Index.add(edit self, take content: Claim) {
  is_committed = @catalog.has(content.id)
  if not @batch.add(content, is_committed) { fail Refusal.exists }
}

pub fn Index.retract(edit self, id: Name) {
  if not @batch.retract(id, @catalog.has(id)) { fail Refusal.unknown }
}

pub fn Index.revise(edit self, take content: Claim) {
  @retract(content.id)
  @add(content) catch _ { panic("an ID that has just been retracted is absent") }
}

pub fn Index.rollback(edit self) { @batch = Batch() }

// Returns the commit's number once it's on the disk, or none if there was nothing to commit.
pub fn Index.commit(edit self) -> Int? {
  claim if succeeds and result is not none { Folder.commit returned _ }

  if @batch.is_empty() { return none }
  if not @catalog.layout.used.can_commit(@batch.addition_count()) { fail Refusal.full }

  plan = @catalog.plan_commit(@batch.added(), @batch.retracted.keys())
  @folder.commit(plan)
  @catalog.apply_commit(plan)
  @batch = Batch()
  plan.record.number
}

// Returns the IDs of the committed claims that match, oldest document first.
pub fn Index.search(self, query: Query) -> List<Str> {
  @catalog.search(query).map(hit => hit.content.id[..])
}

pub fn Index.show(self, id: Name) -> read Claim {
  (@catalog.find(id) else fail Refusal.unknown).content
}

pub fn Index.segments(self) -> List<SegmentSummary> { @catalog.summaries() }

pub fn Index.checkpoint(edit self) { @folder.checkpoint(@catalog.snapshot()) }
