// The engine. This is the module that a user of the library calls.
//
// A call that fails with a `Refusal` has changed nothing. After a write fails with an `io.Error`,
// every later one fails too, and the folder has to be opened again. For merges to be built in the
// background, use the index inside `workers.run_beside`.
import ./batch { Batch }
import ./catalog { Catalog, MergePlan, SegmentSummary }
import ./choice { Candidates }
import ./claims { Claim, Name }
import ./folder { Folder }
import ./layout
import ./query { Query }
import ./search
import ./segment { Document }
import ./suggestions { Suggestion }
import ./words
import ./workers { Job, Ticket }

pub table Refusal | word: Str {
  exists          | "exists"
  unknown         | "unknown"
  listed_twice    | "syntax"
  few             | "few"
  busy            | "busy"
  full            | "full"
}

// A merge's worker couldn't write, or its file isn't as it wrote it. The merge has been dropped,
// and its inputs are still live.
pub data MergeUnwritten {}

pub data Merged { segment: Int?, claims: Size, purged: Size }

type OpenMerge { plan: MergePlan, ticket: Ticket }

pub type Index {
  folder: Folder,
  catalog: Catalog,
  batch: Batch = Batch(),
  merges: Map<Name, OpenMerge> = Map(),  // by name
  free: Candidates,                      // the live segments outside those merges
}
  // The pending changes can always be committed: only a visible ID is retracted, and one is only
  // added again if it's retracted too.
  claim every id in @batch.retracted { @catalog.has(id) }
  claim every id: Text {
    @batch.addition(id) is none or not @catalog.has(id) or @batch.retracted.has(id)
  }
  // The open merges have live inputs, and share none (R7).
  claim every _, merge in @merges {
    every input in merge.plan.inputs { @catalog.layout.segments.has(input) }
  }
  claim every a, first in @merges {
    every b, second in @merges {
      a == b or every input in first.plan.inputs { not second.plan.inputs.has(input) }
    }
  }
  // Every other live segment is free, and has its true count.
  claim every number: Int {
    @free.counts.get(number)
      == if is_busy(@merges, number) { none } else { @catalog.layout.count_in(number) }
  }
  // Only a commit changes which claims are visible (R5), so a merge or a checkpoint never does.
  claim every method except [commit] {
    every document: Document {
      @catalog.is_visible(document) == (old @catalog).is_visible(document)
    }
  }

spec fn is_busy(merges: Map<Name, OpenMerge>, number: Int) -> Bool {
  any _, merge in merges { merge.plan.inputs.has(number) }
}

// Makes these segments free, with the catalog's counts, or forgets them if they're no longer live.
fn recount(edit free: Candidates, catalog: Catalog, numbers: [Int]) {
  claim every number: Int {
    free.counts.get(number)
      == if numbers.has(number) {
        catalog.layout.count_in(number)
      } else {
        (old free).counts.get(number)
      }
  }

  for number in numbers {
    if catalog.count_in(number) is some(count) {
      free.put(number, count)
    } else {
      free.remove(number)
    }
  }
}

// The claim that has this ID now.
pub spec fn Index.committed(self, id: Str) -> Claim? { @catalog.claim_of(id) }

// The claim that would have this ID after a commit (R2).
pub spec fn Index.upcoming(self, id: Str) -> Claim? {
  if @batch.addition(id) is some(content) { return content }
  if @batch.retracted.has(id) { none } else { @committed(id) }
}

// Fails with a `folder.Damage` if the files break R16. An earlier Index on this folder loses its
// open merges, and mustn't be used again except to close it.
pub fn Index.open(path: Path) -> Index {
  workers.stop_all_in(path)
  (opened, catalog) = folder.open(path)
  Index.of(opened, catalog)
}

// Opens the driver's one Index, which keeps other drivers out until it's closed or dropped. Fails
// with `folder.Busy` if another has the folder.
internal fn Index.open_locked(path: Path) -> Index {
  (opened, catalog) = folder.open_locked(path)
  Index.of(opened, catalog)
}

fn Index.of(take opened: Folder, take catalog: Catalog) -> Index {
  var free = Candidates()
  recount(edit free, catalog, catalog.layout.segments.keys())
  Index { folder: opened, catalog, free }
}

pub fn Index.add(edit self, take content: Claim) {
  spec id = (old content).id
  claim fails == ((old self).upcoming(id) is not none)
  claim if fails { identical(self, old self) } else { @upcoming(id) == old content }
  claim every other: Text {
    other == id or @upcoming(other) == (old self).upcoming(other)
  }

  is_committed = @catalog.has(content.id)
  if not @batch.add(content, is_committed) { fail Refusal.exists }
}

pub fn Index.retract(edit self, id: Name) {
  claim fails == ((old self).upcoming(id) is none)
  claim if fails { identical(self, old self) } else { @upcoming(id) is none }
  claim every other: Text {
    other == id or @upcoming(other) == (old self).upcoming(other)
  }

  if not @batch.retract(id, @catalog.has(id)) { fail Refusal.unknown }
}

pub fn Index.revise(edit self, take content: Claim) {
  spec id = (old content).id
  claim fails == ((old self).upcoming(id) is none)
  claim if fails { identical(self, old self) } else { @upcoming(id) == old content }
  claim every other: Text {
    other == id or @upcoming(other) == (old self).upcoming(other)
  }

  @retract(content.id)
  @add(content) catch _ { panic("an ID that has just been retracted is absent") }
}

pub fn Index.rollback(edit self) {
  claim every id: Text { @upcoming(id) == @committed(id) }

  @batch = Batch()
}

// Returns the commit's number once it's on the disk, or none if there was nothing to commit.
pub fn Index.commit(edit self) -> Int? {
  // What's written is a true account of what changes in memory.
  claim Folder.commit.calls.size <= 1
  claim if succeeds and result is some(number) {
    last Folder.commit(_, written) returned _
      and written.record.number == number
      and written.record.leads(old @catalog.layout, @catalog.layout)
      and every document: Document {
        written.segment.documents.has(document)
          == (@catalog.is_visible(document) and not (old @catalog).is_visible(document))
      }
  } else {
    identical(@catalog, old @catalog)
  }

  claim if succeeds {
    every id: Text {
      @committed(id) == (old self).upcoming(id) and @upcoming(id) == @committed(id)
    }
  }

  claim if fails { identical(@batch, old @batch) }

  claim if fails Refusal(_) { identical(self, old self) }

  if @batch.is_empty() { return none }
  if not @catalog.layout.used.can_commit(@batch.addition_count()) { fail Refusal.full }

  plan = @catalog.plan_commit(@batch.added(), @batch.retracted.keys())
  @folder.commit(plan)
  spec was = @catalog
  var changed = @catalog.shrunk_by(plan).filter(number => @free.has(number))
  if plan.record.segment is some(number) { changed.push(number) }
  @catalog.apply_commit(plan)
  recount(edit @free, @catalog, changed)
  prove every document in plan.segment.documents {
    @batch.addition(document.content.id) == document.content
      and @catalog.is_visible(document)
      and @catalog.find(document.content.id) == document
  }

  prove every id: Text {
    if @batch.addition(id) is some(content) { @committed(id) == content }
  } by {
    prove if @batch.addition(id) is some(content) {
      any document in plan.segment.documents { document.content == content and content.id == id }
    }
  }

  prove every id: Text {
    if @batch.addition(id) is none and not @batch.retracted.has(id) {
      @catalog.find(id) == was.find(id)
    }
  }

  prove every id: Text {
    if @batch.addition(id) is none and @batch.retracted.has(id) { @catalog.find(id) is none }
  }

  @batch = Batch()
  plan.record.number
}

// Returns the IDs of the committed claims that match, oldest document first.
pub fn Index.search(self, query: Query) -> List<Str> {
  claim every id: Text {
    result.has(id) == (@catalog.find(id) is some(document) and search.matches(document, query))
  }

  claim every i in 0..result.size {
    every j in 0..i {
      @catalog.find(result[j]) is some(earlier)
        and @catalog.find(result[i]) is some(later)
        and earlier.number < later.number
    }
  }

  @catalog.search(query).map(hit => hit.content.id[..])
}

// Returns the commonest words of the committed claims that begin with the text's last word (R19).
pub fn Index.suggest(self, text: Str) -> List<Suggestion> uses nothing {
  claim if words.words_in(text).last() is some(prefix) {
    @catalog.are_suggestions(result, prefix)
  } else {
    result.is_empty()
  }

  typed = words.split(text)
  @catalog.suggest(typed.last() else return [])
}

pub fn Index.show(self, id: Name) -> read Claim {
  claim if @committed(id) is some(content) { succeeds and result == content } else { fails }

  (@catalog.find(id) else fail Refusal.unknown).content
}

pub fn Index.segments(self) -> List<SegmentSummary> { @catalog.summaries() }

pub fn Index.checkpoint(edit self) {
  claim before Folder.checkpoint(_, written) { written.describes(old @catalog.layout) }
  claim if succeeds { Folder.checkpoint returned _ }
  claim identical(@catalog, old @catalog) and identical(@batch, old @batch)

  @folder.checkpoint(@catalog.snapshot())
}

// Opens a merge of the listed segments, or of the two smallest free ones if none is listed (R8).
// Returns its inputs, in ascending order.
pub fn Index.begin_merge(edit self, name: Name, listed: [Int]) -> List<Int> {
  claim succeeds
    == (not (old @merges).has(name)
      and if listed.is_empty() {
        (old self).has_two_free()
      } else {
        layout.are_distinct(listed) and every number in listed { (old self).is_free(number) }
      })

  claim if succeeds {
    if listed.is_empty() {
      (old self).are_smallest_two(result)
    } else {
      is_permutation(result, listed)
    }
  }

  claim if fails { identical(self, old self) }
  claim identical(@batch, old @batch)

  if @merges.has(name) { fail Refusal.exists }
  if layout.has_repeat(listed) { fail Refusal.listed_twice }
  if not listed.all(number => @catalog.layout.segments.has(number)) { fail Refusal.unknown }
  if not listed.all(number => @free.has(number)) { fail Refusal.busy }

  plan =
    @catalog.plan_merge(if listed.is_empty() { @smallest_free_segments() } else { copy listed })
  prove every input in plan.inputs { @is_free(input) }
  ticket = workers.start(Job { plan, file: @folder.merge_file(name) })
  @free.remove_all(plan.inputs)
  @merges[name] = OpenMerge { plan, ticket }
  plan.inputs
}

spec fn Index.is_free(self, number: Int) -> Bool {
  @catalog.layout.segments.has(number) and not is_busy(@merges, number)
}

// R8's order: fewer visible claims, and then the lower number.
spec fn Index.is_smaller(self, number: Int, other: Int) -> Bool {
  (own, others) = (@catalog.layout.visible_in(number), @catalog.layout.visible_in(other))
  own < others or (own == others and number < other)
}

spec fn Index.has_two_free(self) -> Bool {
  any a: Int {
    any b: Int { a != b and @is_free(a) and @is_free(b) }
  }
}

spec fn Index.are_smallest_two(self, numbers: [Int]) -> Bool {
  numbers is [first, second]
    and first != second
    and @is_free(first)
    and @is_free(second)
    and every other: Int {
      numbers.has(other)
        or not @is_free(other)
        or (@is_smaller(first, other) and @is_smaller(second, other))
    }
}

fn Index.smallest_free_segments(self) -> List<Int> {
  claim succeeds == @has_two_free()
  claim if succeeds { @are_smallest_two(result) }

  (first, second) = @free.smallest_two() else fail Refusal.few
  [first, second]
}

// Waits for the merge's worker, and puts its output in place of its inputs (R9).
pub fn Index.end_merge(edit self, name: Name) -> Merged {
  // The inputs are given up only once the worker's bytes have been found in the file that replaces
  // them.
  claim before Folder.end_merge(_, installed, appended) {
    appended.output is none
      or (last workers.finish returned some(built)
        and last Folder.is_intact(_, checked, expected) returned true
        and identical(checked, installed)
        and expected == built.contents.bytes)
  }

  claim Folder.end_merge.calls.size <= 1
  claim if succeeds {
    last Folder.end_merge(_, _, appended) returned _
      and appended.leads(old @catalog.layout, @catalog.layout)
  } else {
    identical(@catalog, old @catalog)
  }

  claim if fails Refusal(_) { identical(self, old self) }
  claim identical(@batch, old @batch)

  merge = @merges.get(name) else fail Refusal.unknown
  record = @catalog.merge_record(merge.plan) else fail Refusal.full

  // From here on, the merge is no longer open, however it ends.
  ticket = @remove_merge(name).ticket
  built = workers.finish(ticket) else fail MergeUnwritten {}
  if not @catalog.fits(record, built.segment.value) {
    panic("a merge's inputs are as it found them")
  }

  file = @folder.merge_file(name)
  if record.output is not none and not @folder.is_intact(file, built.contents.value) {
    @folder.discard(file)
    fail MergeUnwritten {}
  }

  @folder.end_merge(file, record)
  @catalog.apply_merge(record, built.segment)
  recount(edit @free, @catalog, record.inputs)
  if record.output is some(number) { recount(edit @free, @catalog, [number]) }
  Merged {
    segment: record.output,
    claims: built.segment.documents.size,
    purged: record.purged.size,
  }
}

pub fn Index.drop_merge(edit self, name: Name) {
  claim (fails Refusal(_)) == not (old @merges).has(name)
  claim not @merges.has(name)
  claim if fails Refusal(_) { identical(self, old self) }
  claim identical(@batch, old @batch)

  if not @merges.has(name) { fail Refusal.unknown }
  @abandon(name)
}

// Drops the pending changes and the open merges. If an index isn't closed, its next opening deletes
// what those merges wrote.
pub fn Index.close(take self) {
  for name in @merges.keys() { @abandon(name) }
}

fn Index.abandon(edit self, name: Name) {
  merge = @remove_merge(name)
  if workers.stop(merge.ticket) is not none and not merge.plan.is_output_empty() {
    @folder.discard(@folder.merge_file(name))
  }
}

// Frees an open merge's name and segments.
fn Index.remove_merge(edit self, name: Name) -> OpenMerge {
  claim identical((old @merges).get(name), some(result))
  claim every input in result.plan.inputs { @is_free(input) }

  merge = @merges.swap_remove(name) else panic("the merge is open")
  recount(edit @free, @catalog, merge.plan.inputs)
  merge
}
