// The committed state, in memory: the layout, what its segments hold, and where each ID is.
//
// A change is made in two steps. Planning it changes nothing, and gives what has to be written.
// Applying the plan comes once that is on the disk.
import ./claims { Claim }
import ./journal
import ./layout { Counters, Layout }
import ./query { Query }
import ./search
import ./segment { Document, Segment }

type Live { segment: Frozen<Segment>, visible: Size }
type Place { segment: Int, row: Size }

pub type Catalog {
  pub readonly layout: Layout,
  live: Map<Int, Live> = Map(),      // by segment number, as in the layout
  places: Map<Text, Place> = Map(),  // by ID, for the visible claims
}

pub data SegmentSummary { number: Int, visible: Size, stored: Size }

// Returns none unless the segments agree with each other and with the journal (R16).
pub fn Catalog.checked(
  used: Counters,
  segments: Map<Int, Frozen<Segment>>,
  dead: Set<Int>,
) -> Catalog? {
  documents = Map.of_pairs(segments.map((number, segment) => (number, segment.document_numbers())))
  var catalog = Catalog { layout: try Layout.checked(used, documents, dead) }
  for number, segment in segments { catalog.add_live(number, segment) }

  // An ID that's visible twice has only one place.
  if catalog.places.size == catalog.summaries().sum(each => each.visible) { catalog } else { none }
}

// Takes in a segment that the layout already has, and points its visible IDs to it.
fn Catalog.add_live(edit self, number: Int, take segment: Frozen<Segment>) {
  var visible = 0
  for row, document in segment.documents {
    if @layout.dead.has(document.number) { continue }
    @places[document.content.id] = Place { segment: number, row }
    visible += 1
  }

  @live[number] = Live { segment, visible }
}

pub fn Catalog.has(self, id: Str) -> Bool { @places.has(id) }

// Returns the visible document that has this ID.
pub fn Catalog.find(self, id: Str) -> read Document? {
  place = try @places.get(id)
  @live[place.segment].segment.documents[place.row]
}

// Returns the visible documents that match, by ascending number (R15).
pub fn Catalog.search(self, query: Query) -> List<read Document> {
  // A withdrawn claim is never a hit.
  claim every hit in result { not @layout.dead.has(hit.number) }
  claim every at in 1..result.size { result[at - 1].number <= result[at].number }

  var hits = List<read Document>()
  for _, live in @live {
    for row in search.matching_rows(live.segment.value, query) {
      document = live.segment.documents[row]
      if not @layout.dead.has(document.number) { hits.push(document) }
    }
  }

  hits.sort_by(hit => hit.number)
  hits
}

// Returns the live segments by ascending number.
pub fn Catalog.summaries(self) -> List<SegmentSummary> {
  summaries = @live.map((number, live) => SegmentSummary {
    number,
    visible: live.visible,
    stored: live.segment.documents.size,
  })

  summaries.sorted_by(summary => summary.number)
}

pub fn Catalog.snapshot(self) -> journal.Snapshot {
  journal.Snapshot {
    used: @layout.used,
    segments: @layout.segments.keys(),
    dead: @layout.dead.keys(),
  }
}

pub type CommitPlan {
  pub readonly record: journal.Commit,
  pub readonly segment: Frozen<Segment>,  // It has no documents if the commit only retracts.
  retracted: List<Text>,
}

// Numbers the additions, and finds the documents of the retracted IDs (R4).
pub fn Catalog.plan_commit(
  self,
  take added: List<Claim>,
  take retracted: List<Text>,
) -> CommitPlan {
  require @layout.used.can_commit(added.size)

  used = @layout.used
  record = journal.Commit {
    number: used.commit + 1,
    segment: if added.is_empty() { none } else { used.segment + 1 },
    count: added.size,
    dead: retracted.map(id => (@find(id) else panic("a retracted ID is visible")).number),
  }

  var documents = List<Document>()
  for at, content in take added {
    documents.push(Document { number: used.document + 1 + at, content })
  }

  CommitPlan { record, segment: Frozen.of(Segment(documents)), retracted }
}

pub fn Catalog.apply_commit(edit self, plan: CommitPlan) {
  require plan.record.number == @layout.used.commit + 1

  @layout.commit(plan.segment.documents.size, plan.record.dead)
  for id in plan.retracted {
    place = @places.swap_remove(id) else panic("a retracted ID is visible")
    @live[place.segment].visible -= 1
  }

  if plan.record.segment is some(number) { @add_live(number, plan.segment) }
}

// What a merge fixes when it begins (R7). It shares its input segments, and needs nothing else from
// the catalog, so a worker can build the output while the catalog changes.
pub type MergePlan {
  pub readonly inputs: List<Int>,  // in ascending order
  pub readonly purged: Set<Int>,   // the spec's B
  sources: List<Frozen<Segment>>,
}

pub fn Catalog.plan_merge(self, inputs: [Int]) -> MergePlan {
  require inputs.all(input => @layout.segments.has(input))

  stored = inputs.flat_map(input => copy @layout.segments[input])
  MergePlan {
    inputs: inputs.sorted(),
    purged: Set.of(stored.filter(document => @layout.dead.has(document))),
    sources: inputs.map(input => copy @live[input].segment),
  }
}

pub fn MergePlan.is_output_empty(self) -> Bool {
  @sources.sum(source => source.documents.size) == @purged.size
}

// Positions depend only on a claim's text, so indexing the claims again keeps them.
pub fn MergePlan.build(self) -> Segment {
  var kept = @sources.flat_map(
    source => source.documents.filter(document => not @purged.has(document.number))
  )
  kept.sort_by_int(document => document.number)
  Segment(kept)
}

// Returns the record of a merge that ends now, or none if it needs a number and none is left.
pub fn Catalog.merge_record(self, plan: MergePlan) -> journal.Merge? {
  output = if plan.is_output_empty() { none } else { some(try @layout.used.segment.checked_add(1)) }
  journal.Merge { output, inputs: plan.inputs, purged: plan.purged.keys() }
}

// Says whether the layout would accept the merge, and would keep just the output's documents.
pub fn Catalog.fits(self, plan: MergePlan, output: Segment) -> Bool {
  @layout.kept_by_merge(plan.inputs, plan.purged) == output.document_numbers()
}

pub fn Catalog.apply_merge(edit self, record: journal.Merge, take output: Frozen<Segment>) {
  // A merge changes no document's visibility.
  claim every document: Int {
    @layout.is_visible(document) == (old @layout).is_visible(document)
  }

  if not @layout.install_merge(record.inputs, Set.of(record.purged), record.output) {
    panic("the merge was checked with `fits`")
  }

  for input in record.inputs { @live.swap_remove(input) }
  if record.output is some(number) { @add_live(number, output) }
}
