// The committed state, in memory: the layout, what its segments hold, and where each ID is.
//
// A change is made in two steps. Planning it changes nothing, and gives what has to be written.
// Applying the plan comes once that is on the disk.
part proofs/catalog

import ./claims { Claim }
import ./journal
import ./layout { Counters, Layout }
import ./query { Query }
import ./search
import ./segment { Document, Segment }
import ./suggestions { Suggestion }

type Live { segment: Frozen<Segment>, visible: Size }
type Place { segment: Int, row: Size }

pub type Catalog {
  pub readonly layout: Layout,
  live: Map<Int, Live> = Map(),      // by segment number, as in the layout
  places: Map<Text, Place> = Map(),  // by ID, for the visible claims
}
  // The live segments are those of the layout, with the same documents.
  claim mirrors(@live, @layout.segments)
  // Each place is that of a visible document with its ID, and each visible document has its place.
  claim places_are_visible(@places, @live, @layout.dead)
  claim visible_are_placed(@places, @live, @layout.dead)
  claim counts_agree(@live, @layout.dead)

// R1: a claim is visible when its document is in a live segment and isn't dead.
pub spec fn Catalog.is_visible(self, document: Document) -> Bool {
  @stores(document) and not @layout.dead.has(document.number)
}

pub spec fn Catalog.stores(self, document: Document) -> Bool {
  any _, live in @live { live.segment.documents.has(document) }
}

pub data SegmentSummary { number: Int, visible: Size, stored: Size }

// R16: the numbers are below the counters, no document is stored twice, every dead one is stored,
// and no ID is visible twice.
spec fn are_sound(used: Counters, segments: Map<Int, Frozen<Segment>>, dead: Set<Int>) -> Bool {
  (every number, segment in segments {
    0 < number <= used.segment
      and every document in segment.documents { 0 < document.number <= used.document }
  })
    and (every number in dead {
      any _, segment in segments {
        any document in segment.documents { document.number == number }
      }
    })
    and every a, in_a in segments {
      every b, in_b in segments {
        every i, first in in_a.documents {
          every j, second in in_b.documents {
            (a == b and i == j)
              or (first.number != second.number
                and (first.content.id != second.content.id
                  or dead.has(first.number)
                  or dead.has(second.number)))
          }
        }
      }
    }
}

spec fn Catalog.is_made_of(
  self,
  used: Counters,
  segments: Map<Int, Frozen<Segment>>,
  dead: Set<Int>,
) -> Bool {
  @layout.used == used
    and (every document: Int { @layout.dead.has(document) == dead.has(document) })
    and (every number, _ in segments { @live.has(number) })
    and every number, live in @live {
      segments.get(number) is some(segment) and identical(segment.documents, live.segment.documents)
    }
}

// Given the layout and the segments that were in memory, opening succeeds and shows the same
// claims.
pub proof fn reopens(
  memory: Catalog,
  used: Counters,
  segments: Map<Int, Frozen<Segment>>,
  dead: Set<Int>,
) {
  require memory.is_made_of(used, segments, dead)
  claim if Catalog.checked(used, segments, dead) returns opened {
    opened is some(catalog)
      and every document: Document { catalog.is_visible(document) == memory.is_visible(document) }
  }

  made_is_sound(memory, used, segments, dead)
  prove every document: Document {
    memory.stores(document) == any _, segment in segments { segment.documents.has(document) }
  }
}

// Returns none unless the segments agree with each other and with the journal (R16).
pub fn Catalog.checked(
  used: Counters,
  segments: Map<Int, Frozen<Segment>>,
  dead: Set<Int>,
) -> Catalog? {
  claim (result is not none) == are_sound(used, segments, dead)
  claim if result is some(catalog) { catalog.is_made_of(used, segments, dead) }

  var documents = Map<Int, List<Int>>()
  for number, segment in segments {
    invariant every n, _ in documents { segments.has(n) and not _rest.has(n) }
    invariant every n, each in segments {
      _rest.has(n) or (documents.get(n) is some(numbers) and each.value.has_numbers(numbers))
    }

    documents[number] = segment.document_numbers()
  }

  checked = try Layout.checked(used, documents, dead)
  var live = Map<Int, Live>(), places = Map<Text, Place>()
  for number, segment in segments {
    invariant every n, each in live {
      not _rest.has(n) and segments.get(n) is some(s) and identical(s, each.segment)
    }

    invariant every n, _ in segments { _rest.has(n) or live.has(n) }
    invariant places_are_visible(places, live, dead)
    invariant visible_are_placed(places, live, dead)
    invariant counts_agree(live, dead)

    placed = places.size
    visible = add_places(edit places, number, segment.value, dead)

    // An ID that's visible twice has only one place.
    if places.size != placed + visible { return none }
    live[number] = Live { segment, visible }
  }

  catalog = Catalog { layout: checked, live, places }
  proof made_is_sound(catalog, used, segments, dead)
  catalog
}

// Points a segment's visible IDs to it, and returns how many of its documents are visible.
fn add_places(
  edit places: Map<Text, Place>,
  number: Int,
  segment: Segment,
  dead: Set<Int>,
) -> Size {
  claim result == count_visible(segment, dead)
  claim has_added(places, old places, number, segment, segment.documents.size, dead)
  claim (places.size == old places.size + result)
    == are_new(old places, segment, segment.documents.size, dead)

  var visible = 0
  for row, document in segment.documents {
    invariant visible == segment.documents[..row].count(each => not dead.has(each.number))
    invariant has_added(places, old places, number, segment, row, dead)
    invariant places.size <= old places.size + visible
    invariant (places.size == old places.size + visible) == are_new(old places, segment, row, dead)

    if dead.has(document.number) { continue }
    places[document.content.id] = Place { segment: number, row }
    visible += 1
  }

  visible
}

// Takes in a segment. Each of its visible IDs is new, or was in a segment that has been removed.
fn add_live(
  edit live: Map<Int, Live>,
  edit places: Map<Text, Place>,
  number: Int,
  take segment: Frozen<Segment>,
  dead: Set<Int>,
) {
  spec added = old segment.value
  proved require has_room_for(live, places, number, segment.value, dead)
  claim places_are_visible(places, live, dead) and visible_are_placed(places, live, dead)
  claim counts_agree(live, dead)
  claim every id: Text {
    places.has(id) == ((old places).has(id) or not lacks_id(added, added.documents.size, id, dead))
  }

  claim live.get(number) is some(each) and identical(each.segment.value, added)
  claim every other: Int {
    other == number or identical(live.get(other), (old live).get(other))
  }

  visible = add_places(edit places, number, segment.value, dead)
  live[number] = Live { segment, visible }
}

pub fn Catalog.has(self, id: Str) -> Bool {
  claim result == (@find(id) is not none)

  @places.has(id)
}

// The visible claim that has this ID.
pub spec fn Catalog.claim_of(self, id: Str) -> Claim? { (try @find(id)).content }

// Returns the visible document that has this ID.
pub fn Catalog.find(self, id: Str) -> read Document? {
  claim never panics
  claim if result is some(found) {
    @is_visible(found) and @layout.is_visible(found.number) and found.content.id == id
  }

  claim every document: Document {
    if @is_visible(document) and document.content.id == id { result == document }
  }

  place = try @places.get(id)
  @live[place.segment].segment.documents[place.row]
}

// Returns the visible documents that match, by ascending number (R15).
pub fn Catalog.search(self, query: Query) -> List<read Document> {
  // A withdrawn claim is never a hit.
  claim every hit in result { @layout.is_visible(hit.number) }
  claim every document: Document {
    result.has(document) == (@is_visible(document) and search.matches(document, query))
  }

  // No hit comes twice.
  claim every i in 0..result.size {
    every j in 0..i { result[j].number < result[i].number }
  }

  proof numbers_are_unique(self)
  var hits = List<read Document>()
  for _, live in @live {
    invariant hits.all_distinct(hit => hit.number)
    invariant every document: Document {
      hits.has(document)
        == (not @layout.dead.has(document.number)
          and search.matches(document, query)
          and any number, each in @live {
            not _rest.has(number) and each.segment.documents.has(document)
          })
    }

    add_hits(edit hits, live.segment.value, query, @layout.dead)
  }

  hits.sort_by(hit => hit.number)
  hits
}

fn add_hits(edit hits: List<read Document>, segment: Segment, query: Query, dead: Set<Int>) {
  proved require hits.all_distinct(hit => hit.number)
  proved require every hit in hits {
    every document in segment.documents { hit.number != document.number }
  }

  from segment

  claim every document: Document {
    hits.has(document)
      == ((old hits).has(document)
        or (segment.documents.has(document)
          and not dead.has(document.number)
          and search.matches(document, query)))
  }

  claim hits.all_distinct(hit => hit.number)

  rows = search.matching_rows(segment, query)
  for at, row in rows {
    invariant every document: Document {
      hits.has(document)
        == ((old hits).has(document)
          or (not dead.has(document.number)
            and any i in 0..at { segment.documents[rows[i]] == document }))
    }

    document = segment.documents[row]
    if not dead.has(document.number) { hits.push(document) }
  }
}

// How many visible claims hold the word.
pub spec fn Catalog.holders(self, word: Str) -> Int {
  @live.entry_list().sum(each => segment.holders(each.value.segment.documents, word, @layout.dead))
}

// R19, stated on the claims' own texts.
pub spec fn Catalog.are_suggestions(self, listed: [Suggestion], prefix: [u8]) -> Bool {
  suggestions.are_ranked(listed)
    and (every each in listed {
      each.word.bytes.starts_with(prefix) and each.count > 0 and each.count == @holders(each.word)
    })
    and every word: Text {
      if word.bytes.starts_with(prefix) and @holders(word) > 0 {
        suggestions.account_for(listed, word, @holders(word))
      }
    }
}

// Returns the commonest words of the visible claims that begin with the prefix (R19).
pub fn Catalog.suggest(self, prefix: Str) -> List<Suggestion> {
  claim @are_suggestions(result, prefix.bytes)

  // A word that only withdrawn claims hold is never shown.
  claim every each in result {
    any document: Document { @is_visible(document) and document.has_word(each.word) }
  }

  var counts = Map<Text, Int>()
  for _, live in @live {
    invariant every word, count in counts { word.starts_with(prefix) and count > 0 }
    invariant every word, _ in counts {
      any document: Document { @is_visible(document) and document.has_word(word) }
    }

    invariant every word: Text {
      if word.starts_with(prefix) {
        (counts.get(word) else 0) + _rest.entry_list()
            .sum(each => segment.holders(each.value.segment.documents, word, @layout.dead))
          == @holders(word)
      }
    }

    live.segment.add_holders(prefix, @layout.dead, edit counts)
  }

  suggestions.best(counts)
}

// Returns the live segments by ascending number.
pub fn Catalog.summaries(self) -> List<SegmentSummary> {
  claim every number, _ in @layout.segments {
    any summary in result { summary.number == number }
  }

  claim every summary in result {
    @layout.segments.get(summary.number) is some(stored)
      and summary.stored == stored.size
      and summary.visible == @layout.visible_in(summary.number)
  }

  claim every i in 0..result.size {
    every j in 0..i { result[j].number < result[i].number }
  }

  summaries = @live.map((number, live) => SegmentSummary {
    number,
    visible: live.visible,
    stored: live.segment.documents.size,
  })

  summaries.sorted_by(summary => summary.number)
}

// Returns how many visible claims a segment has, or none if it isn't live.
pub fn Catalog.count_in(self, number: Int) -> Int? {
  claim result == @layout.count_in(number)

  Int((try @live.get(number)).visible)
}

pub fn Catalog.snapshot(self) -> journal.Snapshot {
  claim result.describes(@layout)

  journal.Snapshot {
    used: @layout.used,
    segments: @layout.segments.keys(),
    dead: @layout.dead.keys(),
  }
}

pub type CommitPlan {
  pub readonly record: journal.Commit,
  pub readonly segment: Frozen<Segment>,  // It has no documents if the commit only retracts.
  pub readonly retracted: List<Text>,
}

// Says whether the IDs are those of different visible claims, and the additions would leave no ID
// visible twice.
pub spec fn Catalog.accepts(self, added: [Claim], retracted: [Text]) -> Bool {
  retracted.all_distinct(id => id)
    and added.all_distinct(content => content.id)
    and (every id in retracted { @has(id) })
    and every content in added { not @has(content.id) or retracted.has(content.id) }
}

// Says whether the plan was made from this state.
pub spec fn Catalog.has_planned(self, plan: CommitPlan) -> Bool {
  used = @layout.used
  documents = plan.segment.documents
  plan.record.number == used.commit + 1
    and plan.record.count == documents.size
    and (if plan.record.segment is some(number) {
      documents.size > 0 and number == used.segment + 1
    } else {
      documents.size == 0
    })
    and (every row, document in documents { document.number == used.document + 1 + row })
    and plan.record.dead.size == plan.retracted.size
    and (every at, id in plan.retracted { @number_of(id) == plan.record.dead[at] })
    and plan.retracted.all_distinct(id => id)
    and documents.all_distinct(document => document.content.id)
    and every document in documents {
      not @has(document.content.id) or plan.retracted.has(document.content.id)
    }
}

spec fn Catalog.number_of(self, id: Str) -> Int? {
  place = try @places.get(id)
  (try (try @live.get(place.segment)).segment.documents.get(place.row)).number
}

// Numbers the additions, and finds the documents of the retracted IDs (R4).
pub fn Catalog.plan_commit(
  self,
  take added: List<Claim>,
  take retracted: List<Text>,
) -> CommitPlan {
  require @layout.used.can_commit(added.size)
  proved require @accepts(added, retracted)
  claim @has_planned(result)
  claim result.retracted == old retracted
  claim result.segment.documents.map(document => document.content) == old added

  used = @layout.used
  record = journal.Commit {
    number: used.commit + 1,
    segment: if added.is_empty() { none } else { used.segment + 1 },
    count: added.size,
    dead: retracted.map(id => (@find(id) else panic("a retracted ID is visible")).number),
  }

  var documents = List<Document>()
  for at, content in take added {
    invariant documents.size == at and every row, document in documents {
      document.number == used.document + 1 + row and document.content == (old added)[row]
    }

    documents.push(Document { number: used.document + 1 + at, content })
  }

  CommitPlan { record, segment: Frozen.of(Segment(documents)), retracted }
}

// Returns the segments that hold the documents which the commit retracts.
pub fn Catalog.shrunk_by(self, plan: CommitPlan) -> List<Int> {
  proved require @has_planned(plan)
  claim every number, documents in @layout.segments {
    result.has(number) or every document in documents { not plan.record.dead.has(document) }
  }

  plan.retracted.map(id => @places[id].segment)
}

pub fn Catalog.apply_commit(edit self, plan: CommitPlan) {
  require plan.record.number == @layout.used.commit + 1
  proved require @has_planned(plan)
  claim plan.record.leads(old @layout, @layout)
  claim every number: Int {
    plan.record.segment == number
      or @layout.segments.get(number) == (old @layout).segments.get(number)
  }

  // The documents that it hides are those of the retracted IDs.
  claim every document: Document {
    @is_visible(document)
      == (plan.segment.documents.has(document)
        or ((old self).is_visible(document) and not plan.retracted.has(document.content.id)))
  }

  spec was = self
  proof numbers_are_unique(self)
  proof dead_are_retracted(self, plan)
  @layout.commit(plan.segment.documents.size, plan.record.dead)
  for at, id in plan.retracted {
    invariant every other: Text {
      @places.get(other)
        == if plan.retracted[..at].has(other) { none } else { was.places.get(other) }
    }

    invariant every number, _ in was.live { @live.has(number) }
    invariant every number, each in @live {
      was.live.get(number) is some(before)
        and identical(before.segment, each.segment)
        and each.visible == count_left(each.segment.value, was.layout.dead, plan.record.dead[..at])
    }

    prove every number, each in was.live {
      count_left(each.segment.value, was.layout.dead, plan.record.dead[..at + 1])
        == count_left(each.segment.value, was.layout.dead, plan.record.dead[..at])
          - Int(number == was.places[id].segment)
    } by {
      hiding_one(each.segment.value, was.layout.dead, plan.record.dead, at)
    }

    place = @places.swap_remove(id) else panic("a retracted ID is visible")
    @live[place.segment].visible -= 1
  }

  prove places_are_visible(@places, @live, @layout.dead)
  prove visible_are_placed(@places, @live, @layout.dead)
  if plan.record.segment is some(number) {
    prove not @live.has(number)
    prove are_new(@places, plan.segment.value, plan.segment.documents.size, @layout.dead)
    add_live(edit @live, edit @places, number, plan.segment, @layout.dead)
  }

  prove every document in plan.segment.documents { not @layout.dead.has(document.number) }

  // Every earlier segment is still there.
  prove every number, before in was.live {
    @live.get(number) is some(each) and identical(before.segment, each.segment)
  }

  prove every document: Document {
    @stores(document) == (was.stores(document) or plan.segment.documents.has(document))
  }
}

// What a merge fixes when it begins (R7). It shares its input segments, and needs nothing else from
// the catalog, so a worker can build the output while the catalog changes.
pub type MergePlan {
  pub readonly inputs: List<Int>,  // in ascending order
  pub readonly purged: Set<Int>,   // the spec's B
  sources: List<Frozen<Segment>>,
}

spec fn MergePlan.reads(self, document: Document) -> Bool {
  any source in @sources { source.documents.has(document) }
}

pub fn Catalog.plan_merge(self, inputs: [Int]) -> MergePlan {
  require inputs.all(input => @layout.segments.has(input))
  claim is_permutation(result.inputs, inputs) and result.inputs.is_sorted()

  // B is the documents of the inputs that are dead now.
  claim every number: Int {
    result.purged.has(number) == (@layout.dead.has(number) and @layout.is_in(inputs, number))
  }

  claim every document: Document { result.reads(document) == @is_in(inputs, document) }

  var purged = Set<Int>()
  for at, input in inputs {
    invariant every number: Int {
      purged.has(number) == (@layout.dead.has(number) and @layout.is_in(inputs[..at], number))
    }

    purged.extend(@layout.segments[input].filter(document => @layout.dead.has(document)))
  }

  MergePlan {
    inputs: inputs.sorted(),
    purged,
    sources: inputs.map(input => copy @live[input].segment),
  }
}

pub fn MergePlan.is_output_empty(self) -> Bool {
  @sources.sum(source => source.documents.size) == @purged.size
}

// Positions depend only on a claim's text, so indexing the claims again keeps them.
pub fn MergePlan.build(self) -> Segment {
  claim every document: Document {
    result.documents.has(document) == (@reads(document) and not @purged.has(document.number))
  }

  var kept = @sources.flat_map(
    source => source.documents.filter(document => not @purged.has(document.number))
  )
  kept.sort_by_int(document => document.number)
  Segment(kept)
}

// Returns the record of a merge that ends now, or none if it needs a number and none is left.
pub fn Catalog.merge_record(self, plan: MergePlan) -> journal.Merge? {
  claim if result is some(record) {
    record.inputs == plan.inputs and layout.are_distinct(record.purged)
  }

  output = if plan.is_output_empty() { none } else { some(try @layout.used.segment.checked_add(1)) }
  journal.Merge { output, inputs: plan.inputs, purged: plan.purged.keys() }
}

// Says whether the layout would accept the merge, and the output has just the documents that it
// would keep, as they are in the inputs.
pub fn Catalog.fits(self, record: journal.Merge, output: Segment) -> Bool {
  claim if result { @is_fit(record, output) }

  number = if output.documents.is_empty() {
    none
  } else {
    @layout.used.segment.checked_add(1) else return false
  }

  if record.output != number { return false }
  kept = @layout.kept_by_merge(record.inputs, Set.of(record.purged)) else return false
  if kept != output.document_numbers() { return false }
  if not record.inputs.all(input => output.agrees_with(@live[input].segment.value)) { return false }

  prove every document in output.documents { @is_in(record.inputs, document) } by {
    prove @layout.is_in(record.inputs, document.number)
  }

  true
}

pub spec fn Catalog.is_fit(self, record: journal.Merge, output: Segment) -> Bool {
  (if record.output is some(number) {
    output.documents.size > 0 and number == @layout.used.segment + 1
  } else {
    output.documents.size == 0
  })
    and @layout.kept_by_merge(record.inputs, Set.of(record.purged)) is some(kept)
    and output.has_numbers(kept)
    and record.inputs.size > 0
    and layout.are_distinct(record.inputs)
    and (every input in record.inputs { @live.has(input) })
    and (every number in record.purged {
      @layout.dead.has(number) and @layout.is_in(record.inputs, number)
    })
    and every document: Document {
      output.documents.has(document)
        == (@is_in(record.inputs, document) and not record.purged.has(document.number))
    }
}

spec fn Catalog.is_in(self, inputs: [Int], document: Document) -> Bool {
  any input in inputs {
    @live.get(input) is some(each) and each.segment.documents.has(document)
  }
}

pub fn Catalog.apply_merge(edit self, record: journal.Merge, take output: Frozen<Segment>) {
  proved require @is_fit(record, output.value)
  claim if layout.are_distinct(record.purged) { record.leads(old @layout, @layout) }

  claim every id: Text { @has(id) == (old self).has(id) }
  claim every number: Int {
    record.inputs.has(number)
      or record.output == number
      or @layout.count_in(number) == (old @layout).count_in(number)
  }

  // A merge changes no document's visibility.
  claim every document: Int {
    @layout.is_visible(document) == (old @layout).is_visible(document)
  }

  claim every document: Document { @is_visible(document) == (old self).is_visible(document) }

  spec was = self
  spec merged = output.value
  proof merge_moves_places(self, record, merged)
  if not @layout.install_merge(record.inputs, Set.of(record.purged), record.output) {
    panic("the merge was checked with `fits`")
  }

  remove_live(edit @live, record.inputs)
  proof purging_keeps_counts(@live, was.layout.dead, @layout.dead)
  prove every id: Text {
    lacks_id(merged, merged.documents.size, id, @layout.dead)
      == lacks_id(merged, merged.documents.size, id, was.layout.dead)
  }

  prove visible_are_placed(@places, @live, @layout.dead)
  prove every number, each in @live {
    @layout.segments.get(number) is some(numbers) and each.segment.value.has_numbers(numbers)
  }

  prove every number, _ in @layout.segments { @live.has(number) or record.output == number }

  if record.output is some(number) {
    prove not was.live.has(number)
    prove @layout.segments.get(number) is some(numbers) and merged.has_numbers(numbers)
    add_live(edit @live, edit @places, number, output, @layout.dead)
  }
}

fn remove_live(edit live: Map<Int, Live>, numbers: [Int]) {
  claim every number: Int {
    if numbers.has(number) {
      not live.has(number)
    } else {
      identical(live.get(number), (old live).get(number))
    }
  }

  for removed in numbers { live.swap_remove(removed) }
}
