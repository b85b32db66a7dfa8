// The committed state, in memory: the layout, what its segments hold, and where each ID is.
//
// A change is made in two steps. Planning it changes nothing, and gives what has to be written.
// Applying the plan comes once that is on the disk.
part catalog/opening, catalog/reading, catalog/commits, catalog/merges, proofs/catalog

import ./claims { Claim }
import ./journal
import ./layout { Counters, Layout }
import ./query { Query }
import ./search
import ./segment { Document, Segment }
import ./suggestions { Suggestion }

type Live { segment: Frozen<Segment>, visible: Size }
type Place { segment: Int, row: Size }

pub type Catalog {
  pub readonly layout: Layout,
  live: Map<Int, Live> = Map(),      // by segment number, as in the layout
  places: Map<Text, Place> = Map(),  // by ID, for the visible claims
}
  // The live segments are those of the layout, with the same documents.
  claim mirrors(@live, @layout.segments)
  // Each place is that of a visible document with its ID, and each visible document has its place.
  claim places_are_visible(@places, @live, @layout.dead)
  claim visible_are_placed(@places, @live, @layout.dead)
  claim counts_agree(@live, @layout.dead)

// R1: a claim is visible when its document is in a live segment and isn't dead.
pub spec fn Catalog.is_visible(self, document: Document) -> Bool {
  @stores(document) and not @layout.dead.has(document.number)
}

pub spec fn Catalog.stores(self, document: Document) -> Bool {
  any _, live in @live { live.segment.documents.has(document) }
}

// Points a segment's visible IDs to it, and returns how many of its documents are visible.
fn add_places(
  edit places: Map<Text, Place>,
  number: Int,
  segment: Segment,
  dead: Set<Int>,
) -> Size {
  claim result == count_visible(segment, dead)
  claim has_placed_rows(places, old places, number, segment, segment.documents.size, dead)
  claim (places.size == old places.size + result)
    == are_new(old places, segment, segment.documents.size, dead)

  var visible = 0
  for row, document in segment.documents {
    invariant visible == segment.documents[..row].count(each => not dead.has(each.number))
    invariant has_placed_rows(places, old places, number, segment, row, dead)
    invariant places.size <= old places.size + visible
    invariant (places.size == old places.size + visible) == are_new(old places, segment, row, dead)

    if dead.has(document.number) { continue }
    places[document.content.id] = Place { segment: number, row }
    visible += 1
  }

  visible
}

// Takes in a segment. Each of its visible IDs is new, or was in a segment that has been removed.
fn add_live(
  edit live: Map<Int, Live>,
  edit places: Map<Text, Place>,
  number: Int,
  take segment: Frozen<Segment>,
  dead: Set<Int>,
) {
  spec added = old segment.value
  proved require has_room_for(live, places, number, segment.value, dead)
  claim places_are_visible(places, live, dead) and visible_are_placed(places, live, dead)
  claim counts_agree(live, dead)
  claim every id: Text {
    places.has(id) == ((old places).has(id) or not lacks_id(added, added.documents.size, id, dead))
  }

  claim live.get(number) is some(each) and identical(each.segment.value, added)
  claim every other: Int {
    other == number or identical(live.get(other), (old live).get(other))
  }

  visible = add_places(edit places, number, segment.value, dead)
  live[number] = Live { segment, visible }
}

fn remove_live(edit live: Map<Int, Live>, numbers: [Int]) {
  claim every number: Int {
    if numbers.has(number) {
      not live.has(number)
    } else {
      identical(live.get(number), (old live).get(number))
    }
  }

  for removed in numbers { live.swap_remove(removed) }
}

pub fn Catalog.has(self, id: Str) -> Bool {
  claim result == (@find(id) is not none)

  @places.has(id)
}

// The visible claim that has this ID.
pub spec fn Catalog.claim_of(self, id: Str) -> Claim? { (try @find(id)).content }

// Returns the visible document that has this ID.
pub fn Catalog.find(self, id: Str) -> read Document? {
  claim never panics
  claim if result is some(found) {
    @is_visible(found) and @layout.is_visible(found.number) and found.content.id == id
  }

  claim every document: Document {
    if @is_visible(document) and document.content.id == id { result == document }
  }

  place = try @places.get(id)
  @live[place.segment].segment.documents[place.row]
}

// Returns how many visible claims a segment has, or none if it isn't live.
pub fn Catalog.count_in(self, number: Int) -> Int? {
  claim result == @layout.count_in(number)

  Int((try @live.get(number)).visible)
}

pub fn Catalog.snapshot(self) -> journal.Snapshot {
  claim result.describes(@layout)

  journal.Snapshot {
    used: @layout.used,
    segments: @layout.segments.keys(),
    dead: @layout.dead.keys(),
  }
}
