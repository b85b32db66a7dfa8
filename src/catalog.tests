import ./query
import ./samples { claim_of, segment_of }

fn Catalog.commit(edit self, added: [Str], take retracted: List<Text>) {
  @apply_commit(@plan_commit(added.map(claim_of), retracted))
}

fn Catalog.hits(self, text: Str) -> Text {
  @search(query.parse(text)).map(hit => hit.content.id).join("")
}

fn Catalog.counts(self) -> Text {
  @summaries().map(each => "{each.number}:{each.visible}/{each.stored}").join(" ")
}

fn sample() -> Catalog {
  var catalog = Catalog.checked(Counters {}, Map(), Set()) else panic("nothing can disagree")
  catalog.commit(["a true moon", "b false moon rocks"], [])
  catalog.commit(["c mixed rocks"], [])
  catalog
}

test "a retracted claim is neither found nor a hit, even for NOT" {
  var catalog = sample()
  catalog.commit([], ["a"])
  expect catalog.find("a") is none and catalog.find("b")?.number == 2
  expect catalog.hits("moon") == "b" and catalog.hits("NOT rocks") == ""
  expect catalog.counts() == "1:1/2 2:1/1"
}

test "a revised claim is a new document, and moves last" {
  var catalog = sample()
  catalog.commit(["a false rocks"], ["a"])
  expect catalog.find("a")?.number == 4
  expect catalog.hits("moon OR rocks") == "bca"
}

test "an ID may be stored twice, but may only be visible once" {
  used = Counters { commit: 2, document: 2, segment: 2 }
  segments = Map.of_pairs([
    (1, Frozen.of(segment_of(1, ["a true old"]))),
    (2, Frozen.of(segment_of(2, ["a true new"]))),
  ])
  expect Catalog.checked(used, segments, Set()) is none
  expect Catalog.checked(used, segments, Set.of([1])) is some(catalog)
    and catalog.find("a")?.number == 2
}
