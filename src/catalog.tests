import ./query
import ./samples { claim_of, segment_of }

fn Catalog.commit(edit self, added: [Str], take retracted: List<Text>) {
  @apply_commit(@plan_commit(added.map(claim_of), retracted))
}

fn Catalog.end_merge(edit self, plan: MergePlan) {
  output = plan.build()
  record = @merge_record(plan) else panic("numbers are left")
  expect @fits(record, output)
  @apply_merge(record, Frozen.of(output))
}

fn Catalog.hits(self, text: Str) -> Text {
  @search(query.parse(text)).map(hit => hit.content.id).join("")
}

fn Catalog.counts(self) -> Text {
  @summaries().map(each => "{each.number}:{each.visible}/{each.stored}").join(" ")
}

fn sample() -> Catalog {
  var catalog = Catalog.checked(Counters {}, Map(), Set()) else panic("nothing can disagree")
  catalog.commit(["a true moon", "b false moon rocks"], [])
  catalog.commit(["c mixed rocks"], [])
  catalog
}

test "a retracted claim is neither found nor a hit, even for NOT" {
  var catalog = sample()
  catalog.commit([], ["a"])
  expect catalog.find("a") is none and catalog.find("b")?.number == 2
  expect catalog.hits("moon") == "b" and catalog.hits("NOT rocks") == ""
  expect catalog.counts() == "1:1/2 2:1/1"
}

test "a revised claim is a new document, and moves last" {
  var catalog = sample()
  catalog.commit(["a false rocks"], ["a"])
  expect catalog.find("a")?.number == 4
  expect catalog.hits("moon OR rocks") == "bca"
}

test "an ID may be stored twice, but may only be visible once" {
  used = Counters { commit: 2, document: 2, segment: 2 }
  segments = Map.of_pairs([
    (1, Frozen.of(segment_of(1, ["a true old"]))),
    (2, Frozen.of(segment_of(2, ["a true new"]))),
  ])
  expect Catalog.checked(used, segments, Set()) is none
  expect Catalog.checked(used, segments, Set.of([1])) is some(catalog)
    and catalog.find("a")?.number == 2
}

test "a claim that's retracted during a merge is stored in the output, and stays hidden" {
  var catalog = sample()
  catalog.commit([], ["a"])
  plan = catalog.plan_merge([2, 1])
  catalog.commit(["b true moon"], ["b"])
  catalog.end_merge(plan)
  expect catalog.counts() == "3:1/1 4:1/2"
  expect catalog.hits("rocks") == "c" and catalog.hits("moon OR rocks") == "cb"
  expect catalog.find("b")?.number == 4 and catalog.find("c")?.number == 3
}

test "a merge of dead claims leaves no segment" {
  var catalog = sample()
  catalog.commit([], ["c"])
  catalog.end_merge(catalog.plan_merge([2]))
  expect catalog.counts() == "1:2/2" and catalog.layout.dead.is_empty()
}

test "an output that lacks a document, or has changed one, doesn't fit" {
  catalog = sample()
  record = journal.Merge { output: 3, inputs: [1], purged: [] }
  expect catalog.fits(record, segment_of(1, ["a true moon", "b false moon rocks"]))
  expect not catalog.fits(record, segment_of(1, ["a true moon"]))
  changed = each("x false moon rocks", "b true moon rocks", "b false moon")
  expect not catalog.fits(record, segment_of(1, ["a true moon", changed]))
}

test "a record has to name the next segment exactly if there's an output" {
  record = journal.Merge { output: each(none, some(2), some(4)), inputs: [2], purged: [] }
  expect not sample().fits(record, segment_of(3, ["c mixed rocks"]))
}
