// Lists the records that contradict each other, for the people who can put them right.
import error
import json { Json }
import server/db { Page }
import server/http { Anyone, SignedIn }
import server/verbs { Verbs }
import ./access { Bearer, Dog, Trait }
import ./deduction { Evidence }
import ./family { Family }
import ./hearsay
import ./reasoning { Step }
import ./records { Record }
import ./turns
import ./wording { Sentence }

pub fn add_routes(edit router: http.Router<Bearer>) {
  router.read("GET /contradictions", list_for_caller)
  router.read("GET /dogs/:id/contradictions", list_for_dog)
}

// These records can't all be true. The reasoning reaches conclusions about `dog_id` that disagree.
data Contradiction is Json {
  trait_id: Int,
  dog_id: Int,
  summary: Text,
  records: List<Record>,
  reasoning: List<Sentence>,
}

fn describe(relatives: Family, about: Trait, dog: Dog, steps: [Step]) -> Contradiction {
  Contradiction {
    trait_id: about.id.value,
    dog_id: dog.id.value,
    summary: "These records can't all be true. They disagree about {about.name} in {dog.name}.",
    records: reasoning.records_cited(steps).keys().sorted().map(id => relatives.record(id)),
    reasoning: wording.sentences(relatives, steps),
  }
}

type Party = account(Int) | dog(Int)

fn Party.is_concerned_by(self, relatives: Family, record: Record) -> Bool {
  named = [record.dog_id, record.parent_id else record.dog_id]
  match self {
    :dog(id) => named.has(id)
    :account(id) => record.author_id == id
      or named.any(dog_id => relatives.dog(relatives.position_of(dog_id)).breeder_id == id)
  }
}

fn list_for_caller(
  caller: SignedIn<Bearer>,
  request: http.Request,
  wanted: Wanted,
) -> Page<Contradiction> {
  (id, after) = (caller.id.account_id, wanted.place())
  turns.study_in_batches(
    request,
    tx => tx.all<Int>("""
      select id from {access.dogs()} where breeder_id = {id}
      union select dog_id from {access.standing_records()} where author_id = {id}
      """),
    Page<Contradiction> { items: [], next: none },
    (relatives, so_far) => merged(
      so_far,
      page_of(relatives, :account(id), after, wanted.limit),
      wanted.limit,
    ),
  )
}

fn list_for_dog(_: Anyone, request: http.Request, id: Int, wanted: Wanted) -> Page<Contradiction> {
  after = wanted.place()
  turns.study_dog(request, id, relatives => page_of(relatives, :dog(id), after, wanted.limit))
}

// ## Pages
// Contradictions are in order of their trait's id and then their dog's, and `after` holds those
// two.

type PageSize = Int where 1 <= it <= 100
data Wanted is http.Query { after: Text? = none, limit: PageSize = 100 }

fn Wanted.place(self) -> (Int, Int) {
  after = @after else return (0, 0)
  (trait_id, dog_id) = after.cut('.')
  if trait_id.to_int() is some(first) and dog_id?.to_int() is some(second) {
    return (first, second)
  }

  fail error.bad_request("`after` has to be an earlier page's `next`.")
}

// One contradiction can cite a long line of ancestors, so a page also ends once it has this many.
const records_in_a_full_page = 5_000

fn is_full(items: [Contradiction], limit: PageSize) -> Bool {
  items.size == limit or items.sum(item => item.records.size) >= records_in_a_full_page
}

// A full page that isn't the last.
fn with_next(take items: List<Contradiction>) -> Page<Contradiction> {
  last = items.last() else panic("a full page has an item")
  next = "{last.trait_id}.{last.dog_id}"
  Page { items, next }
}

fn page_of(
  relatives: Family,
  party: Party,
  after: (Int, Int),
  limit: PageSize,
) -> Page<Contradiction> {
  var items = List<Contradiction>()
  for each in relatives.rows.traits {
    trait_id = each.id.value
    findings = relatives.findings_without(Set(), trait_id)
    evidence = Evidence { parents: relatives.parents, findings }
    survey = hearsay.survey(evidence)
    var left = survey.contradicted.filter(dog => (trait_id, relatives.dog(dog).id.value) > after)
    left.sort_by(dog => relatives.dog(dog).id.value)
    loop {
      at = reasoning.find_contradiction_citing(
        evidence,
        survey,
        left,
        id => party.is_concerned_by(relatives, relatives.record(id)),
      ) else break
      if is_full(items, limit) { return with_next(items) }

      steps = reasoning.explain_contradictions(evidence, survey, [left[at]])
      items.push(describe(relatives, each, relatives.dog(left[at]), steps))
      left.remove_range(0, at + 1)
    }
  }

  Page { items, next: none }
}

// Joins the pages of two sets of families into the page that they'd have if read together. No
// contradiction is in both, since each lies within one family. Each page is the start of its own
// list, and stops short only once it's full. So whatever it left out sorts after enough items to
// fill the joined page too, and can't belong on it. For the same reason, if either has a `next`,
// then the joined page is full and needs one.
fn merged(
  take one: Page<Contradiction>,
  take other: Page<Contradiction>,
  limit: PageSize,
) -> Page<Contradiction> {
  var both = take one.items, items = List<Contradiction>()
  both.append(take other.items)
  both.sort_by(item => (item.trait_id, item.dog_id))
  for item in take both {
    if is_full(items, limit) { return with_next(items) }
    items.push(item)
  }

  if one.next is none and other.next is none {
    Page { items, next: none }
  } else {
    with_next(items)
  }
}
