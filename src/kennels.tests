// Random entries for the model's five dogs, and the rows that the database would hold for them.
// The model's dogs, genes and coats have ids that count up from 1.
import random
import server/row_ids { Id }
import ./access { Author, Color, Colors, Dog, Dogs, Trait, Traits }
import ./family { Rows }
import ./genetics { State }
import ./model { Coat, Entry, Fact, Gene, dog_count }
import ./records { Kind, Record }

pub fn random_fact(edit rng: random.Rng) -> Fact {
  match rng.below(10) {
    0..=4 => :parent(rng.below(dog_count))
    5..=7 => :tested(Gene.all[rng.below(2)], max(rng.below(5) - 2, 0))  // mostly clear
    8 => :looks_yellow(rng.below(3) == 0)
    else => :coat(Coat.all[rng.below(3)])
  }
}

pub fn random_entries(edit rng: random.Rng) -> List<Entry> {
  var entries = List<Entry>()
  for id in 1..=rng.below(40) {
    (dog, fact) = (rng.below(dog_count), random_fact(edit rng))
    if model.accepts(entries, dog, fact) { entries.push(Entry { id, dog, fact }) }
  }

  entries
}

pub const author_id = 2

fn record_of(entry: Entry) -> Record {
  fact = entry.fact
  (kind, trait_id): (Kind, Int?) = match fact {
    :parent(parent) => (if parent % 2 == 0 { :sire } else { :dam }, none)
    :tested(gene, _) => (:test, Int(gene) + 1)
    :looks_yellow(_) => (:observation, Int(Gene.yellow) + 1)
    :coat(_) => (:coat, none)
  }

  Record {
    id: entry.id,
    dog_id: entry.dog + 1,
    author_id,
    kind,
    parent_id: if fact is :parent(parent) { parent + 1 } else { none },
    trait_id,
    result: if fact is :tested(_, copies) { State.all[copies] } else { none },
    shows: if fact is :looks_yellow(shows) { shows } else { none },
    color_id: if fact is :coat(coat) { Int(coat) + 1 } else { none },
    recorded_at: Moment.epoch(),
    withdrawn_at: none,
  }
}

pub fn rows_of(entries: [Entry], size: Size = dog_count) -> Rows {
  Rows {
    dogs: List.filled_by(size, dog => Dog {
      id: Id<Dogs>(dog + 1),
      name: "Dog {dog}",
      sex: if dog % 2 == 0 { :male } else { :female },
      breeder_id: author_id,
    }),
    records: entries.map(entry => record_of(entry)),
    traits: [
      Trait { id: Id<Traits>(1), name: "brown", is_visible: false },
      Trait { id: Id<Traits>(2), name: "yellow", is_visible: true },
    ],
    colors: [
      Color { id: Id<Colors>(1), name: "black", shows: [], lacks: [1, 2] },
      Color { id: Id<Colors>(2), name: "chocolate", shows: [1], lacks: [2] },
      Color { id: Id<Colors>(3), name: "yellow", shows: [2], lacks: [] },
    ],
    authors: [Author { id: author_id, name: "Ann" }],
  }
}
