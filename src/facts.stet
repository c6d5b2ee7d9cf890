// What the stored records mean, in the specification's words. Only claims use these, so they judge
// the code that builds the evidence without sharing any of it.
import ./access { Color }
import ./genetics { Pair, State, can_inherit }
import ./records { Kind, Record }

// One way for things to be: each dog's true state for one trait, by the dog's id.
pub spec data Genes { states: SpecMap<Int, State> }

pub spec fn Genes.of(self, dog_id: Int) -> State { @states.get(dog_id) else :carrier }

pub spec fn coat_in(colors: [Color], record: Record) -> Color? {
  colors.first_where(color => record.color_id == color.id.value)
}

// Whether the record could be true of a dog in this state. A trait shows only with two copies.
pub spec fn allows(colors: [Color], record: Record, trait_id: Int, state: State) -> Bool {
  shows = state == :affected
  match record.kind {
    :test => record.trait_id != trait_id or record.result == state
    :observation => record.trait_id != trait_id or record.shows == shows
    :coat => {
      color = coat_in(colors, record) else return true
      not (if shows { color.lacks } else { color.shows }).has(trait_id)
    }
    :sire | :dam => true
  }
}

// The state of the parent that this record names.
pub spec fn parent_in(record: Record, genes: Genes) -> State? { genes.of(try record.parent_id) }

// The record is true of these genes. If it names a parent, the puppy has one copy from that parent,
// and the other from any mate that `records` names.
pub spec fn is_true(
  colors: [Color],
  records: [Record],
  trait_id: Int,
  genes: Genes,
  record: Record,
) -> Bool {
  state = genes.of(record.dog_id)
  allows(colors, record, trait_id, state)
    and can_inherit(state, parent_in(record, genes), none)
    and every dam in records {
      if record.kind == :sire and dam.kind == :dam and dam.dog_id == record.dog_id {
        can_inherit(state, parent_in(record, genes), parent_in(dam, genes))
      }
    }
}

pub spec fn fit(colors: [Color], records: [Record], trait_id: Int, genes: Genes) -> Bool {
  every record in records { is_true(colors, records, trait_id, genes, record) }
}

// These records could all be true, as far as this trait goes.
pub spec fn agree(colors: [Color], records: [Record], trait_id: Int) -> Bool {
  any genes: Genes { fit(colors, records, trait_id, genes) }
}

pub spec fn is_possible(
  colors: [Color],
  records: [Record],
  trait_id: Int,
  dog_id: Int,
  state: State,
) -> Bool {
  any genes: Genes {
    fit(colors, records, trait_id, genes) and genes.of(dog_id) == state
  }
}

pub spec fn is_possible_pair(
  colors: [Color],
  records: [Record],
  trait_id: Int,
  sire_id: Int,
  dam_id: Int,
  pair: Pair,
) -> Bool {
  any genes: Genes {
    fit(colors, records, trait_id, genes)
      and genes.of(sire_id) == pair.sire
      and genes.of(dam_id) == pair.dam
  }
}

pub spec fn without(records: [Record], set_aside: Set<Int>) -> [Record] {
  records.filter(record => not set_aside.has(record.id))
}

// Either may be the parent.
pub spec fn are_parent_and_puppy(records: [Record], one: Int, other: Int) -> Bool {
  any link in records {
    (link.parent_id == one and link.dog_id == other)
      or (link.parent_id == other and link.dog_id == one)
  }
}

// ## Records that are set aside

// The record rules out some state of this trait.
pub spec fn speaks_of(colors: [Color], record: Record, trait_id: Int) -> Bool {
  any state: State { not allows(colors, record, trait_id, state) }
}

// If only one trait is asked about, this isn't a test, observation or coat that says nothing of it.
pub spec fn bears_on(colors: [Color], record: Record, only_trait: Int?) -> Bool {
  trait_id = only_trait else return true
  record.kind is :sire | :dam or speaks_of(colors, record, trait_id)
}

// The harm that `bears_on` guards against, judged by a record's fields: it names another trait, or
// a color that neither shows nor lacks this one.
pub spec fn is_beside_the_point(colors: [Color], record: Record, trait_id: Int) -> Bool {
  (record.trait_id is some(named) and named != trait_id)
    or (coat_in(colors, record) is some(color)
      and not color.shows.has(trait_id)
      and not color.lacks.has(trait_id))
}

// The record says that its dog has two copies.
pub spec fn says_affected(colors: [Color], record: Record, trait_id: Int) -> Bool {
  not allows(colors, record, trait_id, :clear) and not allows(colors, record, trait_id, :carrier)
}

pub spec fn has_clear_parent(records: [Record], genes: Genes, dog_id: Int, kind: Kind) -> Bool {
  any link in records {
    link.kind == kind and link.dog_id == dog_id and parent_in(link, genes) == :clear
  }
}

spec fn has_clear_puppy(records: [Record], genes: Genes, dog_id: Int) -> Bool {
  any link in records { link.parent_id == dog_id and genes.of(link.dog_id) == :clear }
}

// In these genes, the record's dog, its parents and its puppies aren't clear against what it says.
pub spec fn heeds(
  colors: [Color],
  records: [Record],
  trait_id: Int,
  genes: Genes,
  record: Record,
) -> Bool {
  is_sire_clear = has_clear_parent(records, genes, record.dog_id, :sire)
  is_dam_clear = has_clear_parent(records, genes, record.dog_id, :dam)
  (if genes.of(record.dog_id) == :clear or (is_sire_clear and is_dam_clear) {
    allows(colors, record, trait_id, :clear)
  })
    and if is_sire_clear or is_dam_clear or has_clear_puppy(records, genes, record.dog_id) {
      not says_affected(colors, record, trait_id)
    }
}

pub spec fn settle(
  colors: [Color],
  records: [Record],
  set_aside: Set<Int>,
  trait_id: Int,
  genes: Genes,
) -> Bool {
  fit(colors, without(records, set_aside), trait_id, genes)
    and every record in records { heeds(colors, records, trait_id, genes, record) }
}

// The records that remain agree, and don't make a dog clear against one that was set aside.
pub spec fn is_settled(
  colors: [Color],
  records: [Record],
  set_aside: Set<Int>,
  trait_id: Int,
) -> Bool {
  any genes: Genes { settle(colors, records, set_aside, trait_id, genes) }
}

pub proof fn fewer_records_fit(colors: [Color], records: [Record], fewer: [Record], trait_id: Int) {
  require every record in fewer { records.has(record) }

  claim every genes: Genes {
    if fit(colors, records, trait_id, genes) { fit(colors, fewer, trait_id, genes) }
  }
}

pub proof fn stays_settled(
  colors: [Color],
  records: [Record],
  set_aside: Set<Int>,
  more: Set<Int>,
  trait_id: Int,
) {
  require is_settled(colors, records, set_aside, trait_id), every id in set_aside { more.has(id) }

  claim is_settled(colors, records, more, trait_id)

  fewer_records_fit(colors, without(records, set_aside), without(records, more), trait_id)
}
