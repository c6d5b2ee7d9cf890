// Which of a family's disputed records a reply shows. For one dog, it shows them in two places:
// - `set_aside` looks up the pedigree. It has those that name the dog or are about its ancestors.
// - A trait's warnings have those about the dog, its parents and its puppies. If one is about the
//   dog itself, they go on down to all of its descendants, where the other side of it may be.
// A mating shows what either of its dogs' reports does.
import ./facts
import ./family { Family }
import ./kinship { Kin }
import ./records { Record }
import ./wording { Sentence }

// ## The rules, for claims

pub spec fn names_dog_or_is_of_ancestor(relatives: Family, dog_id: Int, record: Record) -> Bool {
  dog = relatives.positions.get(dog_id) else return false
  about = relatives.positions.get(record.dog_id) else return false
  record.parent_id == dog_id or kinship.is_self_or_ancestor(relatives.parents, dog, about)
}

spec fn is_of_self_parent_or_puppy(records: [Record], dog_id: Int, record: Record) -> Bool {
  record.dog_id == dog_id or facts.are_parent_and_puppy(records, dog_id, record.dog_id)
}

spec fn is_of_self_or_descendant(relatives: Family, dog_id: Int, record: Record) -> Bool {
  dog = relatives.positions.get(dog_id) else return false
  about = relatives.positions.get(record.dog_id) else return false
  kinship.is_self_or_descendant(relatives.parents, dog, about)
}

pub spec fn of_self_parents_and_puppies(
  records: [Record],
  disputed: Set<Int>,
  dog_id: Int,
) -> [Record] {
  records.filter(
    record => disputed.has(record.id) and is_of_self_parent_or_puppy(records, dog_id, record)
  )
}

spec fn of_self_parents_and_descendants(
  relatives: Family,
  disputed: Set<Int>,
  dog_id: Int,
) -> [Record] {
  records = relatives.rows.records
  records.filter(
    record => disputed.has(record.id)
      and (is_of_self_parent_or_puppy(records, dog_id, record)
        or is_of_self_or_descendant(relatives, dog_id, record))
  )
}

// The dog's report warns of each of these that speaks of the trait.
pub spec fn to_warn_of(
  relatives: Family,
  disputed: Set<Int>,
  dog_id: Int,
  trait_id: Int,
) -> [Record] {
  rows = relatives.rows
  is_doubted = any record in rows.records {
    disputed.has(record.id)
      and record.dog_id == dog_id
      and facts.speaks_of(rows.colors, record, trait_id)
  }

  if is_doubted {
    of_self_parents_and_descendants(relatives, disputed, dog_id)
  } else {
    of_self_parents_and_puppies(rows.records, disputed, dog_id)
  }
}

// `set_aside` has each disputed parent record that names the dog.
pub spec fn has_own_links(
  set_aside: [Record],
  records: [Record],
  disputed: Set<Int>,
  dog_id: Int,
) -> Bool {
  every record in records {
    is_own_link =
      record.parent_id is some(parent_id) and (record.dog_id == dog_id or parent_id == dog_id)
    if disputed.has(record.id) and is_own_link { set_aside.has(record) }
  }
}

// ## A report

// The disputed records that a dog's report lists, and those that it may warn of. They're picked out
// once for all the traits.
pub type LeftOut {
  pub set_aside: List<Record>,
  dog_id: Int,
  kin: List<Kin?>,                    // By position in the pedigree.
  down_to_puppies: List<Record>,      // About the dog, its parents and its puppies.
  down_to_descendants: List<Record>,  // Those, and the ones about its further descendants.
}

pub spec fn LeftOut.is_for(self, relatives: Family, disputed: Set<Int>, dog_id: Int) -> Bool {
  @dog_id == dog_id
    and @down_to_puppies == of_self_parents_and_puppies(relatives.rows.records, disputed, dog_id)
    and @down_to_descendants == of_self_parents_and_descendants(relatives, disputed, dog_id)
}

pub fn LeftOut.new(relatives: Family, dog_id: Int, disputed: Set<Int>) -> LeftOut {
  spec rows = relatives.rows
  claim result.is_for(relatives, disputed, dog_id)
  claim every record: Record {
    result.set_aside.has(record)
      == (rows.records.has(record)
        and disputed.has(record.id)
        and names_dog_or_is_of_ancestor(relatives, dog_id, record)
        and facts.bears_on(rows.colors, record, rows.only_trait))
  }

  claim has_own_links(result.set_aside, rows.records, disputed, dog_id)

  kin = kinship.kin_of(relatives, relatives.position_of(dog_id))
  prove every record in rows.records {
    (kin[relatives.position_of(record.dog_id)] is some(:itself | :sire | :dam | :puppy))
      == is_of_self_parent_or_puppy(rows.records, dog_id, record)
  }

  down_to_puppies = relatives.rows.records.filter(
    record => disputed.has(record.id)
      and kin[relatives.position_of(record.dog_id)] is some(:itself | :sire | :dam | :puppy)
  )
  prove down_to_puppies == of_self_parents_and_puppies(rows.records, disputed, dog_id)

  down_to_descendants = relatives.rows.records.filter(
    record => disputed.has(record.id) and kin[relatives.position_of(record.dog_id)] is not none
  )
  prove down_to_descendants == of_self_parents_and_descendants(relatives, disputed, dog_id)

  set_aside = set_aside_for(relatives, dog_id, disputed)
  LeftOut { set_aside, dog_id, kin, down_to_puppies, down_to_descendants }
}

fn set_aside_for(relatives: Family, dog_id: Int, disputed: Set<Int>) -> List<Record> {
  claim result == relatives.rows.records.filter(
    record => disputed.has(record.id)
      and names_dog_or_is_of_ancestor(relatives, dog_id, record)
      and facts.bears_on(relatives.rows.colors, record, relatives.rows.only_trait)
  )

  is_self_or_ancestor = kinship.self_and_ancestors(relatives, relatives.position_of(dog_id))
  relatives.rows.records.filter(
    record => disputed.has(record.id)
      and (is_self_or_ancestor[relatives.position_of(record.dog_id)] or record.parent_id == dog_id)
      and relatives.is_relevant(record)
  )
}

// What the dog with this id is to the one in the report.
fn LeftOut.kin_of(self, relatives: Family, id: Int) -> Kin {
  @kin[relatives.position_of(id)] else panic("only kin are warned of")
}

// Whether one of the dog's own records about this trait is in dispute.
fn LeftOut.doubts_own(self, relatives: Family, trait_id: Int) -> Bool {
  @down_to_puppies.any(
    record => record.dog_id == @dog_id and relatives.range_in(record, trait_id) is not none
  )
}

pub fn LeftOut.warnings(self, relatives: Family, trait_id: Int) -> List<Sentence> {
  dog = relatives.dog(relatives.position_of(@dog_id))
  records = if @doubts_own(relatives, trait_id) {
    @down_to_descendants[..]
  } else {
    @down_to_puppies[..]
  }

  records
    .filter(record => relatives.range_in(record, trait_id) is not none)
    .map(
      record => wording.warning(relatives, dog, @kin_of(relatives, record.dog_id), trait_id, record)
    )
}

// What a summary adds. It doesn't repeat the warnings about descendants, since a stud may have
// hundreds.
pub fn LeftOut.caveat(self, relatives: Family, trait_id: Int, warnings: [Sentence]) -> Text {
  wording.caveat(
    relatives,
    trait_id,
    @set_aside,
    warnings,
    id => @kin_of(relatives, id) is :itself | :sire | :dam,
  )
}

// ## A mating

pub type LeftOutOfMating { pub set_aside: List<Record>, sire: LeftOut, dam: LeftOut }

// The table's primary key sees to this.
pub spec fn have_own_ids(records: [Record]) -> Bool {
  every one in records {
    every other in records { one.id != other.id or one == other }
  }
}

pub fn LeftOutOfMating.new(
  relatives: Family,
  sire_id: Int,
  dam_id: Int,
  disputed: Set<Int>,
) -> LeftOutOfMating {
  spec rows = relatives.rows
  claim if have_own_ids(rows.records) {
    every record in result.set_aside { facts.bears_on(rows.colors, record, rows.only_trait) }
  }

  sire = LeftOut(relatives, sire_id, disputed)
  dam = LeftOut(relatives, dam_id, disputed)
  listed = Set.of((sire.set_aside + dam.set_aside).map(record => record.id))
  prove every record in sire.set_aside + dam.set_aside {
    rows.records.has(record) and facts.bears_on(rows.colors, record, rows.only_trait)
  }

  set_aside = relatives.rows.records.filter(record => listed.has(record.id))
  LeftOutOfMating { set_aside, sire, dam }
}

// The sire's own and then the dam's, with one for each record.
pub fn LeftOutOfMating.warnings(self, relatives: Family, trait_id: Int) -> List<Sentence> {
  his = @sire.warnings(relatives, trait_id)
  warned_of = Set.of(his.map(warning => warning.record_ids))
  hers = @dam.warnings(relatives, trait_id)
  his + hers.filter(warning => not warned_of.has(warning.record_ids))
}

// What a summary adds. It repeats only the warnings about the two themselves.
pub fn LeftOutOfMating.caveat(
  self,
  relatives: Family,
  trait_id: Int,
  warnings: [Sentence],
) -> Text {
  wording.caveat(
    relatives,
    trait_id,
    @set_aside,
    warnings,
    id => id == @sire.dog_id or id == @dam.dog_id,
  )
}
