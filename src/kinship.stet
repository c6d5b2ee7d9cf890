// How the dogs in a family are related to one of them. A parent record counts here even if it's
// set aside. A dog is its position in the pedigree, and parents come before their puppies.
import ./deduction { Parents }
import ./family { Family }

spec fn is_parent(parents: Parents, dog: Int) -> Bool {
  (parents.sire is some(sire) and sire.parent == dog)
    or (parents.dam is some(dam) and dam.parent == dog)
}

// ## Ancestors

// Says what `other` is to `dog`.
pub spec fn is_self_or_ancestor(parents: [Parents], dog: Int, other: Int) -> Bool {
  decreases max(dog - other, 0)

  other == dog or any puppy in other + 1..dog + 1 {
    parents.get(puppy) is some(own)
      and is_parent(own, other)
      and is_self_or_ancestor(parents, dog, puppy)
  }
}

// For each position, whether it's the dog's or an ancestor's.
pub fn self_and_ancestors(relatives: Family, dog: Size) -> List<Bool> {
  spec parents = relatives.parents
  claim every other, is_in in result { is_in == is_self_or_ancestor(parents, dog, other) }

  var found = List.filled(relatives.parents.size, false)
  found[dog] = true
  for each in reverse 0..dog + 1 {
    invariant every other, is_in in found {
      is_in
        == (other == dog or any puppy in each..dog + 1 {
          is_parent(parents[puppy], other) and is_self_or_ancestor(parents, dog, puppy)
        })
    }

    // Its puppies all come later, so they've all been looked at.
    prove found[each] == is_self_or_ancestor(parents, dog, each)

    if not found[each] { continue }
    if relatives.parents[each].sire is some(sire) { found[sire.parent] = true }
    if relatives.parents[each].dam is some(dam) { found[dam.parent] = true }
  }

  found
}

// ## Descendants

// Says what `other` is to `dog`.
pub spec fn is_self_or_descendant(parents: [Parents], dog: Int, other: Int) -> Bool {
  decreases max(other, 0)
  claim if result { dog <= other }

  own = parents.get(other) else return false
  other == dog
    or (own.sire is some(sire)
      and sire.parent < other
      and is_self_or_descendant(parents, dog, sire.parent))
    or (own.dam is some(dam)
      and dam.parent < other
      and is_self_or_descendant(parents, dog, dam.parent))
}

// For each position, whether it's the dog's or a descendant's.
fn self_and_descendants(relatives: Family, dog: Size) -> List<Bool> {
  spec parents = relatives.parents
  claim result.size == parents.size
  claim every other, is_in in result { is_in == is_self_or_descendant(parents, dog, other) }

  var found = List<Bool>()
  for each, own in relatives.parents {
    is_by_sire = own.sire is some(sire) and found[sire.parent]
    is_by_dam = own.dam is some(dam) and found[dam.parent]
    found.push(each == dog or is_by_sire or is_by_dam)
  }

  found
}

// ## Kin

// The relatives that a warning can be about, by its word for each. A `descendant` is further down
// than a puppy.
pub type Kin = itself | sire | dam | puppy | descendant

// For each position, what the dog there is to this one. It's none for any other relative, such as
// a grandparent, a littermate or a mate.
pub fn kin_of(relatives: Family, dog: Size) -> List<Kin?> {
  spec parents = relatives.parents
  claim result.size == parents.size
  claim every other, kin in result {
    (kin is some(:itself | :sire | :dam | :puppy))
      == (other == dog or is_parent(parents[dog], other) or is_parent(parents[other], dog))
  }

  claim every other, kin in result {
    (kin is some(:itself | :puppy | :descendant)) == is_self_or_descendant(parents, dog, other)
  }

  (own, is_below) = (relatives.parents[dog], self_and_descendants(relatives, dog))
  List.filled_by(relatives.parents.size, other => {
    if other == dog { return :itself }
    if own.sire?.parent == other { return :sire }
    if own.dam?.parent == other { return :dam }
    if not is_below[other] { return none }

    its = relatives.parents[other]
    if its.sire?.parent == dog or its.dam?.parent == dog { :puppy } else { :descendant }
  })
}
