// How one gene passes from two parents to a puppy, and what can be known of a dog's two copies.
import json { Json }
import sql { Row }

// A dog is clear with no copy of the trait's variant, a carrier with one, and affected with two.
pub type State = clear | carrier | affected
pub State is Json
pub State is Row

// The states of two dogs that could be mated.
pub data Pair { sire: State, dam: State }
pub Pair is Json

// In order of the sire's state, and then the dam's.
pub fn all_pairs() -> List<Pair> {
  claim every pair: Pair { result.has(pair) }

  State.all.flat_map(sire => State.all.map(dam => Pair { sire, dam }))
}

// ## Inheritance, in the specification's words
// Only claims use these, so that they judge the code below without sharing any of it.

pub type Allele = normal | variant

pub spec fn can_pass(parent: State?, allele: Allele) -> Bool {
  match parent {
    none => true  // An unknown parent could have any.
    some(:clear) => allele == :normal
    some(:carrier) => true
    some(:affected) => allele == :variant
  }
}

// A puppy takes exactly one copy from each parent.
pub spec fn can_inherit(puppy: State, sire: State?, dam: State?) -> Bool {
  match puppy {
    :clear => can_pass(sire, :normal) and can_pass(dam, :normal)
    :carrier => (can_pass(sire, :normal) and can_pass(dam, :variant))
      or (can_pass(sire, :variant) and can_pass(dam, :normal))
    :affected => can_pass(sire, :variant) and can_pass(dam, :variant)
  }
}

// ## What's known of a dog

// The states that a dog could be in. No evidence rules out carrier and leaves both of the others,
// and that's what lets deduction.stet decide a whole pedigree without a search.
pub table Range | can_be_clear: Bool | can_be_carrier: Bool | can_be_affected: Bool {
  anything      | true               | true                 | true
  not_affected  | true               | true                 | false
  not_clear     | false              | true                 | true
  clear         | true               | false                | false
  carrier       | false              | true                 | false
  affected      | false              | false                | true
}

pub fn Range.allows(self, state: State) -> Bool {
  match state {
    :clear => @can_be_clear
    :carrier => @can_be_carrier
    :affected => @can_be_affected
  }
}

pub fn exactly(state: State) -> Range {
  claim every other: State { result.allows(other) == (other == state) }

  match state {
    :clear => :clear
    :carrier => :carrier
    :affected => :affected
  }
}

// What a dog's looks say. The trait appears only with two copies, so a carrier looks clear.
pub fn by_sight(shows_trait: Bool) -> Range {
  claim every state: State {
    result.allows(state) == (shows_trait == (state == :affected))
  }

  if shows_trait { :affected } else { :not_affected }
}

// Whether the dog is known to have two copies of one kind, so that it can only pass that kind on.
pub fn Range.is_pure(self) -> Bool { self is :clear | :affected }

// The state that can pass on the most kinds of copy.
pub fn Range.most_mixed(self) -> State {
  claim @allows(result)

  match self {
    :clear => :clear
    :affected => :affected
    :anything | :not_affected | :not_clear | :carrier => :carrier
  }
}

// The states that both allow, or none if they contradict each other.
pub fn Range.meet(self, other: Range) -> Range? {
  claim every state: State {
    (result is some(both) and both.allows(state)) == (@allows(state) and other.allows(state))
  }

  Range.all.first_where(
    both => both.can_be_clear == (@can_be_clear and other.can_be_clear)
      and both.can_be_carrier == (@can_be_carrier and other.can_be_carrier)
      and both.can_be_affected == (@can_be_affected and other.can_be_affected)
  )
}

pub fn of_puppy(sire: Range, dam: Range) -> Range {
  // It allows every puppy that such parents could have.
  claim every puppy: State, sire_state: State, dam_state: State {
    if sire.allows(sire_state) and dam.allows(dam_state) {
      if can_inherit(puppy, sire_state, dam_state) { result.allows(puppy) }
    }
  }

  // And it allows no others, since the most mixed of such parents could have any that it allows.
  claim every puppy: State {
    result.allows(puppy) == can_inherit(puppy, sire.most_mixed(), dam.most_mixed())
  }

  match (sire, dam) {
    (:clear, :clear) => :clear
    (:affected, :affected) => :affected
    (:clear, :affected) | (:affected, :clear) => :carrier
    (:clear, _) | (_, :clear) => :not_affected
    (:affected, _) | (_, :affected) => :not_clear
    else => :anything
  }
}

// What one parent's range says of its puppies, whoever the other parent is.
pub fn gift_of(parent: Range) -> Range { of_puppy(parent, :anything) }

test of_puppy {
  :clear, :clear               => :clear
  :clear, :affected            => :carrier
  :clear, :anything            => :not_affected
  :carrier, :affected          => :not_clear
  :carrier, :carrier           => :anything
  :not_affected, :not_affected => :anything
}

expect Range.not_affected.meet(:not_clear) == :carrier
expect Range.not_affected.meet(:affected) is none
