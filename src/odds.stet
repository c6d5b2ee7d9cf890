// What a breeder can expect of a litter, from the pairs of states that its parents could be in.
import json { Json }
import ./genetics { Pair, State }

// ## Chances

// How many of a dog's two copies are the trait's.
table copies(state: State) -> Int {
  :clear    => 0
  :carrier  => 1
  :affected => 2
}

// Each parent gives either of its two copies, so there are four ways, and each has a 25% chance.
fn percent_of(puppy: State, pair: Pair) -> Int {
  (his, hers) = (copies(pair.sire), copies(pair.dam))
  25 * match puppy {
    :clear => (2 - his) * (2 - hers)
    :carrier => his * (2 - hers) + (2 - his) * hers
    :affected => his * hers
  }
}

// In whole percent. Nothing says which pair is likelier, so there's no single figure.
pub data Chance { least: Int, most: Int }

pub data Chances { clear: Chance, carrier: Chance, affected: Chance }
pub Chances is Json

fn chance_of(puppy: State, pairs: [Pair]) -> Chance {
  percents = pairs.map(pair => percent_of(puppy, pair))
  (some(least), some(most)) = (percents.min(), percents.max())
    else panic("the records that aren't set aside always leave some pair")
  Chance { least, most }
}

pub fn chances(pairs: [Pair]) -> Chances {
  Chances {
    clear: chance_of(:clear, pairs),
    carrier: chance_of(:carrier, pairs),
    affected: chance_of(:affected, pairs),
  }
}

// ## The outlook, and what would settle it

pub type Outlook = safe | at_risk | unknown
pub Outlook is Json

pub fn outlook(pairs: [Pair]) -> Outlook {
  if pairs.all(pair => percent_of(:affected, pair) == 0) { return :safe }
  if pairs.all(pair => percent_of(:affected, pair) > 0) { :at_risk } else { :unknown }
}

pub type Mate = sire | dam

fn Mate.state_in(self, pair: Pair) -> State {
  match self {
    :sire => pair.sire
    :dam => pair.dam
  }
}

// Whatever a test of this dog found, the outlook would then be known.
fn is_decisive(mate: Mate, pairs: [Pair]) -> Bool {
  State.all.all(found => outlook(pairs.filter(pair => mate.state_in(pair) == found)) != :unknown)
}

pub fn test_next(pairs: [Pair]) -> List<Mate> {
  if outlook(pairs) != :unknown { return [] }

  match (is_decisive(:sire, pairs), is_decisive(:dam, pairs)) {
    (true, false) => [:sire]
    (false, true) => [:dam]
    (true, true) | (false, false) => [:sire, :dam]
  }
}
