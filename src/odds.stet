// What a breeder can expect of a litter, from the pairs of states that its parents could be in.
import json { Json }
import ./genetics { Allele, Pair, State, can_inherit }

// ## The rules, in the specification's words
// Only claims use these.

// A carrier passes the trait on half the time.
spec fn percent_passing(parent: State, allele: Allele) -> Int {
  match (parent, allele) {
    (:carrier, _) => 50
    (:clear, :normal) | (:affected, :variant) => 100
    else => 0
  }
}

spec fn percent_giving(pair: Pair, his: Allele, hers: Allele) -> Int {
  percent_passing(pair.sire, his) * percent_passing(pair.dam, hers) / 100
}

spec fn percent_born(pair: Pair, puppy: State) -> Int {
  match puppy {
    :clear => percent_giving(pair, :normal, :normal)
    :carrier => percent_giving(pair, :normal, :variant) + percent_giving(pair, :variant, :normal)
    :affected => percent_giving(pair, :variant, :variant)
  }
}

pub spec fn can_have(pair: Pair, puppy: State) -> Bool { can_inherit(puppy, pair.sire, pair.dam) }

spec fn Chance.spans(self, pairs: [Pair], puppy: State) -> Bool {
  (every pair in pairs { @least <= percent_born(pair, puppy) <= @most })
    and (any pair in pairs { percent_born(pair, puppy) == @least })
    and (any pair in pairs { percent_born(pair, puppy) == @most })
    and (@most > 0) == any pair in pairs { can_have(pair, puppy) }
}

pub spec fn Chances.of(self, puppy: State) -> Chance {
  match puppy {
    :clear => @clear
    :carrier => @carrier
    :affected => @affected
  }
}

pub spec fn Chances.span(self, pairs: [Pair]) -> Bool {
  every puppy: State { @of(puppy).spans(pairs, puppy) }
}

pub spec fn outlook_for(pairs: [Pair]) -> Outlook {
  if every pair in pairs { not can_have(pair, :affected) } { return :safe }
  if every pair in pairs { can_have(pair, :affected) } { :at_risk } else { :unknown }
}

// No two pairs that agree about this dog differ over whether a puppy could be affected.
spec fn would_settle(mate: Mate, pairs: [Pair]) -> Bool {
  every one in pairs {
    every other in pairs {
      agree = if mate == :sire { one.sire == other.sire } else { one.dam == other.dam }
      if agree { can_have(one, :affected) == can_have(other, :affected) }
    }
  }
}

pub spec fn is_next(mate: Mate, pairs: [Pair]) -> Bool {
  outlook_for(pairs) == :unknown
    and (would_settle(mate, pairs) or not (would_settle(:sire, pairs) or would_settle(:dam, pairs)))
}

// ## Chances

// How many of a dog's two copies are the trait's.
table copies(state: State) -> Int {
  :clear    => 0
  :carrier  => 1
  :affected => 2
}

// Each parent gives either of its two copies, so there are four ways, and each has a 25% chance.
fn percent_of(puppy: State, pair: Pair) -> Int {
  claim result == percent_born(pair, puppy) and (result > 0) == can_have(pair, puppy)

  (his, hers) = (copies(pair.sire), copies(pair.dam))
  25 * match puppy {
    :clear => (2 - his) * (2 - hers)
    :carrier => his * (2 - hers) + (2 - his) * hers
    :affected => his * hers
  }
}

// In whole percent. Nothing says which pair is likelier, so there's no single figure.
pub data Chance { least: Int, most: Int }

pub data Chances { clear: Chance, carrier: Chance, affected: Chance }
pub Chances is Json

fn chance_of(puppy: State, pairs: [Pair]) -> Chance {
  claim result.spans(pairs, puppy)

  percents = pairs.map(pair => percent_of(puppy, pair))
  (some(least), some(most)) = (percents.min(), percents.max())
    else panic("the records that aren't set aside always leave some pair")
  Chance { least, most }
}

pub fn chances(pairs: [Pair]) -> Chances {
  claim result.span(pairs)

  Chances {
    clear: chance_of(:clear, pairs),
    carrier: chance_of(:carrier, pairs),
    affected: chance_of(:affected, pairs),
  }
}

// ## The outlook, and what would settle it

pub type Outlook = safe | at_risk | unknown
pub Outlook is Json

pub fn outlook(pairs: [Pair]) -> Outlook {
  claim result == outlook_for(pairs)

  if pairs.all(pair => percent_of(:affected, pair) == 0) { return :safe }
  if pairs.all(pair => percent_of(:affected, pair) > 0) { :at_risk } else { :unknown }
}

pub type Mate = sire | dam

fn Mate.state_in(self, pair: Pair) -> State {
  match self {
    :sire => pair.sire
    :dam => pair.dam
  }
}

// Whatever a test of this dog found, the outlook would then be known.
fn is_decisive(mate: Mate, pairs: [Pair]) -> Bool {
  claim result == would_settle(mate, pairs)

  State.all.all(found => outlook(pairs.filter(pair => mate.state_in(pair) == found)) != :unknown)
}

pub fn test_next(pairs: [Pair]) -> List<Mate> {
  claim result == Mate.all.filter(mate => is_next(mate, pairs))

  if outlook(pairs) != :unknown { return [] }

  match (is_decisive(:sire, pairs), is_decisive(:dam, pairs)) {
    (true, false) => [:sire]
    (false, true) => [:dam]
    (true, true) | (false, false) => [:sire, :dam]
  }
}
