// A slow, plain model of SPEC.md, which tries every way to give five dogs their genes. It calls
// none of the service's code.

pub const dog_count = 5  // Even dogs are male.

pub type Gene = brown | yellow
pub type Coat = black | chocolate | yellow

pub type Fact = parent(Int) | tested(Gene, copies: Int) | looks_yellow(Bool) | coat(Coat)

pub data Entry { id: Int, dog: Int, fact: Fact }

fn could_give(entries: [Entry], copies: [Int], dog: Int, parent_sex: Int) -> List<Int> {
  for entry in entries {
    if entry.dog == dog and entry.fact is :parent(parent) and parent % 2 == parent_sex {
      return match copies[parent] {
        0 => [0]
        1 => [0, 1]
        else => [1]
      }
    }
  }

  [0, 1]
}

pub fn is_true(fact: Fact, gene: Gene, copies: Int) -> Bool {
  shows = copies == 2
  match (fact, gene) {
    (:tested(tested, found), _) => tested != gene or found == copies
    (:looks_yellow(seen), :yellow) => seen == shows
    (:coat(coat), :yellow) => (coat == :yellow) == shows
    (:coat(coat), :brown) => coat == :yellow or (coat == :chocolate) == shows
    else => true
  }
}

// Each way that the dogs could have their copies of the gene, if all of these entries are true.
pub fn worlds(entries: [Entry], gene: Gene) -> List<List<Int>> {
  every_way =
    List.filled_by(3.pow(dog_count), n => List.filled_by(dog_count, dog => n / 3.pow(dog) % 3))
  every_way.filter(copies => {
    for dog in 0..dog_count {
      (sire, dam) = (could_give(entries, copies, dog, 0), could_give(entries, copies, dog, 1))
      if not sire.any(first => dam.any(second => first + second == copies[dog])) { return false }
    }

    entries.all(entry => is_true(entry.fact, gene, copies[entry.dog]))
  })
}

pub fn states_of(dog: Int, among: [List<Int>]) -> List<Text> {
  names: List<Text> = ["clear", "carrier", "affected"]
  [0, 1, 2].filter(count => among.any(copies => copies[dog] == count)).map(count => names[count])
}

fn descends_from(entries: [Entry], dog: Int, ancestor: Int) -> Bool {
  dog == ancestor
    or entries.any(
      entry => entry.dog == dog
        and entry.fact is :parent(parent)
        and descends_from(entries, parent, ancestor)
    )
}

pub fn accepts(entries: [Entry], dog: Int, fact: Fact) -> Bool {
  own = entries.filter(entry => entry.dog == dog)
  match fact {
    :parent(parent) => not descends_from(entries, parent, dog)
      and not own.any(entry => entry.fact is :parent(other) and other % 2 == parent % 2)
    :coat(_) => not own.any(entry => entry.fact is :coat(_))
    else => true
  }
}
