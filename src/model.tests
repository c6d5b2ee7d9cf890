// A slow, plain model of SPEC.md and NOTES.md, which tries every way to give five dogs their genes.
// It calls none of the service's code.

pub const dog_count = 5  // Even dogs are male.

pub type Gene = brown | yellow
pub type Coat = black | chocolate | yellow

pub type Fact = parent(Int) | tested(Gene, copies: Int) | looks_yellow(Bool) | coat(Coat)

pub data Entry { id: Int, dog: Int, fact: Fact }

fn could_give(entries: [Entry], copies: [Int], dog: Int, parent_sex: Int) -> List<Int> {
  for entry in entries {
    if entry.dog == dog and entry.fact is :parent(parent) and parent % 2 == parent_sex {
      return match copies[parent] {
        0 => [0]
        1 => [0, 1]
        else => [1]
      }
    }
  }

  [0, 1]
}

pub fn is_true(fact: Fact, gene: Gene, copies: Int) -> Bool {
  shows = copies == 2
  match (fact, gene) {
    (:tested(tested, found), _) => tested != gene or found == copies
    (:looks_yellow(seen), :yellow) => seen == shows
    (:coat(coat), :yellow) => (coat == :yellow) == shows
    (:coat(coat), :brown) => coat == :yellow or (coat == :chocolate) == shows
    else => true
  }
}

// Each way that the dogs could have their copies of the gene, if all of these entries are true.
pub fn worlds(entries: [Entry], gene: Gene) -> List<List<Int>> {
  every_way =
    List.filled_by(3.pow(dog_count), n => List.filled_by(dog_count, dog => n / 3.pow(dog) % 3))
  every_way.filter(copies => {
    for dog in 0..dog_count {
      (sire, dam) = (could_give(entries, copies, dog, 0), could_give(entries, copies, dog, 1))
      if not sire.any(first => dam.any(second => first + second == copies[dog])) { return false }
    }

    entries.all(entry => is_true(entry.fact, gene, copies[entry.dog]))
  })
}

pub fn states_of(dog: Int, among: [List<Int>]) -> List<Text> {
  names: List<Text> = ["clear", "carrier", "affected"]
  [0, 1, 2].filter(count => among.any(copies => copies[dog] == count)).map(count => names[count])
}

fn descends_from(entries: [Entry], dog: Int, ancestor: Int) -> Bool {
  dog == ancestor
    or entries.any(
      entry => entry.dog == dog
        and entry.fact is :parent(parent)
        and descends_from(entries, parent, ancestor)
    )
}

pub fn accepts(entries: [Entry], dog: Int, fact: Fact) -> Bool {
  own = entries.filter(entry => entry.dog == dog)
  match fact {
    :parent(parent) => not descends_from(entries, parent, dog)
      and not own.any(entry => entry.fact is :parent(other) and other % 2 == parent % 2)
    :coat(_) => not own.any(entry => entry.fact is :coat(_))
    else => true
  }
}

// ## Contradictions, by the rule in NOTES.md

pub fn Entry.names(self, dog: Int) -> Bool { @dog == dog or @fact == :parent(dog) }

fn parent_in(link: Entry) -> Int {
  :parent(parent) = link.fact else panic("it's a link")
  parent
}

fn links_of(entries: [Entry], dog: Int) -> List<Entry> {
  entries.filter(entry => entry.dog == dog and entry.fact is :parent(_))
}

// The numbers of copies that some of one dog's entries leave it. A link stands for that parent's
// having `pure` copies, which is 0 or 2, if it's said to.
fn left_by(own: [Entry], entries: [Entry], gene: Gene, pure: Int) -> List<Int> {
  gifts = [0, 1].map(sex => {
    link = own.first_where(entry => entry.fact is :parent(parent) and parent % 2 == sex)
    is_pure = link is some(known) and is_said(entries, gene, parent_in(known), pure)
    [0, 1].filter(gift => not is_pure or pure == gift * 2)
  })

  [0, 1, 2].filter(
    copies => gifts[0].any(first => gifts[1].has(copies - first))
      and own.all(entry => is_true(entry.fact, gene, copies))
  )
}

// Some entries give the dog just that many copies, whatever the others say.
fn is_said(entries: [Entry], gene: Gene, dog: Int, pure: Int) -> Bool {
  not support(entries, gene, dog, pure, false).is_empty()
}

// What makes a dog pure: its own entries, or else its descent. `with_descent` asks for both.
fn support(entries: [Entry], gene: Gene, dog: Int, pure: Int, with_descent: Bool) -> List<Entry> {
  var found =
    entries.filter(entry => entry.dog == dog and left_by([entry], entries, gene, pure) == [pure])
  links = links_of(entries, dog)
  if (found.is_empty() or with_descent) and left_by(links, entries, gene, pure) == [pure] {
    for link in links {
      found += [link] + support(entries, gene, parent_in(link), pure, false)
    }
  }

  found
}

// A dog's entries in each smallest set that leaves it no state. None needs more than three.
fn disagreeing(entries: [Entry], gene: Gene, dog: Int, pure: Int) -> List<Entry> {
  own = entries.filter(entry => entry.dog == dog)
  own.filter(first => own.any(second => own.any(third => {
    left_by([first, second, third], entries, gene, pure).is_empty()
      and not left_by([second, third], entries, gene, pure).is_empty()
  })))
}

pub data Contradiction { gene: Gene, dog: Int, named: List<Entry> }

pub fn contradictions(entries: [Entry]) -> List<Contradiction> {
  var found = List<Contradiction>()
  for gene in Gene.all {
    for dog in 0..dog_count {
      var named = List<Entry>()
      for pure in [0, 2] {
        own = disagreeing(entries, gene, dog, pure)
        named += own
        for link in links_of(own, dog) {
          named += support(entries, gene, parent_in(link), pure, true)
        }
      }

      if named.is_empty() { continue }
      found.push(Contradiction { gene, dog, named: entries.filter(entry => named.has(entry)) })
    }
  }

  found
}

pub fn undisputed(entries: [Entry]) -> List<Entry> {
  named = contradictions(entries).flat_map(each => each.named)
  entries.filter(entry => not named.has(entry))
}

// The ids that a dog's report lists as set aside.
pub fn set_aside_for(entries: [Entry], dog: Int) -> List<Int> {
  trusted = undisputed(entries)
  shown = entries.filter(entry => entry.names(dog) or descends_from(entries, dog, entry.dog))
  shown.filter(entry => not trusted.has(entry)).map(entry => entry.id)
}

// ## Summaries

// The sentences that a summary begins with, about the dog's states and its parents.
pub fn summary_opening(entries: [Entry], dog: Int, gene: Gene) -> List<Text> {
  trusted = undisputed(entries)
  among = worlds(trusted, gene)
  own = in_words(states_of(dog, among))
  if not own.contains(" or ") {
    return ["Dog {dog} is {own}: the evidence rules out both other states."]
  }

  var said: List<Text> = ["Dog {dog} could be {own}."]
  if not own.contains("clear") { return said }

  for sex, role in ["sire", "dam"] {
    link = links_of(trusted, dog).first_where(link => parent_in(link) % 2 == sex) else {
      said.push(
        "There's no undisputed {role} on record, and an unknown parent could have any copy."
      )
      continue
    }

    states = states_of(parent_in(link), among)
    if states == ["clear"] { continue }
    is_what: Text = if states.has("clear") {
      "isn't known to be clear"
    } else {
      "is {in_words(states)}"
    }

    said.push("The {role}, Dog {parent_in(link)}, {is_what}.")
  }

  said
}

fn in_words(states: [Text]) -> Text { states.join(" or ").replace("carrier", "a carrier") }

// ## Warnings

fn ruled_out_by(entry: Entry, gene: Gene) -> List<Int> {
  [0, 1, 2].filter(copies => not is_true(entry.fact, gene, copies))
}

// What's left of these ids when only this gene is asked about.
pub fn to_the_point(entries: [Entry], ids: [Int], gene: Gene) -> List<Int> {
  silent =
    entries.filter(entry => entry.fact is not :parent(_) and ruled_out_by(entry, gene).is_empty())
  ids.filter(id => silent.all(entry => entry.id != id))
}

fn has_parent(entries: [Entry], dog: Int, parent: Int) -> Bool {
  entries.any(entry => entry.dog == dog and entry.fact == :parent(parent))
}

// The entries that a dog's report warns of, under this gene.
pub fn warned_of(entries: [Entry], dog: Int, gene: Gene) -> List<Entry> {
  trusted = undisputed(entries)
  unused =
    entries.filter(entry => not trusted.has(entry) and not ruled_out_by(entry, gene).is_empty())
  has_own = unused.any(entry => entry.dog == dog)
  unused.filter(
    entry => entry.dog == dog
      or has_parent(entries, dog, entry.dog)
      or has_parent(entries, entry.dog, dog)
      or (has_own and descends_from(entries, entry.dog, dog))
  )
}

// Here each dog is named by its number, and Ann made every record.
pub fn warning_text(entries: [Entry], dog: Int, gene: Gene, entry: Entry) -> Text {
  (name, is_male) = ("Dog {entry.dog}", entry.dog % 2 == 0)
  kin = if has_parent(entries, dog, entry.dog) {
    if is_male { "sire" } else { "dam" }
  } else if has_parent(entries, entry.dog, dog) {
    "puppy"
  } else {
    "descendant"
  }

  is_what = match ruled_out_by(entry, gene) {
    [1, 2] => "is clear"
    [0, 2] => "is a carrier"
    [0, 1] => "is affected"
    else => "isn't affected"
  }

  source: Text = match entry.fact {
    :coat(coat) => "Ann recorded {if is_male { "his" } else { "her" }} coat as {coat.name}"
    :looks_yellow(true) => "Ann saw that {name} shows the trait"
    :looks_yellow(false) => "Ann saw that {name} doesn't show the trait"
    else => "a test by Ann says so"
  }

  who = if entry.dog == dog { name } else { "Dog {dog}'s {kin} {name}" }
  "In dispute: {who} {is_what}, since {source}."
}

// The sentences that a summary ends with, after those about the dog's states and its parents.
pub fn summary_ending(entries: [Entry], dog: Int, gene: Gene) -> List<Text> {
  (warned, set_aside) = (warned_of(entries, dog, gene), set_aside_for(entries, dog))
  has_notice = not warned.is_empty()
    or entries.any(
      entry => set_aside.has(entry.id)
        and (entry.fact is :parent(_) or not ruled_out_by(entry, gene).is_empty())
    )
  if not has_notice { return [] }

  shown = warned.filter(entry => entry.dog == dog or has_parent(entries, dog, entry.dog))
  ["Some records are in dispute, and weren't used."]
    + shown.map(entry => warning_text(entries, dog, gene, entry))
}

// ## Matings

// The numbers of copies that the two have together in some world, the sire's first.
pub fn pairs_of(sire: Int, dam: Int, among: [List<Int>]) -> List<(Int, Int)> {
  Set.of(among.map(copies => (copies[sire], copies[dam]))).keys().sorted()
}

// The least and the most chance that a puppy has this many copies. It takes either of each parent's
// two, and here a carrier's first is the trait's.
pub fn chance_of(copies: Int, pairs: [(Int, Int)]) -> (Int, Int) {
  percents = pairs
    .map(((sire, dam)) => {
      25 * [(0, 0), (0, 1), (1, 0), (1, 1)].count(
        ((his, hers)) => Int(his < sire) + Int(hers < dam) == copies
      )
    })
    .sorted()
  (percents[0], percents[percents.size - 1])
}

pub fn outlook_of(pairs: [(Int, Int)]) -> Str {
  match chance_of(2, pairs) {
    (_, 0) => "safe"
    (0, _) => "unknown"
    else => "at_risk"
  }
}

pub fn to_test(sire: Int, dam: Int, among: [List<Int>]) -> List<Int> {
  if outlook_of(pairs_of(sire, dam, among)) != "unknown" { return [] }

  decisive = [sire, dam].filter(dog => [0, 1, 2].all(found => {
    left = among.filter(copies => copies[dog] == found)
    left.is_empty() or outlook_of(pairs_of(sire, dam, left)) != "unknown"
  }))

  if decisive.is_empty() { [sire, dam] } else { decisive }
}

// Each entry that a mating warns of, with the warning's text.
pub fn mating_warnings(entries: [Entry], sire: Int, dam: Int, gene: Gene) -> List<(Entry, Text)> {
  var found = List<(Entry, Text)>()
  for dog in [sire, dam] {
    for entry in warned_of(entries, dog, gene) {
      if found.all(((earlier, _)) => earlier != entry) {
        found.push((entry, warning_text(entries, dog, gene, entry)))
      }
    }
  }

  found
}

pub fn mating_summary(entries: [Entry], sire: Int, dam: Int, gene: Gene) -> Text {
  among = worlds(undisputed(entries), gene)
  both = "Dog {sire} and Dog {dam}"
  var said: List<Text> = [
    match chance_of(2, pairs_of(sire, dam, among)) {
      (_, 0) => "No puppy of {both} can be affected."
      (least, most) if least == most =>
        "Each puppy of {both} has a {most}% chance of being affected."
      (least, most) => "Each puppy of {both} has a {least}% to {most}% chance of being affected."
    },
  ]

  match to_test(sire, dam, among) {
    [dog] => said.push("Test Dog {dog} next.")
    [first, second] => said.push("Test Dog {first} or Dog {second} next.")
    else => {}
  }

  for dog in to_test(sire, dam, among) {
    if warned_of(entries, dog, gene).any(entry => entry.dog == dog) {
      said.push("A new test of Dog {dog} may not count until the wrong record is withdrawn.")
    }
  }

  if [sire, dam].any(dog => not summary_ending(entries, dog, gene).is_empty()) {
    said.push("Some records are in dispute, and weren't used.")
    for (entry, text) in mating_warnings(entries, sire, dam, gene) {
      if entry.dog == sire or entry.dog == dam { said.push(text) }
    }
  }

  said.join(" ")
}
