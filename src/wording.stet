// Puts the reasoning into sentences that a family can follow.
import json { Json }
import ./access { Dog }
import ./deduction { Conclusion, Gap, Gaps, Link, Mates, Supposition }
import ./family { Family }
import ./genetics { Pair, Range, State }
import ./kinship { Kin }
import ./odds
import ./reasoning { Exclusion, Grounds, Step }
import ./records { Record }

pub data Sentence is Json { dog_id: Int, text: Text, record_ids: List<Int> }

table is_what(range: Range) -> Str {
  :anything     => "could be in any state"
  :not_affected => "isn't affected"
  :not_clear    => "isn't clear"
  :clear        => "is clear"
  :carrier      => "is a carrier"
  :affected     => "is affected"
}

fn as_noun(state: State) -> Str {
  if state == :carrier { "a carrier" } else { state.name }
}

fn one_of(states: [State]) -> Text { states.map(state => as_noun(state)).join(" or ") }

fn they(dog: Dog) -> Str {
  if dog.sex == :male { "he" } else { "she" }
}

fn their(dog: Dog) -> Str {
  if dog.sex == :male { "his" } else { "her" }
}

fn role_of(parent: Dog) -> Str {
  if parent.sex == :male { "sire" } else { "dam" }
}

// The only kind of copy that a dog in this pure state has, and the kind that it lacks.
fn kinds_of_copy(pure: State) -> (Str, Str) {
  if pure == :clear {
    ("a normal copy", "a copy of the trait")
  } else {
    ("a copy of the trait", "a normal copy")
  }
}

// As in "her sire Tom".
fn parent_of(relatives: Family, dog: Dog, link: Link) -> Text {
  parent = relatives.dog(link.parent)
  "{their(dog)} {role_of(parent)} {parent.name}"
}

const every_line: Str = "and every line that it could have come by leads back to"

fn source(relatives: Family, record: Record) -> Text {
  author = relatives.author_of(record)
  dog = relatives.dog(relatives.position_of(record.dog_id))
  if record.color_id is some(id) {
    return "{author} recorded {their(dog)} coat as {relatives.rows.color(id).name}"
  }

  match record.shows {
    some(true) => "{author} saw that {dog.name} shows the trait"
    some(false) => "{author} saw that {dog.name} doesn't show the trait"
    none => "a test by {author} says so"
  }
}

fn because(relatives: Family, step: Step) -> Text {
  dog = relatives.dog(step.dog)
  own = their(dog)

  // A step from a relative finds one kind of copy. Only dogs in one state have just that kind, and
  // only those in the opposite state lack it.
  (pure, opposite): (State, State) = if step.range == :not_clear {
    (:affected, :clear)
  } else {
    (:clear, :affected)
  }

  (found, _) = kinds_of_copy(pure)

  match step.reason {
    :recorded(id) => source(relatives, relatives.record(id))
    :parent(link) =>
      "{parent_of(relatives, dog, link)} is {pure.name}, and can only pass on {found}"
    // `parent_of` goes by sex, which a parent that was imported long ago may have wrong.
    :parents(sire, dam) => {
      (sire_name, dam_name) = (relatives.dog(sire.parent).name, relatives.dog(dam.parent).name)
      "{own} sire {sire_name} and {own} dam {dam_name} are both {step.range.name}"
    }
    :puppy(puppy, _) => "{own} puppy {relatives.dog(puppy).name} is {pure.name}, "
      + "and so took {found} from each parent"
    :puppy_and_mate(puppy, _, mate) => "{own} puppy {relatives.dog(puppy).name} has {found}, "
      + "which can't have come from {relatives.dog(mate.parent).name}, who is {opposite.name}"
    :inbred_descendant(descendant, _) =>
      "{own} descendant {relatives.dog(descendant).name} has {found}, {every_line} {dog.name}"
  }
}

fn statement(relatives: Family, step: Step) -> Text {
  "{relatives.dog(step.dog).name} {is_what(step.range)}, since {because(relatives, step)}."
}

pub fn sentences(relatives: Family, steps: [Step]) -> List<Sentence> {
  steps.map(step => Sentence {
    dog_id: relatives.dog(step.dog).id.value,
    text: statement(relatives, step),
    record_ids: step.records(),
  })
}

// Warns, in this dog's report, of a disputed record that speaks of the trait. `kin` is what the
// record's dog is to this one.
pub fn warning(relatives: Family, dog: Dog, kin: Kin, trait_id: Int, record: Record) -> Sentence {
  claim result.dog_id == record.dog_id and result.record_ids == [record.id]

  range = relatives.range_in(record, trait_id) else panic("it speaks of the trait")
  whose = if kin == :itself { "" } else { "{dog.name}'s {kin.name} " }
  step = Step { dog: relatives.position_of(record.dog_id), range, reason: :recorded(record.id) }
  Sentence {
    dog_id: record.dog_id,
    text: "In dispute: {whose}{statement(relatives, step)}",
    record_ids: [record.id],
  }
}

// Says what keeps a dog from being clear by its descent, on the side of this `role`.
fn describe_gap(relatives: Family, role: Str, gap: Gap?) -> Text {
  (parent, is_known_as) = match gap {
    none => return ""
    some(:unknown_parent) =>
      return " There's no undisputed {role} on record, and an unknown parent could have any copy."
    some(:maybe_clear(parent)) => (parent, "isn't known to be clear")
    some(:carrying(parent, false)) => (parent, "is a carrier")
    some(:carrying(parent, true)) => (parent, "is a carrier or affected")
  }

  " The {role}, {relatives.dog(parent).name}, {is_known_as}."
}

pub fn summary(relatives: Family, dog: Size, conclusion: Conclusion, gaps: Gaps) -> Text {
  (name, states) = (relatives.dog(dog).name, one_of(conclusion.could_be))
  if conclusion.verdict != :undetermined {
    return "{name} is {states}: the evidence rules out both other states."
  }

  "{name} could be {states}."
    + describe_gap(relatives, "sire", gaps.sire)
    + describe_gap(relatives, "dam", gaps.dam)
}

// What a summary adds about the records that weren't used. It repeats the warnings about the dogs
// whose ids `is_repeated` accepts.
pub fn caveat(
  relatives: Family,
  trait_id: Int,
  set_aside: [Record],
  warnings: [Sentence],
  is_repeated: fn(Int) -> Bool,
) -> Text {
  is_in_dispute = not warnings.is_empty()
    or set_aside.any(record => record.parent_id is not none)
    or set_aside.any(record => relatives.range_in(record, trait_id) is not none)
  if not is_in_dispute { return "" }

  var text = " Some records are in dispute, and weren't used."
  for each in warnings {
    if is_repeated(each.dog_id) { text.add(" {each.text}") }
  }

  text
}

// ## Matings

fn names_of(relatives: Family, mates: Mates) -> Text {
  "{relatives.dog(mates.sire).name} and {relatives.dog(mates.dam).name}"
}

fn not_both(relatives: Family, mates: Mates, state: State, descendant: Dog, lines: [Link]) -> Text {
  (_, lacked) = kinds_of_copy(state)
  why = if lines.size == 2 {
    "their puppy {descendant.name} has {lacked}, which must have come from one of them"
  } else {
    "their descendant {descendant.name} has {lacked}, {every_line} one of them"
  }

  "{names_of(relatives, mates)} can't both be {state.name}, since {why}."
}

fn not_by_descent(
  relatives: Family,
  younger: Supposition,
  elder: Supposition,
  lines: [Link],
) -> Text {
  (dog, ancestor) = (relatives.dog(younger.dog), relatives.dog(elder.dog))
  (had, lacked) = kinds_of_copy(elder.state)
  parent = parent_of(relatives, dog, lines[0])
  why = match (younger.state, lines) {
    (:carrier, [_, dam]) =>
      "{parent} and {parent_of(relatives, dog, dam)} would then both be {elder.state.name}"
    (:carrier, _) => "{they(dog)} would have {lacked}, {every_line} {ancestor.name}"
    (_, [_]) => "{parent} could then only pass on {had}"
    else => "{they(dog)} would have {lacked} from {parent}, {every_line} {ancestor.name}"
  }

  "{dog.name} can't be {as_noun(younger.state)} if {ancestor.name} is {elder.state.name}, since {why}."
}

fn ruling_out(relatives: Family, mates: Mates, exclusion: Exclusion) -> Sentence {
  (about, text) = match exclusion {
    :descendant(state, descendant, lines) =>
      (mates.sire, not_both(relatives, mates, state, relatives.dog(descendant), lines))
    :descent(younger, elder, lines) =>
      (younger.dog, not_by_descent(relatives, younger, elder, lines))
  }

  Sentence { dog_id: relatives.dog(about).id.value, text, record_ids: exclusion.records() }
}

pub fn mating_sentences(relatives: Family, mates: Mates, grounds: Grounds) -> List<Sentence> {
  sentences(relatives, grounds.steps)
    + grounds.exclusions.map(each => ruling_out(relatives, mates, each))
}

pub fn mating_summary(
  relatives: Family,
  mates: Mates,
  pairs: [Pair],
  warnings: [Sentence],
) -> Text {
  both = names_of(relatives, mates)
  if odds.outlook(pairs) == :safe { return "No puppy of {both} can be affected." }

  risk = odds.chances(pairs).affected
  chance = if risk.least == risk.most { "{risk.most}%" } else { "{risk.least}% to {risk.most}%" }
  to_test = odds.test_next(pairs)
    .map(mate => relatives.dog(if mate == :sire { mates.sire } else { mates.dam }))
  "Each puppy of {both} has a {chance} chance of being affected.{advice(to_test, warnings)}"
}

// A new test of a dog whose own record is warned of may only join that dispute.
fn advice(to_test: [read Dog], warnings: [Sentence]) -> Text {
  if to_test.is_empty() { return "" }

  var text = " Test {to_test.map(dog => dog.name).join(" or ")} next."
  for dog in to_test {
    if warnings.any(each => each.dog_id == dog.id.value) {
      text.add(" A new test of {dog.name} may not count until the wrong record is withdrawn.")
    }
  }

  text
}
