// Rules that take more than one report to state. None of this runs.
part of reports

// Withdrawing a test removes every conclusion that rested on it alone. `stored` is the table once
// the test is withdrawn, and the family is read from that.
pub proof fn withdrawal_reopens(
  stored: [Record],
  test_id: Int,
  relatives: Family,
  trait_id: Int,
  dog_id: Int,
  state: State,
) {
  spec colors = relatives.rows.colors

  require every record in stored { record.id != test_id or record.withdrawn_at is not none }
  require every record in relatives.rows.records { stored.has(record) }

  // No other standing records rule this state out, unless they contradict each other.
  require every others: List<Record> {
    are_others = every record in others {
      stored.has(record) and record.id != test_id and record.withdrawn_at is none
    }

    if are_others and facts.agree(colors, others, trait_id) {
      facts.is_possible(colors, others, trait_id, dog_id, state)
    }
  }

  claim if report_on(relatives, dog_id) returns report {
    every told in report.traits { told.trait_id != trait_id or told.could_be.has(state) }
  }

  if report_on(relatives, dog_id) returns report and relatives.disputed_records() returns disputed {
    trusted = facts.without(relatives.rows.records, disputed)
    prove facts.is_settled(colors, relatives.rows.records, disputed, trait_id)
    prove facts.agree(colors, trusted, trait_id)
    prove facts.is_possible(colors, trusted, trait_id, dog_id, state)
    prove every told in report.traits { told.follows_from(colors, trusted, dog_id) }
  }
}

// A sire and a dam are never both called clear while a record says that their puppy has a copy,
// even if it has been set aside.
pub proof fn puppy_with_a_copy_bars_a_clear_pair(
  relatives: Family,
  sire: Record,
  dam: Record,
  found: Record,
  nth_trait: Size,
) {
  spec rows = relatives.rows

  require rows.records.has(sire), rows.records.has(dam), rows.records.has(found)
  require sire.kind == :sire,
    dam.kind == :dam,
    sire.dog_id == found.dog_id,
    dam.dog_id == found.dog_id
  require nth_trait < rows.traits.size
  require not facts.allows(rows.colors, found, rows.traits[nth_trait].id.value, :clear)

  claim if sire.parent_id is some(sire_id) and dam.parent_id is some(dam_id) {
    if report_on(relatives, sire_id) returns his and report_on(relatives, dam_id) returns hers {
      his.traits[nth_trait].verdict != :clear or hers.traits[nth_trait].verdict != :clear
    }
  }

  if sire.parent_id is some(sire_id)
      and dam.parent_id is some(dam_id)
      and relatives.disputed_records() returns disputed {
    trait_id = rows.traits[nth_trait].id.value
    trusted = facts.without(rows.records, disputed)
    if report_on(relatives, sire_id) returns his and report_on(relatives, dam_id) returns hers {
      prove his.traits[nth_trait].follows_from(rows.colors, trusted, sire_id)
      prove hers.traits[nth_trait].follows_from(rows.colors, trusted, dam_id)
      prove every genes: Genes {
        if facts.settle(rows.colors, rows.records, disputed, trait_id, genes) {
          his.traits[nth_trait].verdict != :clear or hers.traits[nth_trait].verdict != :clear
        }
      } by {
        prove facts.is_possible(rows.colors, trusted, trait_id, sire_id, genes.of(sire_id))
        prove facts.is_possible(rows.colors, trusted, trait_id, dam_id, genes.of(dam_id))
        prove facts.heeds(rows.colors, rows.records, trait_id, genes, found)
        prove genes.of(sire_id) != :clear or genes.of(dam_id) != :clear
      }
    }
  }
}
