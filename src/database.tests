// These go around the handlers, as a later route or another program could.
import keys
import sql
import tasks
import server/db { Db }
import server/scenarios
import server/test_db
import ./main
import ./records
import ./scenes { add_account, add_dog, with_server }

with scenarios
with keys.Keys, keys.KeyChecks = scenes.secrets()

fn with_three_males(scene: fn()) {
  with_server(() => {
    ann = add_account("Ann", :breeder)
    for name in ["Rex", "Max", "Pip"] { _ = add_dog(ann, name, :male) }
    scene()
  })
}

fn outcome(statement: sql.Statement, is_serializable: Bool = true) -> Text {
  with db.Pool = db.new_pool(), Db = test_db.of_scene() {
    {
      if is_serializable {
        db.serializable(tx => tx.execute(statement))
      } else {
        db.read_committed(tx => tx.execute(statement))
      }
    } catch e {
      return "{e}"
    }
  }

  "saved"
}

fn link(dog: Int, sire: Int) -> sql.Statement {
  "insert into record (dog_id, author_id, kind, parent_id) values ({dog}, 2, 'sire', {sire})"
}

// What the library says of a failed check. These rows would pass all the others.
const refused: Str = "a value is invalid"

test "the database refuses a link that closes a loop, however it's written" {
  with_three_males(() => {
    expect outcome(link(1, 1)) == refused
    expect outcome("""
      insert into record (dog_id, author_id, kind, parent_id)
      values (1, 2, 'sire', 2), (2, 2, 'sire', 1)
      """)
      == refused

    expect outcome(link(2, 1)) == "saved" and outcome(link(3, 2)) == "saved"
    expect outcome(link(1, 3)) == refused
    expect outcome("update record set parent_id = 3 where dog_id = 2") == refused

    // A withdrawn link is no part of a loop, so it can't be brought back into one.
    expect outcome("update record set withdrawn_at = now() where dog_id = 2") == "saved"
    expect outcome(link(1, 3)) == "saved"
    expect outcome("update record set withdrawn_at = null") == refused
  })
}

test "the database refuses one of three links that would close a loop at once" {
  with_three_males(() => {
    outcomes = simulate(only: [], () => {
      tasks.map_index(3, i => outcome(link(i + 1, (i + 1) % 3 + 1)))
    })

    expect outcomes.sorted() == [refused, "saved", "saved"]
  })
}

test "the database refuses a link from a transaction that could miss a race" {
  with_three_males(() => {
    expect outcome(link(2, 1), is_serializable: false) == "it failed"
    expect outcome(link(2, 1)) == "saved"
  })
}

test "the database refuses an import's row that no report could use" {
  with_three_males(() => {
    _ = scenes.add_trait("PRA", is_visible: false)
    rows: List<sql.Statement> = [
      "insert into record (dog_id, author_id, kind) values (1, 2, 'note')",
      """
        insert into record (dog_id, author_id, kind, trait_id, result)
        values (1, 1, 'test', 1, 'clear')
        """,
      "insert into record (dog_id, author_id, kind, parent_id) values (3, 2, 'dam', 1)",
    ]
    outcomes = rows.map(row => outcome(row))
    expect scenarios.anonymous().get("/dogs/1/traits").status() == 200
    expect outcomes == [refused, refused, refused]
  })
}

test "the database takes a record of each kind from just the role that may make it" {
  with_three_males(() => {
    _ = add_account("Genelab", :laboratory)
    _ = add_dog(add_account("Bo", :breeder), "Bea", :female)
    _ = scenes.add_trait("long coat", is_visible: true)
    _ = scenes.add_color("black", [], [])
    (admin, ann, lab, male, female) = (1, 2, 3, 2, 4)
    for kind in records.Kind.all {
      for author in [admin, ann, lab] {
        for parent in [male, female] {
          is_right = author == (if kind == :test { lab } else { ann })
            and (kind != :sire or parent == male)
            and (kind != :dam or parent == female)
          expect outcome(record_of(kind, author, parent))
            == if is_right { "saved" } else { refused }
          expect outcome("update record set withdrawn_at = now()") == "saved"
        }
      }
    }

    // Nor can a record be changed into one that it would refuse.
    expect outcome("update record set withdrawn_at = null, author_id = 1 where kind = 'test'")
      == refused
  })
}

fn record_of(kind: records.Kind, author: Int, parent: Int) -> sql.Statement {
  """
    insert into record (dog_id, author_id, kind, parent_id, trait_id, result, shows, color_id)
    select 1, {author}, kind,
      case when kind in ('sire', 'dam') then {parent} end,
      case when kind in ('test', 'observation') then 1 end,
      case when kind = 'test' then 'clear' end,
      case when kind = 'observation' then true end,
      case when kind = 'coat' then 1 end
    from (select {kind}::text as kind) given
    """
}

test "a token that was stored for the admin is ended, and no other can be" {
  earlier = Migrations.steps[..11]
  inserts: List<Sql> = [
    "insert into account (name, role) values ('Sam', 'staff')",
    "update account set token_hash = sha256(name::bytea)",
  ]
  test_db.run(main.main, earlier, inserts: inserts, () => {
    expect test_db.rows("select name from account where token_hash is not null") == [[some("Sam")]]
    expect outcome("update account set token_hash = sha256('new') where id = 1") == refused
  })
}
