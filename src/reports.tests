import keys
import server/scenarios { Reply, anonymous }
import ./scenes { add_color, add_litter, add_trait, created_id, record_coat, with_server }

with scenarios
with keys.Keys, keys.KeyChecks = scenes.secrets()

fn report(dog: Int) -> Reply { anonymous().get("/dogs/{dog}/traits") }

fn verdict(dog: Int, nth_trait: Int = 0) -> Text {
  report(dog).text_at("traits.{nth_trait}.verdict")
}

test "a puppy is clear by its ancestry only once both parents are" {
  with_server(() => {
    dogs = add_litter()
    expect report(dogs.pip).json_at("traits.0.could_be") == `["clear","carrier","affected"]`
    _ = dogs.tested(dogs.rex, :clear)
    expect verdict(dogs.pip) == "undetermined"
    expect report(dogs.pip).json_at("traits.0.could_be") == `["clear","carrier"]`
    _ = dogs.tested(dogs.bea, :clear)
    expect verdict(dogs.pip) == "clear"
    expect report(99).status() == 404
  })
}

test "withdrawing a test removes what rested on it alone, and nothing else" {
  with_server(() => {
    dogs = add_litter()
    (first, second) = (dogs.tested(dogs.rex, :clear), dogs.tested(dogs.rex, :clear))
    _ = dogs.tested(dogs.bea, :clear)
    expect dogs.lab.delete("/records/{first}").status() == 204
    expect verdict(dogs.pip) == "clear"
    expect dogs.lab.delete("/records/{second}").status() == 204
    expect verdict(dogs.pip) == "undetermined" and verdict(dogs.rex) == "undetermined"
    expect verdict(dogs.bea) == "clear"
  })
}

data Labradors { black: Int, chocolate: Int, yellow: Int }

// Adds the traits brown and yellow, in that order.
fn add_labrador_colors() -> Labradors {
  (brown, yellow) = (add_trait("brown", is_visible: false), add_trait("yellow", is_visible: true))
  Labradors {
    black: created_id(add_color("black", shows: [], lacks: [brown, yellow])),
    chocolate: created_id(add_color("chocolate", shows: [brown], lacks: [yellow])),
    yellow: created_id(add_color("yellow", shows: [yellow], lacks: [])),
  }
}

test "a chocolate puppy makes its black sire a carrier, but its yellow dam may be brown underneath" {
  with_server(() => {
    (dogs, colors) = (add_litter(), add_labrador_colors())
    _ = record_coat(dogs.ann, dogs.rex, colors.black)
    _ = record_coat(dogs.ann, dogs.bea, colors.yellow)
    _ = record_coat(dogs.ann, dogs.pip, colors.chocolate)
    expect verdict(dogs.rex, 1) == "carrier"
    expect report(dogs.bea).json_at("traits.1.could_be") == `["carrier","affected"]`
    expect verdict(dogs.pip, 2) == "carrier"
  })
}

test "a puppy whose coat puts its parents in doubt isn't clear of anything by them" {
  with_server(() => {
    (dogs, colors) = (add_litter(), add_labrador_colors())
    for parent in [dogs.rex, dogs.bea] {
      _ = dogs.tested(parent, :clear)
      _ = record_coat(dogs.ann, parent, colors.yellow)
    }

    coat = created_id(record_coat(dogs.ann, dogs.pip, colors.black))
    expect verdict(dogs.pip) == "undetermined" and verdict(dogs.rex) == "clear"
    expect report(dogs.pip).int_at("set_aside.size") == 5
    expect report(dogs.rex).int_at("set_aside.size") == 2

    expect dogs.ann.delete("/records/{coat}").status() == 204
    expect verdict(dogs.pip) == "clear" and report(dogs.pip).int_at("set_aside.size") == 0
  })
}
