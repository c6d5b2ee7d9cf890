# Puppy Carrier Deductions

This is an HTTP service, on Postgres, that tells a family which hidden traits a puppy could carry. Such a trait shows only in a dog with two copies of a gene. A dog with none is `clear`, a dog with one is a `carrier`, and a dog with two is `affected`.

Breeders record parents and coat colors, and laboratories add test results. The service reasons down from parents and up from puppies and mates. It gives each dog one of those three verdicts, or else `undetermined`, with its reasons. It also lists the records that contradict each other, and gives the odds for a litter before it's bred. No conclusion is stored, so a withdrawn record stops counting at once.

Traits on the sex chromosomes aren't supported: every dog is taken to have two copies of every gene, one from each parent.

## Running it
It needs Postgres 14 or later, and creates its own tables. Set DATABASE_URL to an empty database, and then:

    stet build
    export ADMIN_TOKEN=$(openssl rand -hex 16)
    tmp/main &
    curl -s --retry 10 --retry-connrefused 127.0.0.1:8080/healthz

The last line waits for it to start. It listens on 127.0.0.1:8080, unless you set HOST or PORT. In production, set HOSTS to its public names.

The examples below run in order, in that same shell.

## Getting a puppy's report
Staff, who hold ADMIN_TOKEN, add a breeder, a laboratory and a trait. The breeder registers a litter, and the laboratory tests its sire:

    post() { curl -s "127.0.0.1:8080$2" -H "Authorization: Bearer $1" --json "$3"; echo; }
    token() { post "$ADMIN_TOKEN" "/accounts/$1/token" '' | cut -d'"' -f4; }

    post "$ADMIN_TOKEN" /accounts '{"name": "Ann", "role": "breeder"}'
    post "$ADMIN_TOKEN" /accounts '{"name": "Genelab", "role": "laboratory"}'
    post "$ADMIN_TOKEN" /traits '{"name": "PRA", "is_visible": false}'
    ANN=$(token 2) LAB=$(token 3)

    post "$ANN" /dogs '{"name": "Rex", "sex": "male"}'
    post "$ANN" /dogs '{"name": "Bea", "sex": "female"}'
    post "$ANN" /dogs '{"name": "Pip", "sex": "male"}'
    post "$ANN" /dogs/3/parents '{"role": "sire", "parent_id": 1}'
    post "$ANN" /dogs/3/parents '{"role": "dam", "parent_id": 2}'
    post "$LAB" /dogs/1/tests '{"trait_id": 1, "result": "clear"}'

    curl -s 127.0.0.1:8080/dogs/3/traits

A family needs no account for that last request. Its reply has this for PRA:

    {"trait_id": 1, "name": "PRA", "verdict": "undetermined", "could_be": ["clear", "carrier"],
     "summary": "Pip could be clear or a carrier. The dam, Bea, isn't known to be clear.",
     "reasoning": [
       {"dog_id": 1, "text": "Rex is clear, since a test by Genelab says so.", "record_ids": [3]},
       {"dog_id": 3, "text": "Pip isn't affected, since his sire Rex is clear, and can only pass on a normal copy.", "record_ids": [1]}],
     "warnings": []}

`could_be` has the states that the records leave open, and the `verdict` is `undetermined` unless there's only one. Each step of the `reasoning` cites its records by id. A program should go by `verdict`, and not by the summary, since a dog's name can read like a sentence.

## Finding a contradiction, and putting it right
Say that Genelab mixes up a sample, and reports that Pip is affected. That can't be true of a clear dog's puppy. The record is still accepted, since it may be one of the others that's wrong. Ann finds the contradiction in her list:

    post "$LAB" /dogs/3/tests '{"trait_id": 1, "result": "affected"}'

    curl -s 127.0.0.1:8080/contradictions -H "Authorization: Bearer $ANN"

The list has this item, along with its three `records` in full:

    {"trait_id": 1, "dog_id": 3,
     "summary": "These records can't all be true. They disagree about PRA in Pip.",
     "reasoning": [
       {"dog_id": 1, "text": "Rex is clear, since a test by Genelab says so.", "record_ids": [3]},
       {"dog_id": 3, "text": "Pip isn't affected, since his sire Rex is clear, and can only pass on a normal copy.", "record_ids": [1]},
       {"dog_id": 3, "text": "Pip is affected, since a test by Genelab says so.", "record_ids": [4]}]}

The service can't tell which is wrong, so it sets all three aside, and no verdict rests on them. Rex is now `undetermined`, and his report and Pip's warn of both tests. In a large family, one wrong record, from any breeder or laboratory, can take away many relatives' verdicts, for every trait, until it's withdrawn.

Genelab withdraws its mistake, which is record 4:

    curl -s -X DELETE 127.0.0.1:8080/records/4 -H "Authorization: Bearer $LAB"

    curl -s 127.0.0.1:8080/contradictions -H "Authorization: Bearer $ANN"

The list is empty again, Rex is `clear`, and Pip's report is as it was.

## Planning a mating
Anyone can ask about a sire and a dam, related or not, and nothing is stored. Say that Ann thinks of mating Pip with a carrier:

    post "$ANN" /dogs '{"name": "Zoe", "sex": "female"}'
    post "$LAB" /dogs/4/tests '{"trait_id": 1, "result": "carrier"}'

    curl -s '127.0.0.1:8080/matings?sire_id=3&dam_id=4'

The reply has the `sire`, the `dam`, the records in either's `set_aside`, and `traits`, with this for PRA:

    {"trait_id": 1, "name": "PRA",
     "pairs": [{"sire": "clear", "dam": "carrier"}, {"sire": "carrier", "dam": "carrier"}],
     "chances": {"clear": {"least": 25, "most": 50}, "carrier": {"least": 50, "most": 50}, "affected": {"least": 0, "most": 25}},
     "outlook": "unknown", "test_next": [3],
     "reasoning": [
       {"dog_id": 1, "text": "Rex is clear, since a test by Genelab says so.", "record_ids": [3]},
       {"dog_id": 3, "text": "Pip isn't affected, since his sire Rex is clear, and can only pass on a normal copy.", "record_ids": [1]},
       {"dog_id": 4, "text": "Zoe is a carrier, since a test by Genelab says so.", "record_ids": [5]}],
     "warnings": [],
     "summary": "Each puppy of Pip and Zoe has a 0% to 25% chance of being affected. Test Pip next."}

**The chances are for a new puppy.** One that's already born may have records or puppies of its own, so ask for its report.

- `pairs` has the states that the two could be in together, by the records that aren't set aside.
- `chances` has the least and the most over those pairs, in percent. Nothing is assumed about how common a trait is.
- `outlook` is `safe` if no pair can have an affected puppy, `at_risk` if every pair can, and otherwise `unknown`.
- `test_next` is empty unless the outlook is unknown. Then it has each dog whose state, once known, would settle it, or both if neither's would. A new test can be set aside too while the dog's own records are in dispute. So for each of these dogs whose report warns of one of its own, the summary adds "A new test of Zoe may not count until the wrong record is withdrawn."
- `reasoning` has the sire's own and then the dam's, without repeats. It then explains each pair that's ruled out only together, as in "Sam and Ivy can't both be clear, since their puppy Pip has a copy of the trait, which must have come from one of them."
- `warnings` has the sire's own and then the dam's, with one for each record. If either's own summary says that some records are in dispute, so does this one, and it repeats the warnings about the two themselves.

A missing or malformed id gets 400, with its `field`. Otherwise an id that no dog has gets 422 with `code` "unknown_parent", and after that, a female sire or a male dam gets 422 with "wrong_sex".

## Asking about one trait
A report and a mating each take an optional `trait_id`. For PRA alone:

    curl -s '127.0.0.1:8080/dogs/3/traits?trait_id=1'
    curl -s '127.0.0.1:8080/matings?sire_id=3&dam_id=4&trait_id=1'

The reply keeps its form. `traits` has only that trait's entry, just as it is in the whole reply. `set_aside` leaves out the tests, observations and coats that say nothing of the trait. A coat says something of the traits that its color shows or lacks.

A parent record or a coat that another trait has put in dispute is still set aside. So a puppy isn't called clear of PRA by a sire whom its coat rules out. The lists of contradictions say why such a record is in dispute.

A `trait_id` that's empty, given twice or not a 64-bit whole number gets 400, with `field` "trait_id". One that no trait has gets 422 with `code` "unknown_trait", if there's no other reason to refuse.

## Summaries and warnings in a report
If a dog may or may not be clear, its summary names each parent that isn't known to be. Where the parent's own report rules out clear, it says "The dam, Bea, is a carrier." or "The dam, Bea, is a carrier or affected." That parent's own reasoning then follows the dog's, the sire's first, without repeats.

A trait's `warnings` has each test, coat or observation that's set aside, says something of the trait, and is about the dog, or a parent or a puppy of its. If one is about the dog itself, it also has those about its further descendants, as in "In dispute: Tom's descendant Tot is affected, since a test by Genelab says so." They're in order of id and have the form of the reasoning, as in "In dispute: Pip's sire Rex is clear, since a test by Genelab says so."

The summary adds "Some records are in dispute, and weren't used." if the trait has a warning, or if `set_aside` has a parent record or one about the trait. It then repeats the warnings, except for those about puppies and further descendants.

## Routes
| Route | Who | Body, or what it gives |
|-|-|-|
| `GET /dogs/:id/traits` | anyone | A verdict and warnings for each trait. `set_aside` has the disputed records that name the dog, or are about its ancestors. It takes `?trait_id=` |
| `GET /matings?sire_id=…&dam_id=…` | anyone | A new puppy's chances for each trait, and which parent to test. It takes `&trait_id=` |
| `GET /dogs/:id/contradictions` | anyone | The contradictions in which a record names this dog |
| `GET /contradictions` | any account | Those that involve the caller's dogs or records |
| `GET /dogs`, `/dogs/:id` | anyone | The list takes `?name=` and `?breeder_id=` |
| `GET /dogs/:id/records`, `/records/:id` | anyone | Records, including withdrawn ones |
| `GET /traits`, `/colors` | anyone | The traits and colors that staff have added |
| `GET /healthz` | anyone | Whether the server is running. It doesn't ask the database |
| `POST /dogs` | a breeder | `name`, and `sex` (`male` or `female`) |
| `POST /dogs/:id/parents` | its breeder | `role` (`sire` or `dam`) and `parent_id` |
| `POST /dogs/:id/coat` | its breeder | `color_id` |
| `POST /dogs/:id/observations` | its breeder | `trait_id` of a visible trait, and `shows` (true or false) |
| `POST /dogs/:id/tests` | a laboratory | `trait_id`, and `result` (`clear`, `carrier` or `affected`) |
| `DELETE /records/:id` | its author, or staff | Withdraws the record |
| `POST /traits` | staff | `name`, and `is_visible`, which is true only if every dog with two copies shows it |
| `POST /colors` | staff | `name`, and the ids of the traits that it `shows` and `lacks` |
| `POST /accounts` | staff | `name`, and `role` (`breeder`, `laboratory` or `staff`) |
| `POST /accounts/:id/token` | staff | A new token, which ends the last one. Account 1's is ADMIN_TOKEN, so change that and restart instead |

Staff can get a token for any account but the admin's, and so act in its name.

A color leaves out any trait that it hides. For Labradors, black lacks brown and yellow, chocolate shows brown and lacks yellow, and yellow shows yellow and says nothing of brown.

A list has `items`, and a `next` to pass as `?after=` if there are more. It takes a `?limit=` of up to 100. A write that's sent again with the same `Idempotency-Key` header is done only once. A request for a token is the exception: repeating it gives a new token and ends the first, even with the same key.

## Limits
A report, a mating or a list of contradictions reads whole families, and a family can be a whole breed. With 50 traits and one test for each dog, a report takes under a second for 50,000 dogs, and about four seconds for 300,000. An import needs no extra step to keep those times.

- **Turns.** A server works on four of these requests at once. One that waits 20 seconds for its turn gets 503.
- **Memory.** Each has 512 MB, and gets 507 if it needs more. A family of about 2 million records gets 507 even for one trait, if most traits have carriers. So does an account's list that includes that family. A whole report can get it with half a million records, as with 200 traits and 25 untested generations below clear founders.
- **One trait.** Asking about one trait makes the reply smaller. It saves reading only those other traits that no color shows and that no relative is recorded to have a copy of.
- **Time.** Each has five seconds of CPU time when the server is busy, and then gets 500, as one of a crowd's reports can with 300,000 dogs. It gets 504 after 30 seconds, including its wait for a turn. Each page of an account's list reads all of its families, which takes about 3 seconds for 2 million records, 16 for 10 million, and 24 for a million dogs.
- **Size.** Nothing limits the length of the reasoning or the warnings. With 50 traits, 25 untested generations below clear founders make a report of about 200 MB.
- **Rate.** There are no quotas, and no limits on how often anyone may call.

## What's proved, and what's tested
In short, the verdicts and a mating's odds are proved to follow exactly from the records. Reading those records, the sentences in a reply, and who may do what are only tested. `stet prove` checks the proofs, and `stet test --scripts` runs the tests.

The proofs hold for every pedigree, however large or inbred. They take it that each puppy has exactly one copy from each parent, and that an unknown parent could have any. Below, a record is *in use* if it's neither withdrawn nor set aside. A state *fits* some records if every dog can be given genes that agree with them, with this dog in that state.

The proofs all have these gaps:
- They start from the rows that are read for a family (src/family.stet), and end at the report or plan. The SQL (src/family_rows.stet) and the JSON are only tested.
- They cover no sentences. The summary, the reasoning and the words of a warning are only tested.
- Once a family has a contradiction, they show that enough records are set aside. That no others are is only tested.
- They don't show that a request gets an answer. A very large one fails, as "Limits" says.

Proved of a dog's report (src/reports.stet and its parts, src/left_out.stet and src/family.stet, with what each record means in src/facts.stet):
- A state is listed as possible exactly when it fits the records in use. So nothing that follows from them is missed, and no verdict rests on a record that's set aside.
- A dog is called clear, carrier or affected exactly when that's the only state that's possible.
- The records in use always agree, so a contradiction never leaves a dog with no state.
- If all of a family's records could be true, none is set aside. If they are true, a report never rules out a dog's true state.
- A dog is never called clear while a record says that it has a copy, or that a parent or a puppy of its is affected. Two parents are never both called clear while a record says that their puppy has a copy. This counts the records that are set aside, but doesn't reach to further relatives.
- Withdrawing a test brings back every state that it ruled out, unless other records that agree with each other still rule that state out.
- `set_aside` has exactly the records that are set aside and that name the dog or are about its ancestors. So it can be empty though a dispute about a mate has changed the answer.
- A trait has one warning, with the right record and dog, for each record that's set aside, says something of the trait, and is about the dog, or a parent or a puppy of its. If one of those is about the dog itself, it also has one for each such record about a further descendant. It has no others.
- If a report lists a state that one of the dog's own records rules out, it warns of that record.
- If a report says that a dog could be clear while a record says that its parent or puppy is affected, it either warns of that record or has the link between the two in `set_aside`.

Proved of a mating (src/matings.stet, src/odds.stet and src/litters.stet):
- A pair of states is listed exactly when the two fit the records in use together.
- The chances, the outlook and `test_next` follow from those pairs, as "Planning a mating" says. So a mating is safe exactly when the records in use rule out an affected puppy. It isn't promised that a test of a dog in `test_next` will settle anything.
- If all the records are true, the true pair is listed, and a mating that could have an affected puppy is never called safe.
- In a safe mating, for at least one of the two dogs, no record says that it has a copy, or that a parent or a puppy of its is affected. This counts the records that are set aside.
- The report on a new puppy with only these two parents on record lists exactly the states whose `most` is above 0. This assumes that recording the puppy changes nothing about what's set aside, which is only tested.

Proved when one trait is asked about:
- All of the above, except that `set_aside` leaves out the tests, observations and coats that say nothing of the trait.
- The reply has just that trait's entry, and its `set_aside` has no such record. For a mating, this assumes that no two records share an id, which the database ensures.
- A trait has no contradictions if no color shows it, and no record in the family says that a dog has a copy. That's why its tests and observations can go unread when another trait is asked about.

Proved only of an inner step, which looks at one trait (src/hearsay.stet and src/deduction.stet):
- It finds a contradiction exactly when the records can't all be true. That the lists of contradictions then show it is only tested.
- It never calls a dog with an unknown parent clear without a clear result of its own.
- For a dog that may or may not be clear, it picks out exactly the parents that can't be. What the summary then says of them is only tested.

These are checked as the service runs:
- Whichever route or program writes a record, the database refuses a second sire, dam or coat, a link that would make a dog its own ancestor, a parent of the wrong sex, a test that isn't in a laboratory's name, and any other record that isn't in a breeder's. It doesn't look again at records that were stored before it had these checks.
- A report fails if the rows that it's given hold a withdrawn record, a second sire or dam, or a loop.

The rest is only tested:
- That the queries find a whole family and all of its standing records, and that the replies say what the reports do. The running server is compared with a model that tries every assignment of genes, through random records and withdrawals.
- Which records a contradiction names, and who is shown it. The lists are compared with the model's own. On thousands of random families, each record that's named has to disagree with some of the others, more records never hide a contradiction, and no report rules out what a record about its dog says.
- That the records which a verdict cites are enough to reach it, and the wording of the reasons.
- The wording of the warnings and of a summary. They're compared with the model's on hundreds of random families. On those, what a report says of a parent has to agree with the parent's own, and a dog whose record is contradicted has to be warned of the descendant's that it's set against.
- That an account's list is the same however its families are split up to be read, and that replies stay quick after an import.
- That a reply about one trait has the same entry as the whole reply, that its reasoning and a mating's warnings cite nothing that's silent on the trait, and how a bad `trait_id` is refused.
- Which disputed records a mating's `set_aside` has, its warnings, summary and refusals, and the order of its pairs. That its reasoning begins with each dog's own, and cites enough to reach its pairs. All but the refusals are tried on random families.
- Who may write and withdraw what, that a replaced token saves nothing more, and that public replies don't depend on anyone's token.
- That each route refuses a new name with a control character, a line break or a direction control. The database doesn't check names, so an import has to.
- That the database refuses a loop and a second sire even when writers race.
