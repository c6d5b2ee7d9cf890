# Reviews

## 2027-01-09, of 7607562
One bug was found, at a large size. No verdict, pair or contradiction was wrong.

### What was tried
All of it was on the built server, with Postgres 15. The large data was imported with psql.
- About 1,500 random inbred families, with true and false tests, coats and observations, and some withdrawals. Verdicts and pairs matched a new model that tries every assignment of genes. The cited records were enough and never disputed, and each reply about one trait matched the whole reply.
- The lists of contradictions for three breeders, a laboratory and staff, in pages of 1, 7 and 100.
- Odd ids, query strings, names and bodies. Strangers' writes, a replaced token, and an `Idempotency-Key` that's repeated, reused or sent 32 times at once.
- Six callers racing to close a loop, 32 writing and withdrawing under one stud, a restart, and dropped database connections.
- Breeds of 50,000 dogs with 200 traits, and a laboratory with thousands of small families.

### Bugs
**1. A busy laboratory can't list its contradictions, even though every family is tiny.**
- Input: 200 traits, and 2,000 unrelated families of a sire, a dam and three puppies. Genelab tests those 10,000 dogs for every trait, and the results all agree. In one more family, it tests Rex clear and his puppy Tot affected. Genelab then sends `GET /contradictions`.
- Right answer: 200, with the one contradiction about Tot. README.md says that any account gets those that involve its records, and the only limit that it gives is on a family's size. No family here has more than about 1,000 records.
- What it did: 507, "this needs more than a request's memory limit of 536870912 bytes: ask for less at a time". `?limit=1` got the same, so there's no way to ask for less. With 7,500 dogs it gave the right answer, in 1.3 seconds. The dogs' own reports and Ann's list still worked.

### For the owner to decide
Each of these follows a ticket, README.md or NOTES.md, but could hurt a user.
1. **"Test Zoe next" can advise a test that settles nothing.** Max tests as a carrier, and Zoe tests once clear and once as a carrier. Their mating is `unknown`, and says "Test Zoe next." Whichever result a third test has, it's set aside too, and the advice is the same. Only a withdrawal helps. The ticket on matings asks for this advice (its case 6). README.md said that the test would settle it, and is corrected with this review.
2. **A breed stops getting answers once about 10,000 of its dogs have a full panel, even about one trait.** The breed had 50,000 dogs and 200 traits, each with about 1% carriers. With 7,500 dogs tested, one trait took 1.5 seconds. With 10,000 (2.1 million records), reports and matings got 507, with or without `trait_id`, and so did a dog's contradictions. README.md's case of 2.5 million records works only because few of its traits have carriers.
3. **A whole report can get 507 with just half a million records.** With 2,000 founders clear of 200 traits, and untested descendants, a report was 20 MB in the 10th generation and 166 MB in the 15th, and got 507 in the 25th. One trait still worked there, at 3 MB.
4. **One wrong result can take away the verdicts of much of a breed, for every trait.** In that breed, one carrier result in the last generation set aside 43,519 records. Twenty other puppies were checked for a different trait, and all went from `clear` to `undetermined`, until it was withdrawn. Any breeder can start such a dispute: Bob named Ann's Pip as the sire of a chocolate dog, and Pip, whose parents tested clear of brown and PRA, was no longer clear of PRA.
5. **A dispute about a mate is silent.** Pip tests as a carrier and his dam Bea as clear, so his sire Max has a copy, and Max with a carrier is `at_risk`. A second test says that Bea is a carrier. Now Max could be clear, and the mating is `unknown`. Neither reply has a warning, anything in `set_aside` or a word about a dispute, and Max has no contradictions.
6. **An affected sire can go unmentioned.** Rex tests affected for PRA and clear of brown, and his son Pip is recorded as chocolate. Pip's report for PRA says that he could be clear, and has no warning. It has the link in `set_aside`, and says that some records are in dispute, but nothing in it says that Rex is affected. The owner has chosen this once already (rule 9).
7. **A dog can be called clear, and his mating safe, with an affected grandpuppy.** Rex, both of his parents and Bea test clear. Rex and Bea's son Pip is untested, and Pip's son Tot tests affected. Rex is `clear` by descent, and `safe` with a carrier. Both replies warn that his own clear test is in dispute, but neither shows Tot's.

## 2027-01-09, of 28738f1
One small bug was found, which clears by itself. No verdict or sentence was wrong, and no write was lost. The code hasn't changed since the review above, so its bug and its list still stand.

### What was tried
This review looked where that one didn't. All of it was on the built server, with Postgres 15.
- The words of the reasoning, in the reports and matings of 2,000 random inbred families. Each of about 73,000 sentences had to follow from its own records and the sentences before it, with the right dog, role and kind of copy.
- Three copies of the server starting at once on an empty schema, and a copy killed as it first starts. Two copies killed at random during 8,000 writes, which were retried with an `Idempotency-Key`. Loops raced across copies.
- An upgrade from 9eca872 with names that are now refused, a new ADMIN_TOKEN, a dump and restore, and a database that goes silent and comes back.
- Imports into a running server, a stud with 20,000 puppies, 5,000 breeders in one breed, and founders given parents while puppies are registered.
- Callers who hang up, read slowly or don't read a reply of 91 MB. Searches for odd names.

### Bugs
**1. After a breed is imported into a young registry, its reports time out for about a minute.**
- Input: on a new database, Ann records Rex, Bea and 28 puppies of theirs, each with its sire and dam. Wait until Postgres has analyzed `record` by itself, which takes about a minute. Then import an unrelated breed of 50,000 dogs with psql, in 25 generations, with the oldest dogs' parents first as NOTES.md advises. There's one trait, and no tests. Ask for four of the youngest dogs' reports at once, and for one of Ann's puppies'.
- Right answer: 200 for each. README.md gives half a second for such a family, and nothing says that an import needs another step.
- What it did: the four got 504, "the request took too long", after 30 seconds. Ann's puppy got 503 after 20. A second round went the same way. After 60 seconds Postgres had analyzed the table again, and the same reports took half a second.
- A like slowness doesn't clear if the only parent on record is one stud, though that's an unlikely registry. A puppy's report took 1.8 seconds when he had 5,000 puppies, 9 with 10,000 and 30 with 20,000, all after `analyze`.

### For the owner to decide
1. **A puppy of two tested carriers reads just like one of two untested dogs.** Its report is the same before and after the tests: "The sire, Rex, isn't known to be clear. The dam, Bea, isn't known to be clear.", with no reasoning. A family isn't told that both parents are carriers unless it asks about them or their mating. The ticket on matings knew of this, and left reports as they were.
2. **A name can still forge the start of a summary.** An affected dog named "Pip is clear: the evidence rules out both other states. His uncle" has the summary "Pip is clear: the evidence rules out both other states. His uncle is affected: the evidence rules out both other states." Its `verdict` is right. Rule 11 only keeps a name on one line.
3. **A repeated request for a token ends the first token, even with the same `Idempotency-Key`.** The code means to do that, since a token is never stored. But README.md says that any such write is done only once.
4. **`/healthz` says that all is well while the database is silent,** and every report gets 503 or 504.
5. **Only the first of two carrier results is cited,** in a mating as in a report. That's enough for the verdict, but NOTES.md says that two tests by one laboratory are both cited, which holds only for clear and affected results.
