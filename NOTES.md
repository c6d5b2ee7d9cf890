# Notes

## Open questions
None.

## Rules that must always hold
1. Each puppy takes exactly one copy from each parent, and an unknown parent could have any.
2. A report lists a state, and a mating lists a pair of states, exactly when every dog can be given genes that make it so, and that fit the standing records that aren't set aside. So nothing that follows is missed, and no verdict rests on a record that's set aside.
3. A dog is called clear only when the evidence rules out both carrier and affected, and the same goes for the other two verdicts. A mating is called safe only when the evidence rules out an affected puppy.
4. A dog is never called clear while a record says that it has a copy, or that a parent or a puppy of its has two, even if that record is set aside. Nor are both parents of a puppy that's recorded to have one.
5. Withdrawing a test removes every conclusion that rested on it alone.
6. The records that the reasoning cites are enough to reach a report's verdict, or a mating's pairs.
7. What a summary says of a parent agrees with that parent's own report.
8. The plan agrees with the litter: a new puppy with only these two parents on record could be in exactly the states whose `most` is above 0.
9. Planning a mating stores nothing.
10. Records that contradict each other, back to the nearest ancestors with a record of their own, are set aside. No other record is, and the rest always agree.
11. An account's list has every contradiction that involves its dogs or records, once each, and no others. One contradiction never hides another.
12. A standing test, coat or observation of a dog, its parent or its puppy is never left out in silence: under each trait that it says something of, it's either used or warned of. Under a trait that warns of one of the dog's own records, the same goes for all of its descendants. Only a record that's set aside is warned of. So when only the link is in dispute, there's no warning, and the relative's result counts as used, in its own report.
13. Asking about one trait changes nothing in its entry, and the reply never shows a test, observation or coat that says nothing of that trait.
14. Only a laboratory records a test, and only a dog's breeder records its parents and looks. Only a record's author, or staff, can withdraw it.
15. Once a token has been replaced, no write that's sent with it is saved, even one that had begun.
16. A dog has at most one sire and one dam, and is never its own ancestor.
17. A new dog, account, trait or color never has a name with a control character (U+0000 to U+001F, U+007F to U+009F), a line or paragraph separator (U+2028, U+2029) or a direction control (U+202A to U+202E, U+2066 to U+2069). A request for one gets 400, with `field` "name".

## Other rules
- A laboratory doesn't outrank a breeder, since samples get mixed up too.
- A contradiction is listed at the dog whose own records disagree with each other or with its parents. For a parent, it names both its own records and its descent, so that neither can still call it clear. Above that it stops at the nearest ancestors with a record of their own, so such an ancestor can still be called clear by its descent.
- A record that's contradicted still counts against other records, since it may be the true one. So one wrong record can be in a contradiction at its dog, and in another at each descendant whose own records disagree with it.
- A page of contradictions may end before its `limit`, once it cites 5,000 records.
- Any standing parent record makes two dogs parent and puppy for a warning, and counts for descent, even one that's set aside.
- The reasoning and the warnings give the name of each breeder or laboratory whose test, coat or observation they cite.
- The reasoning for a dog's state cites each of its clear or affected results, even two by one laboratory, but only the first of its carrier results.
- In the reasoning, a sentence is a repeat only if its dog, its words and its records are all the same. So two dogs with one name each keep theirs.
- A laboratory may test anyone's dog, and a dog may have any number of tests and observations. A newer one doesn't replace an older one.
- A breeder may name any dog as a parent, and its owner needn't agree.
- To change a dog's sire, dam or coat, withdraw the one on record first.
- Withdrawing is final, and doing it again changes nothing. The record keeps the time that it was first withdrawn.
- Dogs, traits and colors can't be changed or deleted. Names have 1 to 100 characters. A trait's or a color's has to be unique, but a dog's needn't be. Case and spaces count, so PRA and pra are two traits.
- Another program, such as an import, can only record a parent in a serializable transaction. An import is quickest with the oldest dogs' parents first.
- A mating's id is malformed if it's empty, is given twice or isn't a whole number that fits in 64 bits. So 0 and -1 are ids that no dog has.
