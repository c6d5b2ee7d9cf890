# Notes

## Open questions
None.

## Rules that must always hold
1. A dog is called clear only when the evidence rules out both carrier and affected. The same goes for the other two verdicts.
2. Nothing that follows is missed. If a dog could still be clear, a carrier or affected, there's a way to give every dog its genes that makes it so, and fits the evidence.
3. Each puppy takes exactly one copy from each parent, and an unknown parent could have any.
4. Withdrawing a test removes every conclusion that rested on it alone, and the records that a verdict cites are enough to reach it.
5. Records that contradict each other, back to the nearest ancestors with a record of their own, are shown to their breeders, and no verdict rests on them. One contradiction never hides another. No other record is set aside, and the rest always agree. A dog is never called clear while a record says that it has a copy, or that a parent or a puppy of its has two. Nor are both parents of a puppy that's recorded to have one.
6. Only a laboratory records a test, and only a dog's breeder records its parents and looks. Only a record's author, or staff, can withdraw it.
7. A dog has at most one sire and one dam, and is never its own ancestor.
8. Once a token has been replaced, no write that's sent with it is saved, even one that had begun.
9. A standing test, coat or observation of a dog, its parent or its puppy is never left out in silence: under each trait that it says something of, it's either used or warned of. When only the link is in dispute, there's no warning, and the relative's result counts as used, in its own report. Under a trait that warns of one of the dog's own records, the same goes for all of its descendants.
10. Only a record that's in dispute is warned of, and no verdict rests on it.
11. A new dog, account, trait or color never has a name with a control character (U+0000 to U+001F, U+007F to U+009F), a line or paragraph separator (U+2028, U+2029) or a direction control (U+202A to U+202E, U+2066 to U+2069). A request for one gets 400, with `field` "name".
12. A mating is called safe only when the evidence rules out an affected puppy.
13. A mating lists a pair of states exactly when it fits the standing records that aren't set aside, and the records that its reasoning cites are enough to reach its pairs.
14. The plan agrees with the litter: a new puppy with only these two parents on record could be in exactly the states whose `most` is above 0.
15. Planning a mating stores nothing.
16. A reply about one trait never shows a test, observation or coat that says nothing of that trait.
17. Asking about one trait changes nothing in its entry. Without `trait_id`, a reply has every trait, and all of its `set_aside`.
18. What a summary says of a parent agrees with that parent's own report.
19. An account's list has every contradiction that involves its dogs or records, once each, and no others.

## Other rules
- A record that contradicts another is accepted, since it may be the true one.
- All the records in a contradiction are set aside until one is withdrawn, for every trait, and the rest are still used. A laboratory doesn't outrank a breeder, since samples get mixed up too.
- A contradiction reaches down to every descendant whose own records disagree with either side. It reaches up only to the nearest ancestors with a record of their own, so such an ancestor can still be called clear by its descent.
- A contradiction is listed at the dog whose own records disagree with each other or with its parents. It names the records that disagree, back to the nearest ancestors with a record of their own. For a parent, it names both its own records and its descent, so that neither can still call it clear.
- A record that's contradicted still counts against other records, since it may be the true one. So one wrong record can be in a contradiction at its dog, and in more at that dog's descendants.
- Setting a record aside can leave a relative undetermined, and withdrawing a wrong one can bring a verdict back.
- Any standing parent record makes two dogs parent and puppy for a warning, and counts for descent, even one that's set aside.
- A laboratory may test anyone's dog, and a dog may have any number of tests and observations. A newer one doesn't replace an older one.
- A breeder may name any dog as a parent, and its owner needn't agree.
- To change a dog's sire, dam or coat, withdraw the one on record first. A sire has to be male, and a dam female.
- Another program, such as an import, can only record a parent in a serializable transaction. An import is quickest with the oldest dogs' parents first.
- Withdrawing is final, and doing it again changes nothing. The record stays on view, with the time that it was withdrawn.
- Dogs, traits and colors can't be changed or deleted. Names have 1 to 100 characters. A trait's or a color's has to be unique, but a dog's needn't be. Case and spaces count, so PRA and pra are two traits.
- A name that's already stored stays as it is, whatever its characters, and is still listed, found and reported.
- The reasoning and the warnings give the name of each breeder or laboratory whose test, coat or observation they cite.
- In a mating's reasoning, a sentence is a repeat only if its dog, its words and its records are all the same. So two tests by one laboratory are both cited, as in the dog's own report, and so are two dogs with one name.
- A mating's id, or a `trait_id` in a query, is malformed if it's empty, is given twice or isn't a whole number that fits in 64 bits. So 0 and -1 are ids that no dog or trait has.
- A contradiction about another trait still counts in a reply about one trait (rule 5). A parent record that it sets aside isn't used, and is in `set_aside`. So is a coat, if it also says something of the trait that was asked about. The reply doesn't show what they contradict, which the lists of contradictions do.
- Pedigrees and results are public. There are no quotas, and no limits on rate.
- A page of contradictions may end before its `limit`, once it cites 5,000 records.
