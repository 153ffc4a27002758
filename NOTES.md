# Notes

## Open questions
- **Should food be held for a restricted diet that the line has no place for, or that waits for a purchase?** It isn't, unless the line could have served that diet from today's stock with no general households. So general boxes may take the only gluten-free rice, just because it's older than the pasta. The spec's last rule can be read as forbidding that. Holding it would cost general households boxes when there's nothing else for them. A middle way is to hold it only when that costs nobody a box.
- **May the general households decide which of two restricted diets gets the line?** They do when either choice feeds as many restricted households. The diet that loses keeps its food, as rule 6 says, and that can cost some general households a box. It keeps nothing if the other restricted diet now has that food.
- **May buying take a box from a restricted household that has one today?** It does if a larger restricted diet can then have that place on the line. The smaller one keeps its food. The alternative is to keep its box, and serve fewer households.
- **Should freed food be set aside for someone else?** When a household gets a box, its food is free for other boxes. It isn't set aside again for a restricted household that has neither a box nor food of its own.

## Rules that must always hold
1. Every box has at least the promised amount of each category, in whole packages, and no package counts twice.
2. Nobody gets a food that their diet rules out.
3. Every box weighs less than the lifting limit. One of exactly the limit is too heavy.
4. The plan never takes more of an item than the warehouse has.
5. The line is never asked for more different boxes than it can handle, nor for more boxes than there are households.
6. General boxes never take food that would have fed a household with a restricted diet, on a line with this many designs. What's set aside for one stays so until it has a box, and is then free for other boxes.
7. If we buy what the report lists, we can pack the boxes that it shows, and rules 1 to 5 and 8 to 10 hold for them too. A restricted household that has a box or reserved food today still has one or the other, even if that means buying more.
8. No box goes to a general household while a restricted household that it suits has no box.
9. No restricted household goes without a box if one more of a box on the line that suits it could be packed from what's left over, together with what's set aside for that household.
10. A box is left unpacked, with its food reserved, only if it's for restricted households and the line is full of different boxes.
11. The list of lots after buying pulls exactly what the new boxes need, and reserves exactly what's set aside. Each row adds up to its lot or its purchase.

## Other rules
- A restricted box gives up its place on the line only if more households are fed that way, including restricted ones that share the new box.
- Food is reserved only for the restricted households that the line's designs could have served from today's stock. Nothing is held for a diet that has to wait for a purchase anyway.
- Restricted diets aren't ranked among themselves. Food that two of them need goes wherever it feeds more households.
- A restricted diet that loses its place on the line to another, when the general households are added, keeps its food. That's for as many of its boxes as can be made without the other restricted diets' food.
- If the boxes that suit them are too few, restricted households with nothing set aside get them first, since the others keep their food.
- General households may be given a restricted diet's box, once that diet has all that it can use.
- Every diet has the same category minimums.
- Sizes and brands of one food don't count as variety.
- A spare design is used only if it serves more households, or clearly helps variety, age or waste.
- "The least food to buy" counts each package as a fraction of its category's minimum.
- Rows of one item that disagree on its food, size, weight or diets are refused, and so is a package that weighs less than its contents.
- A count is at most 100,000,000, and an amount at most 1,000,000 with four decimals. A package that's under a millionth of a minimum is refused as a mistake in the units.
- A unit is letters, spaces and dots, so an amount such as 1½ qt is refused. Write 1.5 qt.
- A lot's date only puts it in order. One that's dated in the future counts as in stock.
- Rounding never favors a box: weights round up to the microgram, and what a package counts for rounds down.
- The report shows weights and amounts provided to two decimals, or to four if two would make a box seem to weigh the limit or to miss a minimum.
