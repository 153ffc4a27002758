# Notes

## Rules that must always hold
If a design has swaps, "a box" is any combination of its choices, and the design suits a diet only if all of its choices do. Rules 2 to 4 and 10 count a box's extra too, and any of a design's boxes may be one that gets it.

1. Every box has at least the promised amount of each category, in whole packages, and no package counts twice.
2. Nobody gets a food that their diet rules out.
3. Every box weighs less than the lifting limit. One of exactly the limit is too heavy.
4. Boxes, extras and reserved food together never take more of an item than the warehouse has. After buying, that's the stock plus the purchases. Each choice counts for its own boxes.
5. The line is never asked for more different boxes than it can handle, nor for more boxes than there are households.
6. No restricted household has neither a box nor reserved food in today's plan, if a plain box that suits it could be made from what's left over together with what's in general households' boxes. Where they share a design, each choice counts as being in their boxes, up to their number. What's set aside for one stays so until it has a box, and then goes first to restricted households with nothing.
7. If we buy what the report lists, we can pack the boxes that it shows, and rules 1 to 5, 8, 9 and 11 hold for them too. A restricted household that has a box or reserved food today still has one or the other, even if that means buying more.
8. No restricted household goes without a box if one that suits it goes to a general household, or if one more of a box on the line that suits it could be packed from what's left over, together with what's set aside for that household.
9. A box is left unpacked, with its food reserved, only if it's for restricted households and the line is full of different boxes.
10. The list of lots after buying pulls exactly what the new boxes need, and reserves exactly what's set aside. Each row adds up to its lot or its purchase.
11. No design has more swaps than `--swaps` allows, and reserved food has none. A slot's choices are from one category, each goes in at least one box, and together they go in every box. An item appears only once in each category of a design.
12. Today's plan with swaps allowed has a box or reserved food for at least as many restricted households as without. If that's the same number, it serves at least as many households.
13. An extra changes nothing else in the plan: who is served, the rest of each box, the food that's reserved and what's bought. It counts toward no category, and is neither a swap nor another design.
14. The report says that no box suits a diet and stays under the limit only if that's so, whatever is bought. If the search gives up, it says that there may be one.
15. With up to eight restricted diets, no other purchase would serve more households than the one listed, or than today's plan if none is. A diet with 0 households isn't counted among the eight.

## Other rules
SPEC.md and README.md give the rest.

### Restricted diets
- Every diet has the same category minimums.
- Restricted diets aren't ranked among themselves. Food that two of them need goes wherever it feeds more households.
- The general households may decide which of two restricted diets gets the line, if either choice feeds as many restricted households. The one that loses keeps its food. That's for as many of its boxes as can be made without the other restricted diets' food.
- If the boxes that suit them are too few, restricted households with nothing set aside get them first, since the others keep their food.
- Setting food aside may cost general households their boxes, but never a restricted household its box or its food, though what's in its box may change.
- A diet's reserved food may take several tables, if that feeds more households. If its design had swaps, there's a table for each mix. Diets whose reserved food is the same share one.

### Buying
- Nothing is set aside for a restricted household that can't have a whole box until we buy, and nobody loses a box for it. The stock that today's plan tries to leave for it is counted in packages, and includes items that are also on order. If its diet has several new boxes or choices, its own is one that needs a purchase. No stock is left for general households that wait.
- Buying may regroup the diets that share boxes, and give a place on the line to those with more households.
- After buying, only those who have a box or reserved food today have any food set aside, even if buying frees more. Nothing is bought for a household that has nothing today and gets no new box.
- "The least food to buy" counts each package as a fraction of its category's minimum, or the largest such fraction if its food is approved for several.

### Variety, age and swaps
- Sizes and brands of one food don't count as variety.
- A spare design is used only if it serves more households, or clearly helps variety, age or waste.
- A new swap for older stock is weighed against waste and sameness as any older stock is, so an old sack isn't swapped in for a small need. Once a slot has a choice, its older stock goes first whatever the waste. A choice is as old as the oldest package that the next box would get.
- Rule 6 counts two choices of one slot as both in the same general household's box, though taking it apart frees only one. So in rare months a general household may not share a design, and a small purchase is listed for it.

### Extras
- Today's extras may use the stock that's left for a restricted diet that waits for a purchase, since it shows as Left.
- Reserved food may come from a newer lot than it would have, since extras are pulled first.
- An item with 0 packages may be named as the extra, and no box gets it.

### The files and the report
- Rows of one item that disagree on its food, size, weight or diets are refused, and so is a package that weighs less than its contents.
- Labels that match no diet are listed in alphabetical order, in which accents don't count and a space comes before a hyphen.
- A count is at most 100,000,000, and an amount at most 1,000,000 with four decimals. A package that's under a millionth of a minimum is refused as a mistake in the units.
- A unit is letters, spaces and dots, so an amount such as 1½ qt is refused. Write 1.5 qt.
- A lot's date only puts it in order. One that's dated in the future counts as in stock.
- Rounding never favors a box: weights round up to the microgram, and what a package counts for rounds down.
- The report shows weights and amounts provided to two decimals, or to four if two would make a box seem to weigh the limit or to miss a minimum.
