# Reviews
Both bugs below have been fixed, and so have the second review's three points for the owner. The
owner has left the first review's points as they are.

## 2027-01-08, after `--extra`

### Bug: with a tight lifting limit, it finds no box and no purchase, though a box exists
It happens when only a mix of package sizes stays under the limit. In both cases below,
households.csv has `general,10` and equivalents.csv has `rice,Grains,1 oz,1 oz`.

**The stock is there, and nobody is served.** requirements.csv has `Grains,10 lb`. Run it with
`--boxes 1 --limit 10.5lb`.

    item,food,size,weight,suits,packages,received
    Rice 32,rice,32 oz,34 oz,gluten-free,1000,2026-01-01
    Rice 2,rice,2 oz,5 oz,gluten-free,1000,2026-01-01
    Rice 28,rice,28 oz,29 oz,gluten-free,1000,2026-01-01
    Rice 1,rice,1 oz,4 oz,gluten-free,1000,2026-01-01
    Rice 42,rice,42 oz,43 oz,gluten-free,1000,2026-01-01
    Rice 15,rice,15 oz,16 oz,gluten-free,1000,2026-01-01
    Rice 14,rice,14 oz,17 oz,gluten-free,1000,2026-01-01

- Right: serve all 10. One Rice 42, one Rice 32, two Rice 28 and two Rice 15 hold 160 oz and weigh
  167 oz, under the limit of 168. SPEC.md asks for as many households as possible.
- Seen: "This plan serves 0 of 10 households", and "Buying the listed items won't serve these:
  general (10 households): no box was found that suits them and stays under the lifting limit."
  `--effort 20` says the same.

**A purchase would close the shortfall, and the report says that it won't.** requirements.csv has
`Grains,8 lb`. Run it with `--boxes 1 --limit 9lb`.

    item,food,size,weight,suits,packages,received
    Rice 8,rice,8 oz,10 oz,,10,2026-06-01
    Rice 24,rice,24 oz,26 oz,,0,
    Rice 15,rice,15 oz,17 oz,,0,
    Rice 5,rice,5 oz,6 oz,,0,
    Rice 4,rice,4 oz,6 oz,,0,

- Right: buy 50 Rice 24, and serve all 10. Five of those and one Rice 8 hold 8 lb and weigh 8.75 lb.
  SPEC.md asks for the purchases that would close any shortfall. With 4 Rice 24 in stock, the
  program itself says to buy the other 46.
- Seen: no order, and the same "Buying the listed items won't serve these". `--effort 100` says the
  same. So does a month with `--boxes 2` in which these items, all at 0 packages, are the only ones
  for 10 gluten-free households, while 100 general households are served with pasta.

The second kind is far commoner. In 258 generated months with a limit at most 3 oz above the
lightest box, it happened in over half of those where about half the items had 0 packages, and in 6
of the 129 with everything in stock.

### For the owner to decide
README.md or NOTES.md allows each of these. All were tried.
- **Extras can take the stock that's left for a waiting diet.** Take 15 rice, 10 tuna, no beans, 10
  general households and 5 vegetarian ones. `--extra rice` puts the 5 spare bags in general boxes,
  while the order lists only beans. Staff who pack before they buy then have no rice for the
  vegetarians, and nothing beside the extra warns them.
- **A few households can cost a whole design its extra.** With 70 general and 5 vegetarian
  households on one design, none of 70 stews goes out. The only reason given is that
  equivalents.csv doesn't list stew.
- **A large restricted diet can lose its box for a gain of one.** With `--boxes 1`, beans for 100
  vegetarians and tuna for 101 general households, no vegetarian gets a box today, though their
  food is reserved. README.md's step 3 speaks of a *small* restricted box. Buying can do the same:
  it orders 11 tuna to serve 11 of one diet, in place of 10 of another that have boxes today.
- **One household can keep 500 waiting.** With `--boxes 2`, beans for one vegetarian, and 500 each
  of two brands of tuna for 1,000 general households, it serves 501. It could serve 1,000 and
  reserve the beans.
- **General boxes may use all of a waiting diet's scarce food.** With 10 gluten-free rice and no
  gluten-free protein, the general boxes take all the rice, and the order buys it again.
- **A lot that's dated in the future is pulled,** with no warning. One dated 2031 was.

### What else was tried, with no bug found
- About 3,500 generated months through test/auditor.py, with up to six diets, 200,000 households in
  a diet, six swaps, foods in two categories, tight limits and extras. None panicked or broke a rule.
- About 500 of those again, with one more design and with their rows reversed. Three were clearly
  worse one way, such as 16 served against 20, and one with an order 18% larger for one more design.
- 2,000 warehouses built from a known plan, and 160 from a known plan with swaps. One was missed,
  which `--effort 10` found.
- Odd files: a byte order mark, CRLF, repeated columns and rows, short and long rows, stray quotes,
  no rows, mixed units, and the largest numbers and dates. Each was read rightly or refused.
- 1,800 items, 42 diets, 12,000 lots and 30 designs, each in under a minute. Small months can be
  slow too: one of seven items and 15,559 households took 9 s, and 33 s with three swaps.
- Running the example again with its order in stock, which served everyone.

## 2027-01-08, a second review of the same code

### Bug: where diets share a box, it misses the purchase that would serve a waiting diet
This isn't the bug above, since weight plays no part: no box here is over 2 lb, and the limit is 40.
In both cases each minimum is 12 oz, and equivalents.csv counts each food ounce for ounce.

**It lists nothing to buy, though a purchase would serve 495 more households.** The one category is
Protein. households.csv has `general,100`, `vegetarian,3`, `halal,2` and `low-sodium,500`. Run it
with `--boxes 1 --limit 40lb`.

    item,food,size,weight,suits,packages,received
    Beans,beans,12 oz,13 oz,vegetarian; halal,200,2026-01-01
    Tuna,tuna,12 oz,13 oz,low-sodium,0,

- Right: buy 600 Tuna, serve 600 of 605, and keep the beans for the other 5. SPEC.md asks for as
  many households as possible, and for the purchases. NOTES.md lets buying give a place on the line
  to a larger diet. With `vegetarian,5` in place of the two small diets, the program gives just
  that order.
- Seen: 105 served, no order, and "Buying the listed items won't serve these: low-sodium (500
  households)". `--effort 100` says the same.

**A purchase would serve everyone, and it says to raise `--boxes`.** Rice and oats are Grains, and
beans and tuna are Protein. households.csv has `general,76`, `gluten-free,11`, `vegetarian,7`,
`dairy-free,29`, `halal,23` and `kosher,22`. Run it with `--boxes 2 --limit 40lb`.

    item,food,size,weight,suits,packages,received
    Rice,rice,12 oz,12 oz,gluten-free; vegetarian; dairy-free; halal,0,
    Oats,oats,12 oz,12 oz,vegetarian; dairy-free; halal; kosher,1000,2026-01-01
    Beans,beans,12 oz,12 oz,vegetarian; kosher,0,
    Tuna,tuna,12 oz,12 oz,gluten-free; dairy-free; halal; kosher,1000,2026-01-01

- Right: close the shortfall, as SPEC.md asks. Buy 63 Rice and 105 Beans. Rice with tuna goes to the
  gluten-free, dairy-free and halal households, and oats with beans to the rest.
- Seen: "To serve 161 of 168 households, buy" 11 Rice, and "Buying the listed items won't serve
  these: vegetarian (7 households): no way was found to fit them in. Raise --boxes, or list items
  that suit more diets." Here `--effort 2` finds the right order, but the report doesn't suggest it.

Against the exact answer, buying served too few in 10 of 646 generated months with three to eight
restricted diets, 9 of them with one design. It also did in 18 of about 2,400 months in which two or
three designs could serve everyone, and half the items had 0 packages.

### For the owner to decide
README.md or NOTES.md allows each of these, or says nothing. All were tried.
- **A misspelled label in `suits` gets no warning.** In the example, write `gluten free` for White
  rice's `gluten-free`, and run it with four designs and 25 lb. The 75 gluten-free households go
  from all served to none, other boxes use their rice, and the order has 560 Brown rice. A
  misspelled food is at least named under "These weren't used".
- **The order can be a third larger than it need be, even in a small warehouse.** With one design
  and only general households, it was over 20% above the least in 10 of 501 months. In one with 11
  items and 1,000 households, it lists 20,763 oz where 15,795 would do, even with `--effort 10`.
  README.md warns of this only for a large warehouse.
- **An option that's given twice takes its last value, with no warning.** `--extra tea --extra
  coffee` gives out only coffee. `--limit` does the same.

### What else was tried, with no bug found
- About 16,000 months with plenty of everything and up to nine overlapping diets, against the exact
  answer. None served too few.
- Those 501 months, with packages of 1 to 80 oz. Today's plan always served the most possible.
- About 1,200 months through test/auditor.py, with foods in several categories, up to ten swaps,
  and from a handful of households to millions. None panicked or broke a rule. The slowest took
  35 s, and one of 13 households took 25 s with two swaps.
- The example with 2 to 40 designs and up to 50 swaps, and with its stock split into 6,300 lots.
  Each took under 40 s. README.md's figures of 908 and 1,107 are right.
- Dates in other forms or cut short, CR line ends, Latin-1, a folder reached through a link, the
  largest `--boxes` and `--swaps`, and a full disk. Each was read rightly or refused.
