# Reviews

## 2027-01-08, after `--extra`

### Bug: with a tight lifting limit, it finds no box and no purchase, though a box exists
It happens when only a mix of package sizes stays under the limit. In both cases below,
households.csv has `general,10` and equivalents.csv has `rice,Grains,1 oz,1 oz`.

**The stock is there, and nobody is served.** requirements.csv has `Grains,10 lb`. Run it with
`--boxes 1 --limit 10.5lb`.

    item,food,size,weight,suits,packages,received
    Rice 32,rice,32 oz,34 oz,gluten-free,1000,2026-01-01
    Rice 2,rice,2 oz,5 oz,gluten-free,1000,2026-01-01
    Rice 28,rice,28 oz,29 oz,gluten-free,1000,2026-01-01
    Rice 1,rice,1 oz,4 oz,gluten-free,1000,2026-01-01
    Rice 42,rice,42 oz,43 oz,gluten-free,1000,2026-01-01
    Rice 15,rice,15 oz,16 oz,gluten-free,1000,2026-01-01
    Rice 14,rice,14 oz,17 oz,gluten-free,1000,2026-01-01

- Right: serve all 10. One Rice 42, one Rice 32, two Rice 28 and two Rice 15 hold 160 oz and weigh
  167 oz, under the limit of 168. SPEC.md asks for as many households as possible.
- Seen: "This plan serves 0 of 10 households", and "Buying the listed items won't serve these:
  general (10 households): no box was found that suits them and stays under the lifting limit."
  `--effort 20` says the same.

**A purchase would close the shortfall, and the report says that it won't.** requirements.csv has
`Grains,8 lb`. Run it with `--boxes 1 --limit 9lb`.

    item,food,size,weight,suits,packages,received
    Rice 8,rice,8 oz,10 oz,,10,2026-06-01
    Rice 24,rice,24 oz,26 oz,,0,
    Rice 15,rice,15 oz,17 oz,,0,
    Rice 5,rice,5 oz,6 oz,,0,
    Rice 4,rice,4 oz,6 oz,,0,

- Right: buy 50 Rice 24, and serve all 10. Five of those and one Rice 8 hold 8 lb and weigh 8.75 lb.
  SPEC.md asks for the purchases that would close any shortfall. With 4 Rice 24 in stock, the
  program itself says to buy the other 46.
- Seen: no order, and the same "Buying the listed items won't serve these". `--effort 100` says the
  same. So does a month with `--boxes 2` in which these items, all at 0 packages, are the only ones
  for 10 gluten-free households, while 100 general households are served with pasta.

The second kind is far commoner. In 258 generated months with a limit at most 3 oz above the
lightest box, it happened in over half of those where about half the items had 0 packages, and in 6
of the 129 with everything in stock.

### For the owner to decide
README.md or NOTES.md allows each of these. All were tried.
- **Extras can take the stock that's left for a waiting diet.** Take 15 rice, 10 tuna, no beans, 10
  general households and 5 vegetarian ones. `--extra rice` puts the 5 spare bags in general boxes,
  while the order lists only beans. Staff who pack before they buy then have no rice for the
  vegetarians, and nothing beside the extra warns them.
- **A few households can cost a whole design its extra.** With 70 general and 5 vegetarian
  households on one design, none of 70 stews goes out. The only reason given is that
  equivalents.csv doesn't list stew.
- **A large restricted diet can lose its box for a gain of one.** With `--boxes 1`, beans for 100
  vegetarians and tuna for 101 general households, no vegetarian gets a box today, though their
  food is reserved. README.md's step 3 speaks of a *small* restricted box. Buying can do the same:
  it orders 11 tuna to serve 11 of one diet, in place of 10 of another that have boxes today.
- **One household can keep 500 waiting.** With `--boxes 2`, beans for one vegetarian, and 500 each
  of two brands of tuna for 1,000 general households, it serves 501. It could serve 1,000 and
  reserve the beans.
- **General boxes may use all of a waiting diet's scarce food.** With 10 gluten-free rice and no
  gluten-free protein, the general boxes take all the rice, and the order buys it again.
- **A lot that's dated in the future is pulled,** with no warning. One dated 2031 was.

### What else was tried, with no bug found
- About 3,500 generated months through test/auditor.py, with up to six diets, 200,000 households in
  a diet, six swaps, foods in two categories, tight limits and extras. None panicked or broke a rule.
- About 500 of those again, with one more design and with their rows reversed. Three were clearly
  worse one way, such as 16 served against 20, and one with an order 18% larger for one more design.
- 2,000 warehouses built from a known plan, and 160 from a known plan with swaps. One was missed,
  which `--effort 10` found.
- Odd files: a byte order mark, CRLF, repeated columns and rows, short and long rows, stray quotes,
  no rows, mixed units, and the largest numbers and dates. Each was read rightly or refused.
- 1,800 items, 42 diets, 12,000 lots and 30 designs, each in under a minute. Small months can be
  slow too: one of seven items and 15,559 households took 9 s, and 33 s with three swaps.
- Running the example again with its order in stock, which served everyone.
