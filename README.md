# Regional Content Margins

Under a trade agreement, a car avoids duty when enough of its value comes from within the region. This page shows a carmaker's analysts how close each of 17 models is to losing that preference, which parts and currencies put it there, and where else to buy them. The agreement and all of the data are made up. The page runs in the browser with no server, and saves only the sourcing plan.

## Try it

The page is written in Stet. To start it, run `stet run --watch` in this folder, which needs Node 22.15 or later, and open http://127.0.0.1:8080. It opens on December 2026, when 11 of 17 models qualify and the rest owe €15.2m of duty.

1. **Look at a model's margin.** Click "Avocet Hybrid" in the first chart, which has a lane for each model. Its sheet says that it's 75.66% regional, for a margin of +0.66 points, and that it avoids €2,748,900 of duty a month. Close the sheet.
2. **Find what a supplier holds up.** Click "Vistula Cells" in the supplier chart, to *pick* it. The impact panel says that 5 models would fail without its declaration, with €14,797,150 a month at stake. The Avocet Hybrid would fall to −7.11, where its lane now has a hollow dot.
3. **Plan where to buy parts.** Click "Find the cheapest plan" in the last panel. All 17 models now qualify. The plan saves €15,239,000 of duty for €239,442 of extra parts cost, which is a net saving of €14,999,558 a month. "By offer" shows what rides on each contract, and "Undo" takes the plan back.

You can also drag across the lanes to *brush* some models, which narrows the spending and currency charts to them. A click on a country or a component filters the spending further. Tick several suppliers to pick them together, or use the watchlist, "Declarations to chase". The month is chosen at the top, and the sliders under "Currencies" try *what-ifs*, which are other rates or another threshold. To plan by hand, tick offers on a model's sheet. To hand a plan on, print the page.

## The rules

### Cars and duty

- A part is regional only if it's made in the region and its supplier has a declaration that's valid that month. Any other part is foreign.
- An assembly that's at least 60% regional counts as wholly regional, at every level of the tree. One that isn't still adds what it has.
- A car's value is the cost of its parts at the month's rates, each counted once, with no labor or profit. Prices and monthly volumes don't change.
- A car qualifies if it's at least 75% regional. That uses the whole car and unrounded values, so nothing that narrows the charts changes a verdict. Its margin is its share less that threshold, and it's "Clear" from 2 points up.
- A car that fails pays 10% of its value, to the nearest euro. Duty at stake is the duty on cars that qualify now and then wouldn't, with each car counted once.

### Suppliers

- A declaration covers all of a supplier's regional parts, for whole months, and none before its first month. Cover runs on through declarations that overlap or follow in the very next month, and "valid through" names its last month. A supplier is "ending" if it's declared now and won't be in one of the next three months.
- The supplier chart gives a declared supplier one stake for the brushed models, and one for the whole fleet, which is what picking it alone shows. Its rows start in order of brushed stake, then fleet stake, then spend. "All at once" has both stakes for the listed suppliers together. The impact panel, the watchlist and the figures at the top are for the whole fleet.
- If any picked supplier has a declaration, the impact panel and the sheets suppose that those are lost. If none has, they suppose that those in the region declare. They name only the suppliers that this changes, so if all are abroad, a sheet has no such figure.

### Currencies

- A currency's line is its published rates, and its dot is the rate in force, with any what-if. The dot stops at the drawing's edge, 13.5% from the first rate, though its figure doesn't.
- A currency's effect is found by putting it alone back to its January 2025 rate. The effects don't add up, since several can tip the same assembly.
- "First to fail" is the move nearest to a currency's slider, within ±20%, that sinks a brushed model. If no brushed model qualifies, it says "All fail already" or "No model is brushed".
- A model is "Exposed" if it's "Clear", but would fail if one currency alone moved by up to 5 whole percentages from its slider, within ±20%. It's marked in its lane and on its sheet, whatever is brushed, filtered or picked. The mark changes no verdict, and the search doesn't look at it.

### The sourcing plan

- An offer is open to each model that, on record, buys that part from someone else. A second offer for a model's part replaces the first.
- The new part takes the old one's place, and is made in its supplier's country. Its price is the old one with the premium, converted to that supplier's currency at January 2025's published rates, and rounded down once to a whole unit.
- A model's outlay is a month's parts, rounded once to the nearest euro, plus its duty. Net saving is the fall in outlay, which is duty saved less extra parts cost. "By model" has the greatest first, with ties in the fleet's order.
- An offer on a sheet gives the margin, and the change in net saving, that a click would bring. For a ticked offer, both figures say "if unticked".
- The search, "Find the cheapest plan", gives each model the allowed choice of offers with the least outlay, which may be none. That replaces the plan, which then stays as it is. On a tie, fewer offers win, and then lower numbers, so 1 and 8 beat 2 and 4.
- The cushion is 0 to 5 whole points. Above 0, only choices with at least that margin are allowed, unless a model has none, when all are. The panel then names every model that's under the cushion as planned, with or without an offer or a search.
- Unless the plan is empty, the panel names every car that's exposed as planned, with or without an offer, in the fleet's order. If there's none, it says so.
- "By offer" is there unless the plan is empty. It has a row for each offer that's taken, by greatest stake and then lowest number. A row has its models in the fleet's order, and says if its supplier is ending. Its orders are a month's new parts, rounded once to the nearest euro. Its stake is on the cars, valued as planned, that would fail if it alone were dropped, and those are marked. "All offers" adds up the orders as they're shown, and its stake is on all the marked cars.
- The panel, the offers and the search use the month and the what-ifs on show. They ignore the brush, the filters, the picked suppliers and the switch, "Apply the plan".
- While the switch is on, every other figure is for the planned cars, in all 24 months. Otherwise it's for the cars on record. Ticking an offer or searching turns it on, and unticking leaves it. Clearing the plan turns it off. So does "Back to the records", which keeps the plan and the cushion.

### Saving and Undo

- The browser keeps the plan, and its tabs share it. Each opens with the switch off and the cushion at 0.
- Anything saved that can't be read, or isn't an open offer, is dropped, and the rest is kept. Of two saved offers for one part, the higher number stays.
- "Undo" takes back this tab's latest remaining search, clearing, tick or untick. It restores and saves the plan from just before, and puts the switch as it was then. It leaves the cushion, the month and the what-ifs alone.
- Undo never overwrites another tab's change. Such a change, or a reload, leaves nothing to undo, and disables the button. If a tab was asleep and missed the change, its next "Undo" only shows the newer plan. A click that leaves every model's offers as they were isn't a change, in any tab.

### Tooltips and printing

- An open tooltip closes as soon as its figures change.
- On A4 or Letter, either way up and with the default settings, a printout has each figure under its heading or with its label. It has the charts' bars, dots and legend, and every row of a list that scrolls on the screen. It leaves out the currencies' sliders, but keeps their figures. What it supposes is said once, at the top, and covers nothing. An open sheet is printed alone.

## What's proved, and what's tested

`stet prove` proves these for any cars, rates, declarations and offers. The names in brackets are the files in site/src/rules that have the claims.

- Each rate, and each supplier's cover and whether it's ending, follow the rules (`scenario`, `declarations`).
- So do each car's value, content, verdict, margin, rank and duty, and the duty at stake or saved (`content`, `ranking`, `duty`).
- The impact has just the cars and assemblies that change sides. Its duty is exactly the change in what's owed, and never hides a picked supplier's own stake (`inquiry`, `impact`).
- The brush covers just the margins between its edges, and those beyond an end of the axis that it touches. A chart counts each part that matches the other charts' filters once, as its car's verdict did (`band`, `ledger`, `breakdown`).
- The move that's named for a currency is the nearest whole one that tips a car, and just the cars that meet the rule are exposed (`exchange`, `exposure`).
- Whatever was saved, a model takes only open offers, and never has both a part and its replacement. The planned cars, their outlay and their net saving follow the rules. With the switch off or an empty plan, the cars are those on record (`offers`, `outlay`, `plan`).
- The search finds an allowed choice with the least outlay, which reaches the cushion if any does (`search`).
- "By offer" is sorted as the rules say. Each offer has just its own models, orders and stake, and the stake in "All offers" has each marked car once (`orders`).
- Undo gives back the plan and the switch from before each change, and leaves another tab's plan alone (`history`).

`guarantees` adds the harms that must never happen. Losing declarations never makes a car qualify, and a car with none never does. No cost is counted twice, a stake is exactly the rise in the duty owed, and the brushed stake is never more than the fleet's. A "Clear" car with no mark survives any one currency slider's move of up to 5.

The compiler also checks who may read or change what, by the lines in package.stet and site/src/app.stet. The rules, the masthead, the timelines, the watchlist, the plan and the sheets can't read the brush or the filters, and the plan can't read the picked suppliers. Only their own controls can change the month, the what-ifs, the plan or its switch, and no change to the plan can go around Undo.

**The proofs stop at the calculations.** They don't cover the page, and they take the agreement's percentages and countries as they're written. The plan's proofs start from the offers that a model takes, or that the search is given. They say nothing about a calculation that stops with an error, as under "Limits".

**The rest is only tested.** `stet test --scripts` runs the tests, and needs Chromium and Python 3.10 or later. They compare the page with a separate, plain calculation after each step of fixed and random sessions, in one tab and in two, and compare the rules with it on generated cars and what-ifs. Only tests check these:

- They check that each view gives the rules the right models and conditions, and shows their answers. That includes picking out the brushed models, and keeping the brush out of the verdicts in the panels that have to read it.
- They check the agreement's figures, the three months' warning, the table of offers, and that a supplier abroad is never supposed to declare.
- They check the currencies' effects, the shape of the parts tree, the wording, and the order of lists other than the lanes and "By offer".
- They check that a model takes every offer that was ticked or found, that the search is given every open offer, and how it breaks ties.
- They check the plan's totals and margins, the sum of its orders, what a click on an offer would bring, who is named as under the cushion, and what moves the switch.
- They check saving and reading the plan, and that Undo is given the saved plan and its answer is saved.
- They check the drawing, the gestures, the tooltips, the keyboard, the layout from 360 to 1,440 pixels, and the printout. Where the pages break has only been looked at.

## Limits

- The stake in "All offers" isn't what losing every offer would cost. It's less than the column's sum when a car needs two offers, and it leaves out a car that either of two offers would keep qualifying.
- Currencies' moves are tried in whole percentages, so a car that fails only between two of them is missed. In November 2025, with the threshold at 81%, the pound's first failure is given as −14%, though Curlew Electric fails at +4.15%.
- A sum that's too large gives an error, and not a wrong figure. That takes a car worth some €90 million, or €9 billion a month in one bar, one model's parts or one offer's orders. So does an offer that prices a part under one unit or over 100 million, which none of the eight does.
- A browser has no lock on its storage, so if two tabs save within a few milliseconds of each other, one change can be lost.
- The charts aren't drawn for high-contrast themes, in which their bars and dots vanish, though the figures beside them stay.
- Touch has been tried only in Chromium's imitation of a phone. The brush's edges are too narrow for a finger, so use its slider, and a finger can't rest on a bar for its tooltip.
- In landscape or on Letter, a printout's first page may hold only the masthead and the legend.
- Stet's pages are experimental, and this one has been tried only in Chromium, and with no screen reader.

## The code

In site/src, `rules/` has the rules and their proofs, `data/` has the made-up fleet, `state/` has what the analyst has chosen, and `views/` draws the page. site/tables.css lays out the tables that become cards on a phone. `stet release` writes the site to site/dist.

Most tests are beside the code that they test. Four more folders hold the rest:

- `reference/` is the plain calculation, and never touches the page.
- `expectations/` words that calculation's answers, and checks each panel against them.
- `driving/` opens the page, works its controls and reads it back.
- `comparisons/` has the sessions and the generated tests that use those three.

`reference/` and `expectations/` share only the data, its types and the wording of figures with the page, and must never call the rules. They look like copies of the code that they check, as do the spec functions and the tests' table of offers. Never merge those, since one slip would then change both.

The page uses Stet's look, data_table, tree_view, range_slider, dialog, tooltips and icons. It leaves out these parts:

- It has no data_table for the lanes, the bar charts and the short lists, which are charts or two-line entries in a fixed order. Suppliers and offers have their own ticks, since the table's selection drops rows that a filter hides, and the watchlist and the plan have to set them.
- It has its own Undo, which has to check the saved plan at each step, where the proofs can see it.
- It needs no panes or zoomable, since the layout reflows and the axis is fixed, and no MultiSelect, since suppliers are ticked in their chart. Shortcuts, tabs and toasts have no job here.
