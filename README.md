# Regional Content Margins

A carmaker's dashboard that shows how close each of 17 models is to losing its tariff preference, which parts and currencies put it there, and where else to buy them. The agreement, the carmaker, its suppliers, their offers and the exchange rates are all made up. It runs in the browser with no server, and saves only the sourcing plan.

It's written in Stet, whose pages are experimental, and it has been tried only in Chromium.

    stet run --watch    # serves it at http://127.0.0.1:8080, and needs Node 22.15 or later
    stet prove          # proves the claims
    stet test --scripts # runs the tests, most of the page's in Chromium, and needs Python 3.10 or later
    stet release        # writes the site to site/dist

## Using it

- **Brush the models** by dragging across the lanes, or with the slider or the presets. The supplier, country, component and currency charts follow. Click a country or a component to narrow the spending further. Hover over a bar, or tab to it, for its split in figures. Click a heading in the supplier chart to sort by it.
- **Click a supplier** to see which assemblies and cars would fail without its declaration, and the duty at stake. Hollow dots show where each model would land. Tick several to lose them together. If none of them has a declaration, you see what getting one would save, for those in the region.
- **Click a model** for its parts tree, its margin by month, and the parts and currencies that cost it points.
- **Watch for the "Exposed" mark,** a circled exclamation point. That model is "Clear", but a small move in one currency would sink it, usually by tipping an assembly.
- **Choose or play the month,** at the top. Under Currencies, try other rates or another threshold.
- **Plan where to buy parts.** Tick offers on a model's sheet, or click "Find the cheapest plan" in the last panel, with a cushion if you want margin to spare. "Apply the plan" switches the rest of the page between the planned cars and those on record, and "Undo" takes back your latest change.
- **See what rides on each contract** in that panel's "By offer" list. It has a month's orders, the duty that would fall due if the deal fell through, and whether the supplier's declaration is ending.
- **Print the page** to hand a plan on. If a model's sheet is open, it's printed alone.

Try Vistula Cells, which holds up five batteries. Then move the yen by 1%, and watch the Heron Van.

## The rules

1. A part is regional only if it's made in the region and its supplier has a declaration that's valid that month. Any other part is foreign.
2. An assembly that's at least 60% regional counts as wholly regional, at every level of the tree. One that isn't still adds what it has.
3. A car qualifies if it's at least 75% regional. That uses the whole car and unrounded values, whatever the charts are filtered by.
4. Each part's cost counts once.
5. A car that fails pays 10% of its value, to the nearest euro. Duty at stake is the duty on cars that qualify now and then wouldn't, with each car counted once.

The brief left these open, and they've since been settled:

- A car's value is the cost of its parts at the month's rates, with no labor or profit. Prices and monthly volumes don't change.
- A declaration covers all of a supplier's regional parts, for whole months, and makes none of them regional before its first month.
- A supplier's cover runs on through declarations that overlap or follow in the very next month, and a single uncovered month breaks it. "Valid through" names the last month of that cover. A supplier is listed as ending exactly when it's declared now and won't be in one of the next three months.
- The supplier chart gives a declared supplier two stakes, for the brushed models and for the whole fleet. The fleet's is what a click on that supplier alone shows, whatever the brush and filters, and is never the smaller. The rows start in order of brushed stake, then fleet stake, then spend. "All at once" has both stakes for the listed suppliers together.
- "First to fail" is for the brushed models that qualify. If none does, it says "All fail already", or "No model is brushed". The impact panel, the watchlist and the figures at the top are for the whole fleet.
- The question, in the impact panel and on a sheet, names or counts only the picked suppliers whose declarations it takes away or grants. A supplier abroad can't be granted one, so if all are abroad, a sheet has no what-if figure.
- A currency's moves are tried in whole percentages, up to 20 each way. So a car that fails between two of them, and qualifies at both, is missed. In November 2025, with the threshold at 81%, the pound's first failure is given as −14%, though Curlew Electric fails at +4.15%.
- A model is exposed exactly when it's "Clear", and would fail if one currency alone moved by up to 5 whole percentages from its slider, within ±20%. It's marked in its lane and on its sheet, whatever the brush, the filters and the picked suppliers. That changes no verdict, and the search doesn't look at it.
- An open tooltip closes as soon as its figures change.
- On A4 or Letter, either way up and with the default settings, a printout has each figure under its heading or with its label. It has the charts' bars, dots and legend, and every row of a list that scrolls on the screen. What the figures suppose is said once, at the top, and covers nothing.
- A currency's line is its published rates, and its dot is the rate in force, with any what-if. The dot stops at the drawing's edge, 13.5% from the first rate, though the figure beside it doesn't.
- A currency's effect is found by putting it alone back to its January 2025 rate. The effects don't add up, since several can tip the same assembly.

### The sourcing plan

These always hold:

- No allowed choice has a lower outlay than the one that the search finds.
- Net saving is exactly duty saved less extra parts cost, and a car never has both an old part and its replacement.
- With "Apply the plan" off, or an empty plan, every other figure is for the cars on record.
- An offer's stake is on just those cars that take it, qualify as planned, and would fail without it.
- Undo restores exactly the plan that was there before, and never overwrites a change that another tab has made since.
- The list by offer is the same whatever the switch, the brush, the filters and the picked suppliers.

The rest of its rules:

- An offer is open to each model that, on record, buys that part from someone else. A second offer for a model's part replaces the first.
- The new part takes the old one's place, and is made in its supplier's country. Its price is the old one with the premium, converted to that supplier's currency at January 2025's published rates, and rounded down once to a whole unit. Rules 1 to 5 then apply.
- A model's outlay is a month's parts, rounded once to the nearest euro, plus the duty that it owes. Net saving is the fall in outlay. The panel has the greatest first, and ties are in the fleet's order.
- An offer on a sheet gives the margin, and the change in net saving, that a click would bring. For one that's ticked, that's what unticking it would bring, and both figures say "if unticked".
- "By offer" has a row for each offer that any model takes, with those models in the fleet's order. The greatest stake is first, and then the lowest number. "Ending" means that the watchlist has the supplier as ending. An empty plan has no list.
- An offer's orders are a month's new parts for all of its models, rounded once to the nearest euro. Its stake is the duty on the cars that would fail if it alone were dropped, each valued as planned. Those cars are marked.
- "All offers" adds up the rows' orders as they're shown. Its stake is the duty on the marked cars, with each counted once, as rule 5 says. So it's less than the column's sum when a car needs two offers, and it leaves out a car that either of two offers would keep qualifying.
- The panel, the offers and the search use the month and what-ifs on show. They ignore the brush, the filters, the picked suppliers and the switch.
- The search replaces the plan, which then stays as it is. Each model gets the choice of offers, or none, with the least outlay. On a tie, fewer offers win, and then lower numbers, compared from the lowest up: 1 and 8 beat 2 and 4.
- The cushion is 0 to 5 whole points. Above 0, only choices with at least that margin are allowed, unless a model has none, when all of its choices are. While it's above 0, the panel names every model whose planned margin is under it, with or without an offer or a search.
- Unless the plan is empty, the panel names every car that's exposed as planned, with or without an offer, in the fleet's order. If there's none, it says so.
- While the switch is on, every other figure, chart, stake and sheet is for the planned cars, in all 24 months. Ticking an offer or searching turns it on, and unticking leaves it as it is. Clearing the plan turns it off. So does "Back to the records", which keeps the plan and the cushion.
- The browser keeps the plan, and its tabs share it. Each opens with the switch off and the cushion at 0.
- Each click on "Undo" takes back this tab's latest remaining search, clearing, tick or untick, and puts the switch as it was just before. It leaves the cushion, the month and the what-ifs alone. The restored plan is saved and shared like any other.
- A click that left every model's offers as they were doesn't count as a change, in this tab or in another. A reload, or another tab's change, leaves nothing to undo, and the button is disabled. If a tab was asleep and missed that change, its next "Undo" only shows the newer plan.
- Anything saved that can't be read, or isn't an open offer, is dropped, and the rest is kept. Of two saved offers for one part, the higher number stays.

## What's proved

These hold for any cars, rates, declarations and offers. Each ends with the files in site/src/rules that have its claims.

Declarations and rates:

- A supplier counts as declared in just the months that its declarations cover. Each rate is exactly the published one, moved by its what-if (`scenario`).
- "Valid through" names the last month of a supplier's unbroken cover, and "expired after" the last month that it had cover (`declarations`).
- A supplier is "ending" exactly when it's declared now, and won't be in one of the months that the warning looks ahead to (`declarations`).

Cars and duty:

- A car's regional content and verdict follow rules 1 to 3, with no rounding (`content`).
- Its margin is its regional share less the threshold, rounded down to a hundredth of a point. That's negative exactly when it fails, and the models are ranked by it (`content`, `ranking`).
- A car's value has each part's cost once. Losing declarations never makes a car qualify, and a car with none never does (`guarantees`).
- Duty follows rule 5. The duty at stake on some suppliers is exactly how much more would be owed without their declarations. The duty saved is exactly how much less would be owed if they declared (`duty`, `guarantees`).
- A car is found to be exposed exactly when it meets that rule. One that's "Clear" and isn't exposed still qualifies after any one currency's slider moves by up to 5 (`exposure`, `guarantees`).

Picking suppliers:

- If any picked supplier has a declaration, the impact panel supposes that those are lost. If none has, it supposes that they declare. Its heading is about just the suppliers that this changes (`inquiry`).
- Its duty is exactly the change in what's owed. That's never less than any picked supplier's own stake, and for one declared supplier it's just that stake (`inquiry`).
- The cars that would fail or qualify are just those whose verdicts change. So are the assemblies, each with its share before and after. A car is "unchanged" exactly when its unrounded regional value is (`inquiry`, `impact`).

The charts:

- The brush covers just the margins between its edges. At an end of the axis, it also covers those beyond (`band`). The stake on the brushed models is never more than on the whole fleet (`guarantees`).
- The charts start from each part of a car once, with the cost and the regional standing that the car's verdict used (`ledger`).
- A filter keeps just the parts that match it, except in its own chart. Each supplier, country or component has one bar, which adds up just its own parts, split by how they count (`breakdown`).
- The move that's named for a currency is the nearest to its slider that changes a car's verdict, among whole percentages within ±20. It comes with just the cars that it changes. If a rise and a fall are as near, both are named, and if none is named, none changes a verdict (`exchange`).

The sourcing plan:

- An offer is open to just the models that buy its part from someone else. Whatever was saved, a model takes only open offers that the plan has for it, and never two for one part (`offers`, `plan`).
- In a planned car, each offer's part replaces the old one, with the supplier, country, currency and price that the rules give. Its other parts and its assemblies stay as they were (`offers`).
- A model's outlay is a month's parts plus its duty. Net saving is exactly the fall in outlay, and exactly duty saved less extra parts cost (`outlay`).
- Of the offers that it's given for a model, the search finds an allowed choice with the least outlay. That choice reaches the cushion if any does (`search`).
- With "Apply the plan" off, or an empty plan, the cars are exactly those on record. With it on, each has the parts of the offers that it takes (`plan`).
- "By offer" has just the offers that are taken, by greatest stake and then lowest number, each with just the models that take it. An offer's orders are a month's cost of their new parts, rounded once (`orders`).
- A car is marked under an offer exactly when it takes it, qualifies as planned, and would fail if that offer alone were dropped. The offer's stake is the duty on just those cars, as planned (`orders`, `offers`).
- The stake in "All offers" has each marked car once. It's never less than one offer's stake, or more than the duty that the planned cars avoid (`orders`).
- Undoing gives back the plan and the switch from before each recorded change, latest first. If the saved plan isn't the one that this tab last knew, it's left alone, and nothing more can be undone (`history`, `plan`).

**Where the proofs stop:**

- They cover the calculations, and not the page. That it gives them the right models, month and what-ifs, and shows their answers, is only tested.
- The plan's proofs start from the offers that each model takes. It's only tested that a model takes every offer that was ticked or found for it, and that the search is given every open offer.
- They take the agreement's percentages and its list of countries as they're written.
- A sum that's too large gives an error, and not a wrong figure. That takes a car worth some €90 million, or €9 billion a month in one bar, one model's parts or one offer's orders. So does an offer that prices a part under one unit or over 100 million, which none of the eight does.

## What the compiler checks

These stand behind the rule that no brush, filter or search for a supplier changes a verdict or a plan.

- The rules, the data, the conditions, the masthead, the timelines, the watchlist, the sourcing plan and a model's sheet can't read the brush or the filters, or call a view that does (package.stet). Only the supplier chart can read its search box.
- Only the timelines, the what-if sliders and the masthead can change the month or a what-if (package.stet, app.stet).
- The plan, its panel with the list by offer, and a sheet's offers can't read the picked suppliers (package.stet). Only that panel and those offers can change the plan, and only they and the masthead can move its switch (app.stet).
- Nothing saves the plan but Undo, and the one function that records a change for it (app.stet).

The lanes, the impact panel, the spending charts and the currency panel have to read the brush, and app.stet could pass on what they've read. So for what those show, the rule is only tested.

## What's only tested

`reference/` has a plain calculation of the rules, which shares only the data, its types and the wording of numbers with the page. The tests compare the page with it after each step of some fixed and some seeded random sessions, which cover all 24 months, what-ifs, brushes, filters, searches, picked suppliers, plans and every model's sheet. They also compare the rules with it on generated cars, and the cheapest plan under generated what-ifs and cushions. Those tests, and the views' own, are all that check these:

- That each view passes the rules the right models and conditions, and shows their answers.
- The agreement's percentages and countries, the currencies' effects, the shape of the parts tree, and the order of lists other than the lanes.
- Picking out the models whose margins the brush covers.
- That the warning is three months, how the question is worded for each mix of suppliers, and that it leaves out those abroad.
- The table of offers, and which of them a model takes after a tick or a search, including how the search breaks ties.
- The plan's totals, its margins with and without, the sum of the orders in "All offers", what a click on an offer would bring, and which models are named as under the cushion.
- That the lanes, the sheets and the plan's panel mark or name just the cars that are found to be exposed.
- What turns the switch on and off, that every view follows it, and that the plan's panel doesn't.
- Which offers say "Ending" or "if unticked".
- Saving the plan: a reload, damaged text, two tabs, and a browser that won't save.
- That Undo is given the saved plan and the switch, and that its answer is saved. Two tabs take turns in random sessions. A browser has no lock on its storage, so if they saved within a few milliseconds of each other, one change could still be lost.
- That no open tooltip keeps old figures, when the month, a what-if, the brush or another tab's plan changes.
- The assemblies' meters and the currencies' dots.
- The lengths of bars, stems and columns, in a few fixed states only, and the brush's gestures.
- That both stakes, the plan's two lists, the offers and the currencies' cards fit on a phone, that a sheet's close button stays in its corner, and that the slider's thumbs are under the band's edges.
- That no text is cut off at widths from 360 to 1,440 pixels, and that the keyboard can reach what the tooltips say.
- That nothing in a printout is covered, cut off or out of its column, at each paper's width. test/printout.py prints real PDFs, and checks that they need no "Background graphics". Where the pages break has only been looked at.

Other tests cover the wording of numbers, the reading of the rates, and what the page takes for granted about its data, such as that no supplier abroad has a declaration.

Touch has been tried only in Chromium's imitation of a phone. The band's edges are too narrow for a finger there, so use the slider, and a finger has no way to rest on a bar for its tooltip. Screen readers haven't been tried. The charts aren't drawn for high-contrast themes, in which their bars and dots vanish, though the figures beside them stay.

## The code

In site/src, `rules/` has the rules and their proofs, `data/` the made-up fleet and offers, `state/` what the analyst has chosen, `views/` the page, and `reference/` the plain calculation. That must never call the rules, or one slip would change both.

It uses Stet's look, data_table, tree_view, range_slider, dialog, tooltips and icons. It leaves out these parts:

- data_table, for the lanes, the bar charts and the short lists of cars and declarations. They're charts or two-line entries in a fixed order. The supplier table also has its own ticks, since the table's selection drops rows that a filter hides, and the watchlist has to set it. So do the offers, since the plan sets theirs.
- undo, since the plan's history has to check the saved plan at each step, and the proofs have to see those steps.
- panes and zoomable, since the layout reflows and the axis is fixed.
- combobox's MultiSelect, since suppliers are ticked in their chart, and shortcuts, tabs and toasts, which have no job here.
