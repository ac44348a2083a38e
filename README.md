# Regional Content Margins

A carmaker's dashboard that shows how close each of 17 models is to losing its tariff preference, and which parts and currencies put it there. The agreement, the carmaker, its suppliers and the exchange rates are all made up. It runs in the browser with no server, and saves nothing.

It's written in Stet, whose pages are experimental, and it has been tried only in Chromium.

    stet run --watch    # serves it at http://127.0.0.1:8080, and needs Node 22.15 or later
    stet prove          # proves the claims
    stet test           # runs the tests, most of the page's in Chromium
    stet release        # writes the site to site/dist

## Using it

- **Brush the models** by dragging across the lanes, or with the slider or the presets. The supplier, country, component and currency charts follow. Click a country or a component to narrow the spending further.
- **Click a supplier** to see which assemblies and cars would fail without its declaration, and the duty at stake. Hollow dots show where each model would land. Tick several to lose them together. If none of them has a declaration, you see what getting one would save.
- **Click a model** for its parts tree, its margin by month, and the parts and currencies that cost it points.
- **Choose or play the month,** at the top. Under Currencies, try other rates or another threshold.

Try Vistula Cells, which holds up five batteries. Then move the yen by 1%, and watch the Heron Van.

## The rules

1. A part is regional only if it's made in the region and its supplier has a declaration that's valid that month. Any other part is foreign.
2. An assembly that's at least 60% regional counts as wholly regional, at every level of the tree. One that isn't still adds what it has.
3. A car qualifies if it's at least 75% regional. That uses the whole car and unrounded values, whatever the charts are filtered by.
4. Each part's cost counts once.
5. A car that fails pays 10% of its value, to the nearest euro. Duty at stake is the duty on cars that qualify now and then wouldn't, with each car counted once.

The brief left these open, so they were decided here:

- A car's value is the cost of its parts at the month's rates, with no labor or profit. Prices and monthly volumes don't change.
- A declaration covers all of a supplier's regional parts, for whole months. One that hasn't begun yet is ignored, so a declaration is listed as ending even if the next is already in the data.
- The supplier chart's stakes are for the brushed models. The impact panel, the watchlist and the figures at the top are for the whole fleet.
- A currency's effect is found by putting it alone back to its January 2025 rate. The effects don't add up, since several can tip the same assembly.

## What's proved

These hold for every tree of parts, set of rates and list of declarations. A sum that's too large for 64 bits panics instead, which takes a car worth some €90 million, or a chart's bar of €9 billion.

- A supplier counts as declared in just the months that its declarations cover, and each rate is the published one times its what-if, exactly (`scenario`).
- A car's content and verdict follow rules 1 to 3 with no rounding. The margin that's worked out for showing is negative exactly when the car fails (`content`).
- A car's value is the sum of its parts' costs, once each. Losing declarations never makes a car qualify, and a car with none never does (`guarantees`).
- Duty follows rule 5, and the duty at stake for any suppliers is exactly what the bill would rise by without them (`duty`, `guarantees`).
- The cars, and the names of the assemblies, that are found to fall are just those that qualify before and not after (`impact`).
- The lines behind the charts have each part once, and add up to the same value and regional value as the car's verdict used. A chart's bars add up to the lines that it's given (`ledger`, `breakdown`).

## What's only tested

- All that's drawn, and that each view passes the rules the right models and conditions. So it's tested, and not proved, that filters leave the verdicts alone. The page tests read back figures, lists and the positions of marks, and compare them with answers that were worked out separately with exact fractions.
- Which bar a line goes in, the filters, the order of lists, and the wording of numbers.
- The currencies' effects and tipping points, the watchlist, the brush's gestures and the reading of the rates.

Touch and screen readers haven't been tried.

## The code

In site/src, `rules/` has the rules and their proofs, `data/` the made-up fleet, `state/` what the analyst has chosen, and `views/` the page.

It uses Stet's look, data_table, tree_view, range_slider, dialog, tooltips and icons. It leaves out these parts:

- data_table, for the lanes, the bar charts and the short lists of cars and declarations. They're charts or two-line entries in a fixed order. The supplier table also has its own ticks, since the table's selection drops rows that a filter hides, and the watchlist has to set it.
- panes and zoomable, since the layout reflows and the axis is fixed.
- combobox's MultiSelect, since suppliers are ticked in their chart, and shortcuts, tabs and toasts, which have no job here.
