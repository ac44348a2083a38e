# Reviews

## 9 January 2027, at 0b323f0

One bug, a small one. No verdict, margin, duty or plan was wrong, and no saved plan was lost.

### What was tried

The built page was driven in Chromium.

- 750 random steps were compared with a calculation written for this review, which reads only the page's data. They covered months, thresholds from 60% to 90%, currencies to ±20%, ticks, searches with each cushion, the switch and reloads. The lanes, the figures at the top, the suppliers' spend and stakes, the impact's duty and cars, a sheet's offers and both of the plan's lists all matched. The currency, country and component charts weren't compared.
- Saving: two tabs, a plan cleared in the other tab, damaged and deeply nested text, and 50,000 saved picks.
- Double clicks, ticking rival offers by keyboard, searching and opening a sheet while the months play, dragging the brush past its ends, and parting the slider's thumbs once they've met.
- Sorting the suppliers by each column, and searching them with accents, spaces and punctuation.
- A large plan at widths from 320 to 1,440 pixels, and on a phone in dark mode. No other browser or screen reader was tried.

### Bugs

**1. While the months play, a bar's tooltip shows another month's figures.**

- Input: open the page, click "Play the months", and rest the pointer on Japan in the Countries chart until the play ends in December 2026.
- Right answer: "Imported €25.7m · Rolled up €11.4m". README.md says that the tooltip is the bar's split in figures, and the row beside it has €25.7m foreign out of €37.1m.
- What it did: the tooltip said "Imported €16.9m · Rolled up €10.8m", which is March 2026's split, and named no month. It stayed wrong after the play ended, until the pointer left the row and came back. On the way, in July 2025, it said "Imported €16.3m" beside a whole spend of €7.0m.
- It also happens with the keyboard's focus on the row, where December had "Imported €16.3m · Rolled up €5.7m".

### For the owner to decide

None of these breaks a written rule, but each could mislead or cost an analyst.

- **"All offers" can show €0 at stake on a plan that avoids millions.** In December 2026, tick offers 1 and 2 for the Plover. Either is enough, so the line has €0, though losing both would bring back €4,274,400 of duty a month. Its note, "Each car's duty is counted once", is much like the supplier chart's, where the total is for losing them all at once. Should this one be too?
- **A plan that was made by hand can't be got back.** One click on "Find the cheapest plan", or on "Clear the plan" beside it, replaces the saved plan in every tab. Neither asks first, and there's no undo.
- **"First to fail" misses a failure between whole percentages,** as README.md says. In November 2025, with the threshold at 81%, it gives the pound as −14%, though Curlew Electric fails from +4.11% to +4.94%. At 75%, with no plan or what-if, steps of 0.05% found no such miss in any month.
- **"First to fail" reads as safe when every brushed model fails already.** Click "Failing", and all eight currencies say "None within ±20%".

## 9 January 2027, again, at f726206

One small bug, in printing. No figure on the screen was wrong. The code hasn't changed since the review above, so its findings still stand.

### What was tried

The built page was driven in Chromium, where the review above didn't look.

- 900 random steps were compared with a new calculation, which reads only the page's data. They covered months, thresholds, currencies, brushes, both filters, picked suppliers and found plans. All of these matched: the country and component charts with their bars' lengths, each bar's split, the currencies' moves, effects and "First to fail", the watchlist, the duty by month, and the impact's assemblies and imports.
- So did 300 sheets from those steps: their figures, margins by month, foreign parts, currencies, and every row of the opened parts tree.
- Ticking all 27 suppliers, a declared one with a lapsed one, a search that finds nothing, and clicks at the top and bottom of every lane.
- Double clicks and taps on a lane where the sheet's offers then appear, a sheet's slider let go outside it, and the keyboard's focus while rows reorder.
- A browser that refuses storage, and coming back by the Back button after another tab changed the plan.
- Scrolling an opened tree on a phone, larger text, the tables' labels from 320 to 1,300 pixels, forced colors, and printing to PDF. No other browser, screen reader or real phone was tried.

### Bugs

**1. Printed in portrait, the plan's figures have no labels, and aren't under their headings.**

- Input: open the Avocet Electric, tick offer 6, close the sheet, and print on A4 or Letter with the default settings.
- Right answer: €3,134,988 under "Orders" and €3,882,200 under "Duty at stake", or each with its label as on a phone. No rule mentions printing, but it's the page's only way to hand a plan to someone, and a reader can't tell which sum is which.
- What it did: both sums were printed bare in the "Offer" column, and the other four columns were empty. In "By model", "−10.93 +3.04" and "€695,091 €3,812,200 €3,117,109" were all under "Model". The currencies' table is crowded into its first column too.
- In landscape the columns are right. Either way, the "Every figure supposes" banner is printed over the foot of each page, and on A4 in landscape it hid the plan's total net saving.

### For the owner to decide

None of these breaks a written rule.

- **"Clear" and the cushion don't warn of an assembly that's about to tip.** In December 2026, find the cheapest plan with a cushion of 5. Only the Merlin is named as under it. Then move the krona by −4%. The Merlin still qualifies, but Merlin Electric, Curlew Electric and Plover Electric fall from between +5.70 and +7.27 to under −5, and owe €9.2m a month. With no plan, that move also sinks Plover Electric, which is "Clear" at +9.55 and outside the opening brush, so "First to fail" leaves it out. Its sheet does say "Fails at −4%". Should the lanes or the plan mark such cars?
- **The charts are blank in forced colors,** as in Windows' high contrast themes. The lanes' dots, the threshold's line, the bars, the months' columns and the legend's swatches all vanish, though the figures beside them stay. They're also left out of a print, unless backgrounds are turned on.
