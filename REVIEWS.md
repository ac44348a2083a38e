# Reviews

## 9 January 2027, at 0b323f0

One bug, a small one. No verdict, margin, duty or plan was wrong, and no saved plan was lost.

### What was tried

The built page was driven in Chromium.

- 750 random steps were compared with a calculation written for this review, which reads only the page's data. They covered months, thresholds from 60% to 90%, currencies to ±20%, ticks, searches with each cushion, the switch and reloads. The lanes, the figures at the top, the suppliers' spend and stakes, the impact's duty and cars, a sheet's offers and both of the plan's lists all matched. The currency, country and component charts weren't compared.
- Saving: two tabs, a plan cleared in the other tab, damaged and deeply nested text, and 50,000 saved picks.
- Double clicks, ticking rival offers by keyboard, searching and opening a sheet while the months play, dragging the brush past its ends, and parting the slider's thumbs once they've met.
- Sorting the suppliers by each column, and searching them with accents, spaces and punctuation.
- A large plan at widths from 320 to 1,440 pixels, and on a phone in dark mode. No other browser or screen reader was tried.

### Bugs

**1. While the months play, a bar's tooltip shows another month's figures.**

- Input: open the page, click "Play the months", and rest the pointer on Japan in the Countries chart until the play ends in December 2026.
- Right answer: "Imported €25.7m · Rolled up €11.4m". README.md says that the tooltip is the bar's split in figures, and the row beside it has €25.7m foreign out of €37.1m.
- What it did: the tooltip said "Imported €16.9m · Rolled up €10.8m", which is March 2026's split, and named no month. It stayed wrong after the play ended, until the pointer left the row and came back. On the way, in July 2025, it said "Imported €16.3m" beside a whole spend of €7.0m.
- It also happens with the keyboard's focus on the row, where December had "Imported €16.3m · Rolled up €5.7m".

### For the owner to decide

None of these breaks a written rule, but each could mislead or cost an analyst.

- **"All offers" can show €0 at stake on a plan that avoids millions.** In December 2026, tick offers 1 and 2 for the Plover. Either is enough, so the line has €0, though losing both would bring back €4,274,400 of duty a month. Its note, "Each car's duty is counted once", is much like the supplier chart's, where the total is for losing them all at once. Should this one be too?
- **A plan that was made by hand can't be got back.** One click on "Find the cheapest plan", or on "Clear the plan" beside it, replaces the saved plan in every tab. Neither asks first, and there's no undo.
- **"First to fail" misses a failure between whole percentages,** as README.md says. In November 2025, with the threshold at 81%, it gives the pound as −14%, though Curlew Electric fails from +4.11% to +4.94%. At 75%, with no plan or what-if, steps of 0.05% found no such miss in any month.
- **"First to fail" reads as safe when every brushed model fails already.** Click "Failing", and all eight currencies say "None within ±20%".
