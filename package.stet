stet 56 sha384:658c0ceddce032c2ec93ad0d6c2df790ca35b82e3f3ce2910de0543e517042ed50e513aa28f6096ac7d51be6bb79e9c1

// The sites that the page may load from or send to. It checks each address against this as it runs (stet doc NEEDS, Pages).
limits site
  may connect to self

  // The rules, the data and the conditions can't read the brush or the filters, and nor can the
  // masthead, the timelines, the watchlist, the sourcing plan or a model's sheet.
  only site/src/state/filtering, site/src/views/brush, site/src/views/currencies, site/src/views/impact_panel, site/src/views/key, site/src/views/margins, site/src/views/nothing_to_show, site/src/views/supplier_chart may use site/src/state/brushing.stet
  only site/src/views/key, site/src/views/spending, site/src/views/supplier_chart may use site/src/state/filtering.stet

  // Those lines only limit direct use, so the views that they list mustn't be called from there either.
  only site/src/app may use site/src/views/currencies.stet, site/src/views/impact_panel.stet, site/src/views/key.stet, site/src/views/margins.stet, site/src/views/spending.stet, site/src/views/supplier_chart.stet
  only site/src/views/spending, site/src/views/supplier_chart may use site/src/views/nothing_to_show.stet
  only site/src/views/margins may use site/src/views/brush.stet

  // Any module may read the conditions, but only these three may change them, even by a new function.
  only site/src/views/masthead, site/src/views/timeline, site/src/views/what_ifs may use site/src/state/outlook.stet except site/src/state/outlook.under, site/src/state/outlook.lineup, site/src/state/outlook.month, site/src/state/outlook.month_index, site/src/state/outlook.what_if, site/src/state/outlook.is_supposing, site/src/state/outlook.shift_of

  // The plan, its panel and the offers can't read the picked suppliers, or call a view that does.
  only site/src/app, site/src/views/impact_panel, site/src/views/margins, site/src/views/model_sheet, site/src/views/parts_tree, site/src/views/supplier_chart, site/src/views/watchlist may use site/src/state/picking.stet
  only site/src/app, site/src/views/masthead, site/src/views/model_sheet may use site/src/views/masthead.stet, site/src/views/model_sheet.stet, site/src/views/parts_tree.stet, site/src/views/watchlist.stet

ui site/
