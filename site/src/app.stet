import ./state/inspecting
import ./state/outlook
import ./state/picking
import ./state/planning
import ./views/currencies { Currencies }
import ./views/impact_panel { ImpactPanel }
import ./views/key { Key }
import ./views/margins { Margins }
import ./views/masthead { Masthead }
import ./views/model_sheet { ModelSheet }
import ./views/offer_list { OfferList }
import ./views/plan_panel { PlanPanel }
import ./views/spending { Spending }
import ./views/supplier_chart { SupplierChart }
import ./views/terms { Terms }
import ./views/timeline { DutyTimeline, MarginTimeline }
import ./views/tips { Tips }
import ./views/watchlist { Watchlist }
import ./views/what_ifs { ShiftSlider, ThresholdSlider }

// Only their own controls change the month and the what-ifs, so no brush, filter or search can.
claim never uses outlook.show_month except [DutyTimeline, MarginTimeline]
claim never uses outlook.toggle_play except [DutyTimeline]
claim never uses outlook.set_shift except [ShiftSlider]
claim never uses outlook.set_threshold except [ThresholdSlider]
claim never uses outlook.reset_what_if except [Masthead]

// Nor does anything but its own controls change the plan or its switch.
claim never uses planning.toggle except [OfferList]
claim never uses planning.find_cheapest except [PlanPanel]
claim never uses planning.clear except [PlanPanel]
claim never uses planning.undo except [PlanPanel]
claim never uses planning.set_applied except [PlanPanel, Masthead]

// No change to the plan can go around the history that Undo works from.
claim never uses Storage.set except [planning.change_plan, planning.undo]

view Page() {
  <div class="app">
    <Masthead/>
    <main>
      <Key/>
      <div class="board">
        <Margins/>
        <SupplierChart/>
        if not picking.picked.is_empty() { <ImpactPanel/> }
        <Spending facet={:country} title="Countries"/>
        <Spending facet={:component} title="Components"/>
        <Currencies/>
        <Watchlist/>
        <PlanPanel/>
      </div>
      <Terms/>
    </main>
    if inspecting.opened is some(model) { <ModelSheet key={model.name} model={model}/> }
    <Tips/>
  </div>
}
