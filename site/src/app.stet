import widgets/tooltips { Tooltips }
import ./views/margins { Margins }
import ./views/masthead { Masthead }
import ./views/spending { Key, Spending }
import ./views/supplier_chart { SupplierChart }

view Page() {
  <div class="app">
    <Masthead/>
    <main>
      <Key/>
      <div class="board">
        <Margins/>
        <SupplierChart/>
        <Spending facet={:country} title="Countries"/>
        <Spending facet={:component} title="Components"/>
      </div>
    </main>
    <Tooltips/>
  </div>
}
