// What a spending chart says when it has no bars.
import ../state/brushing

pub view NothingToShow() {
  <p class="nothing">
    if brushing.brushed.is_empty() {
      "No model is under the brush. Widen it to see some parts."
    } else {
      "The brushed models have no parts that match the filters."
    }
  </p>
}
