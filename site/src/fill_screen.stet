// The first step, where the households say what they'd take and watch the cases fill.
import ./product_card { ProductCard }
import ./state

pub view FillScreen() {
  <div class="cards">
    for line in state.settled.lines key line.product.id { <ProductCard line={line}/> }
  </div>
}
