// The wholesaler's products, and the form for one of them.
import fields
import icons { Icon }
import router
import extra/data_table { column }
import widgets/dialog
import ./editing
import ./lost_typing
import ./parts { one_page }
import ./rules/cases { CaseSize }
import ./rules/changes { Change }
import ./rules/club { Listing, Name, Product, Unit, max_name_length }
import ./rules/numbers { price_advice, read_count, read_price }
import ./state
import ./words { price, quantity, unit_price }

data CatalogRow { product: Product }
CatalogRow is fields.Fields

const columns = [
  column("product.listing.name", "Product", cell_class: "wrap"),
  column("product.listing.case_size", "A case holds"),
  column("product.listing.case_price", "A case costs"),
  data_table.actions_column("Edit"),
]

pub view Catalog() {
  var query = one_page
  var is_adding = false
  var editing: Product? = none
  live rows = state.club.products.map(product => CatalogRow { product })
  live table =
    data_table.table(@rows, row => "{row.product.id}", columns, @query, on.query: @query = value)

  <section class="card stack">
    <h3>"Products"</h3>
    if state.is_placed {
      <p class="muted">"The order has been placed. Reopen it to change these."</p>
    }
    <data_table.Table
      table={@table}
      label="Products"
      empty="Add what your wholesaler sells by the case."
    >
      view cell(row, field) {
        listing = row.product.listing
        match field {
          "product.listing.name" => "{listing.name}"
          "product.listing.case_size" => "{quantity(listing.case_size, listing.unit)}"
          "product.listing.case_price" => "{price(listing.case_price)}"
          else => <button
            class="ghost icon small"
            aria-label="Edit {listing.name}"
            disabled={state.is_placed}
            on.click={@editing = row.product}
          >
            <Icon name={icons.pencil}/>
          </button>
        }
      }
    </data_table.Table>
    <div>
      <button disabled={state.is_placed} on.click={@is_adding = true}>"Add product"</button>
    </div>
    if @is_adding or @editing is not none {
      <ProductForm
        key={@editing?.id}
        product={@editing}
        on.close={(@is_adding, @editing) = (false, none)}
      />
    }
  </section>
}

view ProductForm(product: Product?, on.close) {
  var typed_name: Text = product?.listing.name else ""
  var unit = product?.listing.unit else Unit.kg
  var typed_size = product.map(it => "{it.listing.case_size}") else ""
  var typed_price = product.map(it => "{it.listing.case_price}") else ""
  var problem: Text? = none
  live draft = listing_of(@typed_name, @unit, @typed_size, @typed_price)
  live typed = (@typed_name, @unit, @typed_size, @typed_price)
  var untouched = @typed

  task guard_typing {
    run while @typed != @untouched

    await router.ask_before_leaving("Leave without saving this product?")
  }

  fn finish(change: Change) {
    @problem = editing.attempt(change).map(it => "{it.message}")
    if @problem is none { on.close() }
  }

  fn submit() {
    listing = @draft else {
      @problem = mistake_in(@typed_size, @typed_price)
        else "Fill in the name, the size of a case and its price."
      return
    }

    finish(
      if product is some(old_product) {
        :edit_product(old_product.id, old_product.listing, listing)
      } else {
        :add_product(listing)
      }
    )
  }

  // Escape does this, and so does a phone's Back button, which can't be asked about.
  fn abandon() {
    if @typed != @untouched {
      name = product.map(it => "Your edit of {it.listing.name}") else "The new product"
      lost_typing.report(name, "{name} wasn't saved.")
    }

    on.close()
  }

  // A stray click outside doesn't close this, so it can't lose a half-filled form.
  <dialog.AlertDialog aria-label="Product" on.close={abandon()}>
    <h2>
      if product is none { "New product" } else { "Edit product" }
    </h2>
    <form on.submit={submit()}>
      <label>"Name" <input autofocus maxlength={max_name_length} value={edit @typed_name}/></label>
      <label>
        "Shared out by the"
        <select value={edit @unit}>
          for choice in Unit.all { <option value={choice.name}>{choice.one}</option> }
        </select>
      </label>
      if product is some(existing) and @unit != existing.listing.unit and is_asked_for(existing) {
        <p class="danger" role="status">
          "Households have asked for this in {existing.listing.unit.many}. Their numbers stay the same, and will mean {@unit.many}."
        </p>
      }
      <label>
        "How many {@unit.many} in a case" <input inputmode="numeric" value={edit @typed_size}/>
      </label>
      <label>"Price of a case" <input inputmode="decimal" value={edit @typed_price}/></label>
      if @draft is some(listing) {
        <p class="muted">"That's {unit_price(listing, listing.case_price)}."</p>
      }
      if @problem is some(message) { <p class="danger" role="alert">{message}</p> }
      <footer>
        <button class="primary">"Save"</button>
        <button type="button" on.click={on.close()}>"Cancel"</button>
        if product is some(existing) {
          <button
            type="button"
            class="ghost danger end"
            on.click={finish(:remove_product(existing.id))}
          >
            "Remove product"
          </button>
        }
      </footer>
    </form>
  </dialog.AlertDialog>
}

fn is_asked_for(product: Product) -> Bool { state.club.asks_for(product.id).any(it => it.most > 0) }

fn listing_of(name: Str, unit: Unit, size: Str, case_price: Str) -> Listing? {
  Listing {
    name: try Name.of(name.trim()),
    unit,
    case_size: try read_size(size),
    case_price: try read_price(case_price, state.club.currency),
  }
}

fn read_size(typed: Str) -> CaseSize? { CaseSize.of(try read_count(typed)) }

fn mistake_in(size: Str, case_price: Str) -> Text? {
  if not size.is_blank() and read_size(size) is none {
    return "Check the size of a case. It takes a whole number from 1 to 999."
  }

  if not case_price.is_blank() and read_price(case_price, state.club.currency) is none {
    return "Check the price of a case. {price_advice(state.club.currency)}"
  }

  none
}
