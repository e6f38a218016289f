// The boxes in which one household says how much of one product it would take.
import icons { Icon }
import ./editing
import ./lost_typing
import ./rules/ask { no_ask }
import ./rules/club { Household }
import ./rules/lines { Line }
import ./rules/typed_ask { TypedAsk, as_typed }
import ./state
import ./words { price, quantity }

pub view AskFields(household: Household, position: Size, line: Line) {
  live saved = household.ask_for(line.product.id)
  var typed = as_typed(@saved)

  // The ask that the boxes had before anything was typed in them.
  var followed = @saved
  live box = "{line.product.listing.name} for {household.name}"
  live notice: Text? = match @typed.problem() {
    some(problem) => "{@box} wasn't saved. {problem.message}"
    none => if @typed.says(@followed) { none } else { "{@box} wasn't saved." }
  }

  // The line that says "Not saved" goes with the boxes, so a notice takes its place.
  live guard = lost_typing.guard(@box, () => @notice)

  // The boxes follow an ask that's changed elsewhere, as by Undo.
  task follow_saved {
    restart on @saved

    if not @typed.says(@saved) {
      if @notice is some(text) { lost_typing.report(@box, text) }
      @typed = as_typed(@saved)
    }

    @followed = @saved
  }

  fn save() {
    asked = @typed.to_ask() catch _ { return }
    editing.make(:set_ask(household.id, line.product.id, asked))
  }

  fn clear() {
    @typed = TypedAsk {}
    save()
  }

  name = line.product.listing.name
  can_ask_again = state.is_placed and line.delivery.arrived > 0

  <div class="ask color-{household.color}" role="group" aria-label="{name} for {household.name}">
    <AmountField label="Wants" product={name} text={edit @typed.want} hint="" on.save={save()}/>
    <AmountField
      label="At least"
      product={name}
      text={edit @typed.least}
      hint={@typed.want}
      on.save={save()}
    />
    <AmountField
      label="At most"
      product={name}
      text={edit @typed.most}
      hint={@typed.want}
      on.save={save()}
    />
    <button
      class="ghost icon"
      aria-label="Clear {name}"
      data-tip="Take none"
      disabled={@typed == TypedAsk {}}
      on.click={clear()}
    >
      <Icon name={icons.x}/>
    </button>
    <p class="result" aria-live="polite">
      if @typed.problem() is some(problem) {
        <span class="danger">"Not saved. {problem.message}"</span>
      } else if not @typed.says(@saved) {
        "Press Enter or leave the box to save."
      } else if line.units[position] > 0 {
        "{household.name} gets "
        <strong>{quantity(line.units[position], line.product.listing.unit)}</strong>
        " for {price(line.costs[position])}."
      } else if @saved == no_ask {
        <span class="muted">"{household.name} hasn't asked for any."</span>
      } else if line.delivery.left_out.has(household.id) and can_ask_again {
        "{household.name} was left out of the order. "
        <button class="link" aria-label="Ask again for {name}" on.click={save()}>
          "Ask again"
        </button>
      } else {
        "{household.name} gets none, as things stand."
      }
    </p>
  </div>
}

view AmountField(label: Str, product: Str, edit text: Text, hint: Str, on.save) {
  <label>
    {label}
    <input
      inputmode="numeric"
      autocomplete="off"
      aria-label="{label}: {product}"
      placeholder={hint}
      value={edit @text}
      on.change={on.save()}
    />
  </label>
}
