import browser
import ../desk

const signs = "ε δ α λ ≤ ≥ ≠ ∈ ⊆ → ∞ ∑ ² ₀ ₁ ₂ ℕ ℤ ℚ ℝ ∎"

// Types a sign in place of the selection, as a key would.
fn insert(sign: Str) {
  field = document.get_element_by_id("source")?.as<HTMLTextAreaElement>() else return
  before = String.slice(desk.text, 0, field.selection_start) + sign
  desk.write(before + String.slice(desk.text, field.selection_end, field.text_length))
  desk.go_to(before.size)
}

// The signs that a keyboard lacks.
pub view SignBar() {
  <div class="signs" role="group" aria-label="Signs">
    for sign in signs.words().list() {
      <button class="ghost small" aria-label="Insert {sign}" on.click={insert(sign)}>{sign}</button>
    }
  </div>
}
