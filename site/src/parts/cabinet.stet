// The picture of the pantry.
import ../rules/pantry { Cupboard, Pantry, Snack }

// `lit` cupboards are picked out from the rest. The children are laid over the same grid.
pub view Cabinet(pantry: Pantry, lit: [Cupboard] = [], children: view() = view() {}) {
  <div class="cabinet">
    <div class="shelves">
      <div class="picture" role="img" aria-label={describe(pantry)}>
        for cupboard in Cupboard.all key cupboard {
          <div
            class="cupboard paint-{cupboard.name}"
            class.dim={not lit.is_empty() and not lit.has(cupboard)}
            class.locked={pantry.is_locked(cupboard)}
            style.--row={cupboard.row}
            style.--column={cupboard.column}
          >
            <span class="label">{cupboard.label}</span>
          </div>
        }
        for snack in Snack.all key snack {
          <ShelvedSnack snack={snack} at={pantry.cupboard_of(snack)}/>
        }
      </div>
      children()
    </div>
  </div>
}

// A snack is one element all night, so that it slides when it's moved and flies off when it's
// stolen.
view ShelvedSnack(snack: Snack, at: Cupboard?) {
  <span
    class="snack"
    class.stolen={at is none}
    style.--row={at?.row else -1}
    style.--column={at?.column else 1}
  >
    {snack.emoji}
  </span>
}

fn describe(pantry: Pantry) -> Text {
  parts = Cupboard.all.map(cupboard => {
    lock = if pantry.is_locked(cupboard) { ", locked" } else { "" }
    "{cupboard.label}: {pantry.snack_in(cupboard)?.name else "empty"}{lock}"
  })

  parts.join(". ")
}
