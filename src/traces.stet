// What the drops and knocks did to one stripe. The finished cells can't say what made a hollow.
import ./flow
import ./tin { Tin, width }

// A hollow has to be this many cells deep to be a pit.
pub const pit_depth = 2

// A wet column that a drop struck, and how high it stood before.
pub data Dent { x: Int, height: Int }

pub data Traces {
  was_dripped_on: Bool = false,
  // Whether the tin was knocked while the stripe could still run.
  was_tipped: Bool = false,
  // Those that have been as deep as a pit ever since.
  dents: List<Dent> = [],
}

// Call this just before the drop lands. It digs deepest in the three columns under it.
pub fn Traces.note_drop(edit self, tin: Tin, middle: Int) {
  for x in middle - 1..=middle + 1 {
    if tin.columns[x].wet_count() > 0 {
      @was_dripped_on = true
      @dents.push(Dent { x, height: tin.height(x) })
    }
  }
}

pub fn Traces.note_knock(edit self, tin: Tin) {
  for x in 0..width {
    if flow.is_runny_on_top(tin, x) { @was_tipped = true }
  }
}

// Forgets the dents that the stripe's batter has run or been stirred back into.
pub fn Traces.forget_healed(edit self, tin: Tin, stripe: Int) {
  @dents.retain(dent => {
    column = tin.columns[dent.x]
    column.wet_count() == 0
      or column.cells.count(cell => cell.stripe <= stripe) <= dent.height - pit_depth
  })
}
