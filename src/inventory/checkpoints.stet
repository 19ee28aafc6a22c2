// Saves checkpoints, makes them stale and drops them. src/checkpoints.stet has the jobs that do so.
part of inventory

pub fn Inventory.checkpoint_times(self) -> store.Times<Text> {
  @pallets.times(it => it.checkpoint_due)
}

pub fn Inventory.set_checkpoints(edit self, label: Str, wanted: Minute, edit assessor: Assessor) {
  claim @keeps_all(old self, except: [:soundness])

  // The new checkpoints are right only for the readings and tables that the assessor has.
  claim if (old self).is_sound((old assessor).facts())
      and (old assessor).final_before == old @final_before {
    @is_sound((old assessor).facts())
  }

  // Making more minutes final would bring a stale checkpoint back into use.
  until = if wanted > @final_before and @find_stale() is not none { @final_before } else { wanted }
  var pallet = @pallets.get(label) else panic("a pallet is never removed")
  exposures = assessor.assess(pallet, until).lots.map(lot => lot.exposure)

  // A lot that arrived after `until` has nothing final yet.
  spec was = pallet
  pallet.set_checkpoints(exposures.map(it => if it.until <= until { some(it) } else { none }))
  proof holds_outlast_edit(pallet, was)
  @pallets.put(label, pallet)
  @final_before = max(@final_before, until)
}

// Call this in any change that affects histories from `minute` on. If the server's clock has been
// set back, any checkpoint that has counted that minute becomes stale, and a job drops it later.
pub fn Inventory.reopen(edit self, minute: Minute) {
  claim @keeps_all(old self, except: []) and @has_same_rows(old self)
  claim @final_before == min(old @final_before, minute)

  @final_before = min(@final_before, minute)
}

// Returns a pallet that has a stale checkpoint, if any has.
pub fn Inventory.find_stale(self) -> Text? {
  claim if result is none {
    every label: Text {
      @pallets.row(label) is not some(pallet) or not pallet.has_checkpoint_after(@final_before)
    }
  }

  @pallets.all_by(it => it.checkpoints).after(@final_before).limit(1).keys().first()
}

pub fn Inventory.drop_stale(edit self, label: Str) {
  claim @keeps_all(old self, except: [])

  var pallet = @listed(label)
  spec was = pallet
  pallet.set_checkpoints(pallet.checkpoints_by(@final_before))
  proof holds_outlast_edit(pallet, was)
  @pallets.put(label, pallet)
}
