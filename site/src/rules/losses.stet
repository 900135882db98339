// Refuses a block if a setting that governs it depends on a column that has vanished.
import ../table/datasets { Dataset }
import ../table/fields { Field }
import ./refusals { Refusal }

// This governs every block.
pub spec fn has_lost_totals(dataset: Dataset) -> Bool {
  any _, role in dataset.absent { not role.totals.is_empty() }
}

// These govern the blocks that use a snapshot.
pub spec fn has_lost_setting(dataset: Dataset, field: Field) -> Bool {
  spec has_lost_time = any _, role in dataset.absent { role.is_called_time() }
  field.role.kind == :snapshot
    and (has_lost_time or field.role.level_of.any(name => not dataset.has(name)))
}

pub fn of_totals(dataset: Dataset) -> Refusal? {
  claim (result is not none) == has_lost_totals(dataset)

  for name, role in dataset.absent {
    if not role.totals.is_empty() { return :setting_lost(name, :totals) }
  }

  none
}

pub fn of_snapshot(dataset: Dataset, field: Field) -> Refusal? {
  claim (result is not none) == has_lost_setting(dataset, field)

  if field.role.kind != :snapshot { return none }
  for name, role in dataset.absent {
    if role.is_called_time() { return :setting_lost(name, :time) }
  }

  column = try field.role.level_of.first_where(name => not dataset.has(name))
  :setting_lost(column, :level(field.name))
}
