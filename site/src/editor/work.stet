// The table and the draft that the editor is working on, and what's worked out from them.
import ../example/example
import ../publish/reports { Outcome }
import ../table/datasets
import ../table/tables

var source: Text = example.november
pub var draft = example.draft()

live table = tables.read_table(@source) catch _ { tables.Table { row_count: 0, columns: [] } }
pub live dataset = datasets.read_dataset(@table, @draft.roles)

// Each block's outcome, by its id.
pub live outcomes = Map.of(@draft.blocks, it => (it.id, reports.outcome_of(@dataset, it.content)))
