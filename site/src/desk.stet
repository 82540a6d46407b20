// The project that's open, and all that follows from it.
import storage
import ./rules/evidence { weigh }
import ./rules/layout { arrange }
import ./rules/project { Project, decode }
import ./rules/sample { sample }

live saved = storage.slot("project", sample(), from_text: decode)

pub live project: Project = @saved.value
pub live stemma = @project.stemma
live table = @project.table
pub live collation = @table.read() catch _ { panic("a table is read before it's saved") }
pub live evidence = weigh(@collation, @stemma)
pub live layout = arrange(@evidence.tree)
