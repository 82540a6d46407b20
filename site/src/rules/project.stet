// All that a scholar's work consists of, as it's saved in the browser and in a file.
import json { Json }
import ./collation { Collation }
import ./stemma { Stemma }
import ./table_text { TableCheck }

// The table is kept just as it was given, and is read again each time that the project is opened.
pub data Table is Json { text: Text, is_turned: Bool = false, is_loose: Bool = false }

pub fn Table.read(self) -> Collation {
  table_text.read(@text, is_turned: @is_turned, is_loose: @is_loose)
}

pub fn Table.check(self) -> TableCheck {
  table_text.check(@text, is_turned: @is_turned, is_loose: @is_loose)
}

pub data Project is Json { title: Text, table: Table, stemma: Stemma }

// Returns none unless the table can be read, and the tree has just its manuscripts.
pub fn decode(text: Str) -> Project? {
  claim if result is some(project) {
    json.try_decode<Project>(text) == project
      and project.table.read() returns collation
      and project.stemma.fits(collation.manuscripts)
  }

  project = try json.try_decode<Project>(text)
  collation = project.table.read() catch _ { return none }
  if project.stemma.fits(collation.manuscripts) { project } else { none }
}
