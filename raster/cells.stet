// What claims mean by a cell. None of this is compiled.

pub spec data Cell { column: Int, row: Int }
