// The form of a sheet of results, which the screen explains and the server reads and writes.

pub const max_sheet_bytes = 1_000_000
pub const max_sheet_rows = 1_000

pub const too_large = "The sheet is over 1 MB. Import it in parts."

pub table Column | is_required: Bool {
  title          | true
  version        | true
  steps          | true
  inputs         | false
  kind           | false
  location       | false
  description    | false
  label          | false
  replaces       | false
  advised        | false
}
