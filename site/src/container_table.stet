// A table whose search finds a container's number whatever its spaces and hyphens.
import fields
import format { Flat }
import text_search
import extra/data_table { Column, Query }
import ../../share/spelling { without_gaps }

// A data table only finds a word that's in a row's text. So each row also carries its plain number,
// and those words of the search that spell some of it.
data Searchable<T> { row: Flat<T>, spellings: Text }

Searchable<T: fields.Fields> is fields.Fields

// `number_field` is the field of the column that shows a row's number, and `number_of` reads it.
pub view ContainerTable<T: fields.Fields + Owned + Copy>(
  rows: List<T>,
  id_of: fn(T) -> Text,
  number_field: Str,
  number_of: fn(T) -> Text,
  columns: List<Column>,
  default_sort: Str,
  label: Str,
  cell: view(T, Text),
  empty: Str = "",
  page_size: Int = 25,
) {
  var query = Query { page_size }

  // Only a search with a hyphen changes the rows, so the others cost nothing more.
  live hyphenated = if @query.search.has('-') { @query.search } else { "" }
  live searchable = with_spellings(rows, number_of, @hyphenated)
  live table = data_table.table(
    @searchable,
    it => id_of(it.row.value),
    searching_spellings(columns, number_field),
    @query,
    default_sort: default_sort,
    on.query: @query = value,
  )

  <data_table.DataTable table={@table} label={label} empty={empty}>
    view cell(it, field) { cell(it.row.value, field) }
  </data_table.DataTable>
}

fn searching_spellings(take columns: List<Column>, number_field: Str) -> List<Column> {
  at = columns.find_where(it => it.field == number_field) else panic("no column has that field")
  columns[at].also_shows.push("spellings")
  columns
}

fn with_spellings<T: Owned + Copy>(
  rows: [T],
  number_of: fn(T) -> Text,
  search: Str,
) -> List<Searchable<T>> {
  whole = plain(search)
  pieces = Query { search }.search_words().map(word => (word, plain(word)))
  rows.map(row => {
    number = plain(number_of(row))
    var spellings = copy number
    for (word, piece) in pieces {
      // A word like -30 is an amount, unless the search has the whole number.
      if number.contains(piece) and (not word.starts_with("-") or whole.contains(number)) {
        spellings.add(" {word}")
      }
    }

    Searchable { row: Flat(row), spellings }
  })
}

fn plain(text: Str) -> Text { without_gaps(text_search.fold(text)) }
