// What a block shows when a column has several currencies.
import ../rules/questions { Question }
import ../samples { dataset_of, dataset_with_roles }
import ../table/guesses
import ../table/roles { Role }
import ../table/tables
import ./helpers { outcome_text }

const paid = Question { measure: "Paid", summary: :total }
const vendors = "Vendor,Paid\nA,€200\nB,$100\nC,$50\nD,25"

test "euros aren't added to dollars" {
  expect outcome_text(dataset_of(vendors), paid)
    == "$175. Used 3 of 4 rows. Omitted 1 with Paid unreadable."
  expect outcome_text(dataset_of(vendors.replace("C,$50\n", "")), paid)
    == "€225. Used 2 of 3 rows. Omitted 1 with Paid unreadable."
}

table Sign | text: Str {
  plain    | ""
  dollar   | "$"
  euro     | "€"
  pound    | "£"
  yen      | "¥"
}

type Price = Int where 1 <= it <= 9

// The sign that no other is commoner than, and that comes first of those.
fn currency_of(signs: [Sign]) -> Sign {
  written = signs.filter(sign => sign != :plain)
  written.first_where(
    sign => Sign.all.all(
      other => written.count(it => it == other) <= written.count(it => it == sign)
    )
  ) else Sign.plain
}

// A guess looks only at the top of a column, and a saved page may have another month's sign.
test "a figure has only its column's own currency in it, and goes out under that sign" (
  first: (Sign, Price),
  rest: List<(Sign, Price)>,
  starts_late: Bool,
  saved: Sign,
) {
  cells = List.filled(if starts_late { 201 } else { 0 }, (Sign.plain, Price(1))) + [first] + rest
  lines = cells.map(((sign, price)) => "{sign.text}{price},1,{price}")
  text = "Paid,Orders,Each\n{lines.join("\n")}"
  currency = currency_of(cells.map(cell => cell.0))
  kept = cells.filter(cell => cell.0 == :plain or cell.0 == currency)

  rate = Role { kind: :rate, numerator: "Paid", denominator: "Orders", per: :one }
  dataset = if saved == :plain or currency == :plain {
    dataset_with_roles(text, [("Each", rate)])
  } else {
    dataset_with_roles(text, [("Each", rate), ("Paid", Role { kind: :count, unit: saved.text })])
  }

  tally = "Used {kept.size} of {cells.size} row"
  total = kept.sum(cell => Int(cell.1)).with_commas()
  expect outcome_text(dataset, paid).starts_with("{currency.text}{total}. {tally}")
  expect outcome_text(dataset, Question { measure: "Each", summary: :combined }).contains(tally)
  expect guesses.check_rate(tables.read_table(text), "Each", rate) == (kept.size, kept.size)
}
