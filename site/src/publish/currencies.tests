// What a block shows when a column has several currencies.
import ../rules/questions { Question }
import ../samples { dataset_of }
import ./snapshots { shown }

const paid = Question { measure: "Paid", summary: :total }
const vendors = "Vendor,Paid\nA,€200\nB,$100\nC,$50\nD,25"

test "euros aren't added to dollars" {
  expect shown(dataset_of(vendors), paid)
    == "$175. Used 3 of 4 rows. Omitted 1 with Paid unreadable."
  expect shown(dataset_of(vendors.replace("C,$50\n", "")), paid)
    == "€225. Used 2 of 3 rows. Omitted 1 with Paid unreadable."
}
