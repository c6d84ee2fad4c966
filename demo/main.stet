// Reports a shop's sales at each level of a ragged catalog.

import ragged { Dimension, Member, SplitReport, Weight }
import unicode

data Sale { item: Text, cents: Int }

const levels: List<Text> = ["Department", "Category", "Product"]

// The pop-up book is in two categories, and the gift card is in none.
const catalog: List<Member> = [
  Member { key: "Media", level: "Department" },
  Member { key: "Kids", level: "Department" },
  Member { key: "Books", level: "Category", parents: ["Media"] },
  Member { key: "Toys", level: "Category", parents: ["Kids"] },
  Member { key: "Atlas", level: "Product", parents: ["Books"] },
  Member { key: "Kite", level: "Product", parents: ["Toys"] },
  Member { key: "Pop-up book", level: "Product", parents: ["Books", "Toys"] },
  Member { key: "Gift card", level: "Product", parents: ["Media"] },
]

const sales: List<Sale> = [
  Sale { item: "Atlas", cents: 3020 },
  Sale { item: "Kite", cents: 1790 },
  Sale { item: "Pop-up book", cents: 1230 },
  Sale { item: "Gift card", cents: 2485 },
  Sale { item: "Kids", cents: 1510 },  // It was rung up against a whole department.
]

// In the split report, the pop-up book counts twice as much for Toys as for Books.
const weights: List<Weight> = [
  Weight { member: "Pop-up book", parent: "Books", weight: 1 },
  Weight { member: "Pop-up book", parent: "Toys", weight: 2 },
]

fn print_paths(dimension: Dimension) {
  var rows: List<List<Text>> = [levels]
  for record in 0..sales.size {
    rows.push(dimension.path(record).map(id => dimension.label(id)))
  }

  Console.print(unicode.format_table(rows, []))
}

fn print_totals(dimension: Dimension, level: Size) {
  totals = dimension.totals(level, sales.map(sale => sale.cents))
  var rows: List<List<Text>> = [[levels[level], "Cents"]]
  for id, total in totals { rows.push([dimension.label(id), "{total}"]) }
  rows.push(["Total", "{totals.values().sum()}"])
  Console.print(unicode.format_table(rows, [:left, :right]))
}

// Maps the categories back to the original ones, whose totals overlap and so don't add up.
fn print_original_categories(dimension: Dimension) {
  var originals = Map<Text, i128>()
  for id, total in dimension.totals(1, sales.map(sale => sale.cents)) {
    for key in dimension.stands_for(id) { originals.get_or_insert(key, 0) += total }
  }

  for key, total in originals { Console.print("Everything in {key}, shared or not: {total}") }
}

// The split report has no combined members, and still adds up, in any unit.
fn print_split(report: SplitReport, level: Size, unit: Int, unit_name: Str) {
  var rows: List<List<Text>> = [[levels[level], "Split {unit_name}"]]
  for row in report.rows(level, unit) { rows.push([row.label, "{row.amount}"]) }
  rows.push(["Total", "{report.grand_total(unit)}"])
  Console.print(unicode.format_table(rows, [:left, :right]))
}

fn print_explanation(report: SplitReport, key: Str) {
  got = report.got(key) else panic("{key} isn't in the catalog")
  gave = report.gave(key) else panic("{key} isn't in the catalog")
  for share in got { Console.print("{key} got {share.amount} from {share.key}") }
  for share in gave { Console.print("{key} gave {share.amount} to {share.key}") }
}

fn main() {
  dimension = ragged.even_out(levels, catalog, sales.map(sale => sale.item))
  print_paths(dimension)
  for level in 0..levels.size { print_totals(dimension, level) }
  print_original_categories(dimension)

  Console.print("")
  report = dimension.split(sales.map(sale => sale.cents), weights)
  for level in 0..levels.size { print_split(report, level, 1, "cents") }
  for level in 0..levels.size { print_split(report, level, 100, "dollars") }
  print_explanation(report, "Books")
  Console.print("Separate reports, such as two months', can round differently from one on both.")
}
