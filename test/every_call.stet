// Makes every call that the package has, as a program that has added it would. slow/release.py
// releases this, so that it covers each claim that any caller's release could need. It checks only
// what README.md says to, so each call has to accept whatever member or level another call gave it.

must only panic explicitly

import ragged { Dimension, Id, Member, SplitReport, Weight }

fn explain(dimension: Dimension, id: Id) {
  require id.index < dimension.member_count()

  Console.print("{dimension.label(id)} is at level {dimension.level(id)}")
  Console.print("  stands for {dimension.stands_for(id)}, under {dimension.ancestors(id)}")
  if dimension.origin(id) is :combined(keys) { Console.print("  combines {keys}") }
  if dimension.is_placeholder(id) { Console.print("  is a placeholder") }
  if dimension.parent(id) is some(parent) { Console.print("  is in {dimension.label(parent)}") }
}

fn explain_shares(report: SplitReport, key: Str) {
  if report.total(key) is some(total) { Console.print("{key} has {total}") }
  for share in report.got(key) else [] { Console.print("  got {share.amount} from {share.key}") }
  for share in report.gave(key) else [] { Console.print("  gave {share.amount} to {share.key}") }
}

fn print_rows(report: SplitReport, level: Size) {
  require level < report.levels().size

  for row in report.rows(level) { Console.print("{row.label} = {row.amount}") }
  for row in report.rows(level, 100) { Console.print("{row.label} = {row.amount} hundred") }
}

fn print_all(dimension: Dimension, key: Str, amounts: [Int], weights: [Weight]) {
  if amounts.size != dimension.record_count() { return }
  Console.print("{dimension.member_count()} members")
  if dimension.find(key) is some(id) { explain(dimension, id) }
  for record in 0..dimension.record_count() {
    for id in dimension.path(record) { explain(dimension, id) }
  }

  report = dimension.split(amounts, weights)
  Console.print("{report.grand_total()} in all, or {report.grand_total(100)}")
  explain_shares(report, key)
  for level in 0..dimension.levels().size {
    print_rows(report, level)
    for id in dimension.members_at(level) { explain(dimension, id) }
    for id, _ in dimension.totals(level, amounts) { explain(dimension, id) }
    for record in 0..dimension.record_count() {
      explain(dimension, dimension.member_of(record, level))
    }
  }
}

fn main() {
  members = [
    Member { key: "Media", level: "Department" },
    Member { key: "Books", level: "Category", parents: ["Media"] },
    Member { key: "Toys", level: "Category" },
    Member { key: "Popup", level: "Product", parents: ["Books", "Toys"] },
  ]

  levels: List<Text> = ["Department", "Category", "Product"]
  print_all(
    ragged.even_out(levels, members, ["Popup", "Media"]),
    "Books",
    [1300, 250],
    [
      Weight { member: "Popup", parent: "Books", weight: 1 },
      Weight { member: "Popup", parent: "Toys", weight: 2 },
    ],
  )
}
