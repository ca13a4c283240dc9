// Fills the blank cells of a small survey, and prints it with a * on each borrowed value.

import csv
import hotdeck { Outcome, Value }
import unicode

const survey: Str = embed "survey.csv"

// The survey's columns.
const name = 0
const region = 1
const town = 2
const age = 3
const hours = 4
const income = 5

const groupings: List<List<Size>> = [[region, town], [region], []]
const grouping_names: List<Text> = ["same town", "same region", "anywhere"]

data NotANumber { cell: Text }

fn read_cell(column: Size, cell: Str) -> Value? {
  if cell.is_blank() { return none }
  if column < age { return :text(cell) }
  :number(cell.to_float() else fail NotANumber { cell })
}

// If the record's age is itself a gap, all donors are equally near.
fn years_apart(record: [Value?], donor: [Value]) -> F64 {
  if record.get(age) is some(some(:number(a))) and donor.get(age) is some(:number(b)) {
    (a - b).abs()
  } else {
    0
  }
}

fn no_child_works(person: [Value]) -> Bool {
  is_child = person.get(age) is some(:number(years)) and years < 16
  not is_child or (person.get(hours) == :number(0) and person.get(income) == :number(0))
}

// A record's cells, and then a remark.
fn report_row(outcome: Outcome, names: [Text]) -> List<Text> {
  match outcome {
    :complete(values) => values.map(value => "{value}")
    :filled(filled) => {
      var row = List<Text>()
      for column, value in filled.values {
        row.push(if filled.is_borrowed[column] { "{value}*" } else { "{value}" })
      }

      row + ["from {names[filled.donor]} ({grouping_names[filled.level]})"]
    }
    :unfilled(unfilled) =>
      unfilled.values.map(value => "{value else :text("?")}") + ["{unfilled.reason}"]
  }
}

fn main() {
  var rows = csv.rows(survey, ',')
  header = rows.remove(0)
  records = rows.map(row => List.filled_by(row.size, column => read_cell(column, row[column])))

  outcomes = hotdeck.fill(records, years_apart, no_child_works, groupings, :at_most(1))

  names = rows.map(row => row[name])
  report = [header] + outcomes.map(outcome => report_row(outcome, names))
  Console.print(unicode.format_table(report, []).trim_end())
}
