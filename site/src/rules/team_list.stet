// Reads a manager's team list, which has a name and a company on each line.
import csv
import ./cutting { cut_lines }
import ./learner { is_guest_name, longest_name }
import ./lines { Line }
import ./names { Name }
import ./separator { separator_of }

const separators: List<csv.Separator> = ['\t', ',', ';']

pub data Listed { name: Name, company: Name }
pub data Skipped { key line: Int, reason: Text }
pub data TeamList { people: List<Listed> = [], skipped: List<Skipped> = [] }

pub fn read(text: Str, companies: [Name]) -> TeamList {
  // A list never brings in a Guest, or anyone whom Team wouldn't show.
  claim every person in result.people {
    person.name.key != ""
      and person.name.key != "guest"
      and person.name.text.char_count() <= 40
      and companies.has(person.company)
  }

  // A name may hold a comma or a semicolon, and two columns give a guess little to go by. So the
  // separator is the one that finds the most people.
  var best = read_with(separator_of(text), text, companies)
  for separator in separators {
    list = read_with(separator, text, companies)
    if list.people.size > best.people.size { best = list }
  }

  best
}

fn read_with(separator: csv.Separator, text: Str, companies: [Name]) -> TeamList {
  lines = cut_lines(text, separator) catch e {
    reason = "The list can't be read, because {e.kind.message()}."
    return TeamList { skipped: [Skipped { line: e.line, reason }] }
  }

  var list = TeamList {}
  for line in lines {
    person = read_line(line, companies) catch skipped {
      list.skipped.push(skipped)
      continue
    }

    list.people.push(person)
  }

  list
}

// A spreadsheet may have further columns, such as one of addresses, which are left out.
fn read_line(line: Line, companies: [Name]) -> Listed {
  (name, typed_company) = (Name(line.cells.get(0) else ""), Name(line.cells.get(1) else ""))
  if name.key == "" { fail skip(line, "It has no name.") }
  if name.text.char_count() > longest_name {
    fail skip(line, "The name is longer than {longest_name} characters.")
  }

  if is_guest_name(name) {
    fail skip(line, "Anyone could be “Guest”, so give their own name.")
  }

  if typed_company.key == "" { fail skip(line, "It has no company.") }
  company = companies.first_where(known => known.same_as(typed_company))
    else fail skip(line, "“{typed_company.text}” isn't a company in the table.")
  Listed { name, company }
}

fn skip(line: Line, reason: Str) -> Skipped { Skipped { line: line.number, reason } }
