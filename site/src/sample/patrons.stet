// Some patrons to try the page with.
import ../rules/visit { Visit }
import ./catalog { titled }

pub table Example | label: Str             | first: Str          | second: Str                | dropped: Str {
  club            | "A book club regular"  | "Circe"             | "The Thursday Murder Club" | "Gone Girl"
  walker          | "A weekend walker"     | "H Is for Hawk"     | "Endurance"                | "Sapiens"
  commuter        | "A night-bus commuter" | "Project Hail Mary" | "Dead Lions"               | "Dune"
  romantic        | "A secret romantic"    | "Persuasion"        | "Rebecca"                  | "Outlander"
}

pub fn Example.visit(self) -> Visit {
  var visit = Visit()
  visit.name(:first, titled(@first))
  visit.name(:second, titled(@second))
  visit.name(:dropped, titled(@dropped))
  visit
}
