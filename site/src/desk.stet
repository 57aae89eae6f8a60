// The state of the desk. Nothing that a patron says is saved, or put in the address.
import ./rules/finder
import ./rules/needs { Needs }
import ./rules/patron { Patron }
import ./sample/borrowers { sample_library }
import ./sample/catalog { titled }

pub live library = sample_library()

var patron = Patron {
  loved: [titled("Circe"), titled("A Gentleman in Moscow")], gave_up: titled("Wolf Hall"),
}

pub live findings = finder.search(@library, @patron, Needs {}, [])
