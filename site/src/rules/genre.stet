// The kinds of book, and where each is shelved. Nonfiction has no prefix, since it's shelved by its
// Dewey number.
pub table Genre | label: Str             | prefix: Str? {
  literary      | "Literary fiction"     | "FIC"
  contemporary  | "Contemporary fiction" | "FIC"
  historical    | "Historical fiction"   | "FIC"
  classic       | "Classic"              | "FIC"
  horror        | "Gothic and horror"    | "FIC"
  romance       | "Romance"              | "ROM"
  cozy          | "Gentle mystery"       | "MYS"
  crime         | "Crime"                | "MYS"
  thriller      | "Thriller"             | "MYS"
  fantasy       | "Fantasy"              | "SFF"
  speculative   | "Science fiction"      | "SFF"
  memoir        | "Memoir"               | "BIO"
  history       | "History"              | none
  science       | "Science and nature"   | none
}
