import ./fixtures { Edit, example_directory, phrases_of, this_year }
import ./phrases { Language }

// Returns the text of each of the site's files, and what `write_site` returns.
fn build_example(edits: [Edit], languages: [Language]) -> (Map<Text, Text>, List<Text>) {
  var files = Map<Text, Text>()
  stranded = write_site(
    Survey.new(example_directory(edits), this_year),
    languages.map(language => Edition { phrases: phrases_of(language, edits), year: this_year }),
    (path, text) => files[path] = text.utf8_lossy(),
  )
  (files, stranded)
}

fn site() -> Map<Text, Text> { build_example([], Language.all).0 }

fn site_with(before: Str, after: Str) -> Map<Text, Text> {
  build_example([:replace(before, after)], Language.all).0
}

fn page(files: Map<Text, Text>, path: Str) -> Str { files.get(path) else panic("no page {path}") }

test "each language has an index, and a page and a guide for each town" {
  files = site()
  expect files.size == 2 + 4 * (1 + 2 * 6)
  expect page(files, "index.html").contains("<a href='./rm/index.html'>Rumantsch</a>")

  index = page(files, "rm/index.html")

  // In the order of its own names.
  expect index.cut_text(">Glion<").1?.contains(">Mustér<") == true

  ilanz = page(files, "fr/towns/ilanz.html")
  expect ilanz.contains("<h1>Ilanz : pharmacies 2027</h1>")
  expect ilanz.contains("<a lang='rm' href='../../rm/towns/ilanz.html'>Rumantsch</a>")
  expect ilanz.contains("<li>du 1er juillet au 31 août : samedi fermé</li>")
  expect ilanz.contains("<a href='./chur.html#calanda'>Calanda-Apotheke</a>, Coire (à 35 min)")
  expect page(files, "it/towns/domat.html").contains("In questa località non ci sono farmacie.")
}

test "the end of a night is followed by a pharmacy that opens later" {
  expect page(site_with("2027-06-28,2027-07-04", "2027-07-03,"), "de/towns/disentis.html").contains(
    "<td>4. Juli</td><td><p><a href='./ilanz.html#rein'>Apoteca dil Rein</a>, Ilanz (33 Min. entfernt)"
      + "<br><span class='hours'>00:00–08:00</span></p>"
      + "<p>Zu anderen Zeiten: <a href='./chur.html#calanda'>"
  )
}

test "a page says so if nothing open can be reached" {
  files = site_with("thusis,bellinzona,70\ndisentis,bellinzona,85\n", "")
  expect page(files, "de/towns/bellinzona.html")
    .contains("Keine andere erreichbare Apotheke ist offen.")
}

test "a town with no pharmacy doesn't speak of another one" {
  domat = page(site_with("chur,domat,9\ndomat,ilanz,26\n", ""), "de/towns/domat.html")
  expect domat.contains("<p>Keine erreichbare Apotheke ist offen.</p>")
  expect not domat.contains("Keine andere")
}

test "the editor's text can't become markup" {
  chur = page(site_with("Calanda-Apotheke", "<b>Calanda"), "de/towns/chur.html")
  expect chur.contains("&lt;b&gt;Calanda") and not chur.contains("<b>")
}

test "nor can it in a guide" {
  text = each("Calanda-Apotheke", "Beispielgasse", "081 000 00 01", "Chur,", "Keine erreichbare")
  domat = page(site_with(text, "<i>{text}"), "de/guides/domat.html")
  expect domat.contains("&lt;i&gt;") and not domat.contains("<i>")
}

test "a town's page links to its guide, which links back and to the other editions" {
  files = site()
  top = page(files, "de/towns/ilanz.html").cut_text("<section").0
  expect top.contains("<a href='../guides/ilanz.html'>Ilanz: Wohin zu welcher Zeit (2027)</a>")

  ilanz = page(files, "rm/guides/ilanz.html")
  expect ilanz.contains("<h1>Glion: nua ir, ura per ura (2027)</h1>\n<p>Decisiva è l’ura")
  expect ilanz.contains("<a href='../towns/ilanz.html'>Glion: apotecas 2027</a>")
  for code in ["de", "fr", "it"] {
    expect ilanz.contains("href='../../{code}/guides/ilanz.html'")
  }
}

test "dates with the same guide share it, and each stretch leads to a listing" {
  rein = "<a href='../towns/ilanz.html#rein'>Apoteca dil Rein</a>"
    + " · Via d’Exempel 3 · Ilanz (26 Min. entfernt) · 081 000 00 03 · Notfalldienst"
  calanda = "<a href='../towns/chur.html#calanda'>Calanda-Apotheke</a>"
    + " · Beispielgasse 1 · Chur (9 Min. entfernt) · 081 000 00 01"
  expect page(site(), "de/guides/domat.html").contains("""
    <h2>12.–14. Januar, 29. Juni bis 1. Juli</h2>
    <ul>
    <li><b>00:00–08:00</b> {rein}</li>
    <li><b>08:00–18:30</b> {calanda}</li>
    <li><b>18:30–08:00 am Folgetag</b> {rein}</li>
    </ul>
    """)
}

test "a date in the calendar links to the guide that it shares, further down" {
  (calendar, guides) = page(site(), "de/guides/domat.html").cut_text("<div class='guides'>")
  for day in [12, 13, 14, 29, 30, 1] { expect calendar.contains("<a href='#2027-01-12'>{day}</a>") }
  expect calendar.count("'#2027-01-12'") == 6
  expect guides?.contains("<section id='2027-01-12'>\n<h2>12.–14. Januar,") == true
}

test "towns that are made side by side get their own pages, and are reported in order" {
  ids = List.filled_by(towns_at_once + 1, at => "t{at}")
  added = ids.map(id => Edit.add_row("towns.csv", "{id},GR,{id},,,,"))
  (files, stranded) = build_example(added, [:de])

  expect stranded == ids
  for folder in ["towns", "guides"] {
    for id in ids {
      expect page(files, "de/{folder}/{id}.html").contains("<h1>{id}: ")
    }
  }
}
